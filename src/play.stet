// A match on the screen, with the brick that a person is about to lay.
import ./course { Brick, Length }
import ./game { Game }

// `held` may not fit where it is.
pub type Play { pub readonly game: Game, pub readonly held: Brick }

pub fn Play.new(take started: Game) -> Play {
  var play = Play { game: started, held: Brick { start: 0, end: 2 } }
  play.hold_nearest_fit()
  play
}

// Holds a brick as near to `start` as the wall's ends allow.
fn Play.hold(edit self, start: Int, length: Length) {
  left = start.clamp(0, @game.wall.top().course.bed.width - length)
  @held = Brick { start: left, end: left + length }
}

fn Play.hold_nearest_fit(edit self) {
  moves = @game.wall.top().course.moves()
  nearest = moves.min_by(brick => brick.distance(@held))
  if nearest is some(brick) { @held = brick }
}

pub fn Play.slide(edit self, step: Int) { @hold(@held.start + step, @held.length()) }

pub fn Play.resize(edit self, length: Length) { @hold(@held.start, length) }

// Holds the next brick that fits, or the one before, and wraps around at the wall's ends.
pub fn Play.jump(edit self, is_forward: Bool) {
  moves = @game.wall.top().course.moves()
  here = (@held.start, @held.end)
  found = if is_forward {
    moves.first_where(brick => (brick.start, brick.end) > here) else moves.first()
  } else {
    moves.last_where(brick => (brick.start, brick.end) < here) else moves.last()
  }

  if found is some(brick) { @held = brick }
}

pub fn Play.lay(edit self) {
  require @game.is_persons_turn()

  // The screen is already saying why a refused brick doesn't fit.
  @game.lay(@held) catch _ { return }
  @hold_nearest_fit()
}

pub fn Play.let_computer_lay(edit self) {
  require @game.is_computers_turn()

  @game.let_computer_lay()
  @hold_nearest_fit()
}

pub fn Play.raise(edit self) {
  require @game.wall.can_raise()

  @game.raise()
  @hold_nearest_fit()
}
