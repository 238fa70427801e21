// A match on the screen, with the brick that a person is about to lay.
import ./course { Brick, Length, can_lay, is_full }
import ./game { Game }
import ./step { Step }
import ./wall { gains_brick }

// `held` may not fit where it is.
pub type Play { pub readonly game: Game, pub readonly held: Brick }

// The held brick fits, unless none does.
spec fn is_ready(play: Play) -> Bool {
  row = play.game.wall.top().course
  is_full(row) or can_lay(row.bed, row.bricks, play.held)
}

pub fn Play.new(take started: Game) -> Play {
  claim result.game == old started and is_ready(result)

  var play = Play { game: started, held: Brick { start: 0, end: 2 } }
  play.hold_nearest_fit()
  play
}

// Holds a brick as near to `start` as the wall's ends allow.
fn Play.hold(edit self, start: Int, length: Length) {
  left = start.clamp(0, @game.wall.top().course.bed.width - length)
  @held = Brick { start: left, end: left + length }
}

fn Play.hold_nearest_fit(edit self) {
  moves = @game.wall.top().course.moves()
  nearest = moves.min_by(brick => brick.distance(@held))
  if nearest is some(brick) { @held = brick }
}

pub fn Play.slide(edit self, step: Step) {
  spec width = (old @game).wall.top().course.bed.width
  claim @game == old @game and @held.length() == (old @held).length() and @held.end <= width
  claim if (old @held).start + step >= 0 and (old @held).end + step <= width {
    @held.start == (old @held).start + step
  }

  @hold(@held.start + step, @held.length())
}

pub fn Play.resize(edit self, length: Length) {
  spec width = (old @game).wall.top().course.bed.width
  claim @game == old @game and @held.length() == length
  claim @held.start == min((old @held).start, width - length)

  @hold(@held.start, length)
}

// Holds the next brick that fits, or the one before, and wraps around at the wall's ends.
pub fn Play.jump(edit self, is_forward: Bool) {
  claim @game == old @game and is_ready(self)

  moves = @game.wall.top().course.moves()
  here = (@held.start, @held.end)
  found = if is_forward {
    moves.first_where(brick => (brick.start, brick.end) > here) else moves.first()
  } else {
    moves.last_where(brick => (brick.start, brick.end) < here) else moves.last()
  }

  if found is some(brick) { @held = brick }
}

pub fn Play.lay(edit self) {
  require @game.is_persons_turn()
  spec row = (old self).game.wall.top().course
  claim never panics
  claim terminates
  claim if can_lay(row.bed, row.bricks, old @held) {
    gains_brick(old @game.wall, @game.wall, old @held) and is_ready(self)
  } else {
    @game.wall == old @game.wall and @held == old @held
  }

  // The screen is already saying why a refused brick doesn't fit.
  @game.lay(@held) catch _ { return }
  @hold_nearest_fit()
}

pub fn Play.let_computer_lay(edit self) {
  require @game.is_computers_turn()
  spec laid = (old self).game.wall.top().course.bricks.size
  claim never panics
  claim terminates
  claim @game.wall.top().course.bricks.size == laid + 1
  claim gains_brick(old @game.wall, @game.wall, @game.wall.top().course.bricks[laid])
  claim is_ready(self)

  @game.let_computer_lay()
  @hold_nearest_fit()
}

pub fn Play.raise(edit self) {
  require @game.wall.can_raise()
  claim never panics
  claim terminates
  claim @game.wall.rounds[..@game.wall.rounds.size - 1] == old @game.wall.rounds
  claim @game.wall.top().course.bricks.is_empty()
  claim is_ready(self)

  @game.raise()
  @hold_nearest_fit()
}
