// What the players have on the screen, and what they can do with it.
import random
import ./course { Brick, Length }
import ./wall { Wall, random_footing }

// `held` is the brick that the player is about to lay, which may not fit where it is.
pub type App { pub readonly wall: Wall, pub readonly held: Brick }

pub fn App.new(seed: u64) -> App {
  var rng = random.new(seed)
  var app = App {
    wall: Wall.new(random_footing(24, edit rng), :red),
    held: Brick { start: 0, end: 2 },
  }

  app.hold_nearest_fit()
  app
}

pub fn App.is_players_turn(self) -> Bool { not @wall.top().course.is_finished() }

// Holds a brick as near to `start` as the wall's ends allow.
fn App.hold(edit self, start: Int, length: Length) {
  left = start.clamp(0, @wall.top().course.bed.width - length)
  @held = Brick { start: left, end: left + length }
}

fn App.hold_nearest_fit(edit self) {
  moves = @wall.top().course.moves()
  nearest = moves.min_by(brick => (brick.start - @held.start).abs() + (brick.end - @held.end).abs())
  if nearest is some(brick) { @held = brick }
}

pub fn App.slide(edit self, step: Int) { @hold(@held.start + step, @held.length()) }

pub fn App.resize(edit self, length: Length) { @hold(@held.start, length) }

// Holds the next brick that fits, or the one before, and wraps around at the wall's ends.
pub fn App.jump(edit self, is_forward: Bool) {
  moves = @wall.top().course.moves()
  here = (@held.start, @held.end)
  found = if is_forward {
    moves.first_where(brick => (brick.start, brick.end) > here) else moves.first()
  } else {
    moves.last_where(brick => (brick.start, brick.end) < here) else moves.last()
  }

  if found is some(brick) { @held = brick }
}

pub fn App.lay(edit self) {
  // The screen is already saying why a refused brick doesn't fit.
  @wall.lay(@held) catch _ { return }
  @hold_nearest_fit()
}

pub fn App.raise(edit self) {
  @wall.raise()
  @hold_nearest_fit()
}
