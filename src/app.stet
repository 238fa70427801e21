// What the players have on the screen, and what they can do with it.
import ./course { Bed, Brick, Course, Length }

// `held` is the brick that the player is about to lay, which may not fit where it is.
pub type App { pub readonly row: Course, pub readonly held: Brick }

pub fn App.new() -> App {
  App { row: Course.new(Bed { width: 24, below: [] }), held: Brick { start: 0, end: 2 } }
}

// Holds a brick as near to `start` as the wall's ends allow.
fn App.hold(edit self, start: Int, length: Length) {
  left = start.clamp(0, @row.bed.width - length)
  @held = Brick { start: left, end: left + length }
}

pub fn App.slide(edit self, step: Int) { @hold(@held.start + step, @held.length()) }

pub fn App.resize(edit self, length: Length) { @hold(@held.start, length) }

pub fn App.lay(edit self) {
  @row.lay(@held) catch _ {}
}
