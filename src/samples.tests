// Builds courses for the tests of several modules.
import ./course { Bed, Brick, Course, Place, Width }

// A wall that's narrow enough to search by brute force many times over.
pub type SmallWidth = Int where 4 <= it <= 16

pub fn brick(start: Place, end: Place) -> Brick { Brick { start, end } }

// Returns a course that has these bricks, on top of those.
pub fn course_of(width: Width, take below: List<Brick>, bricks: List<Brick> = []) -> Course {
  var row = Course.new(Bed { width, below })
  for each_brick in bricks {
    row.lay(each_brick) catch _ { panic("the sample's brick doesn't fit") }
  }

  row
}

// Lays a brick for each choice, for as long as one fits.
pub fn lay_choices(edit row: Course, choices: [u8]) {
  for choice in choices {
    moves = row.moves()
    if moves.is_empty() { return }
    row.lay(moves[choice % moves.size]) catch _ { panic("a listed move was refused") }
  }
}
