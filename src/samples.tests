// Builds courses for the tests of several modules.
import ./course { Bed, Brick, Course, Place, Width }

// A wall that's narrow enough to search by brute force many times over.
pub type SmallWidth = Int where 4 <= it <= 16

pub fn brick(start: Place, end: Place) -> Brick { Brick { start, end } }

// Returns a course that has these bricks, on top of those.
pub fn course_of(width: Width, take below: List<Brick>, bricks: List<Brick> = []) -> Course {
  var course = Course.new(Bed { width, below })
  for each_brick in bricks {
    course.lay(each_brick) catch _ { panic("the sample's brick doesn't fit") }
  }

  course
}

// Lays a brick for each choice, for as long as one fits.
pub fn lay_choices(edit course: Course, choices: [u8]) {
  for choice in choices {
    moves = course.moves()
    if moves.is_empty() { return }
    course.lay(moves[choice % moves.size]) catch _ { panic("a listed move was refused") }
  }
}

// A whole course, as the ends of each brick in the order that they were laid.
pub type Spans = List<(Place, Place)>

// These four fit on the footing of `Driver.garden_wall`, and Red starts each.
pub const no_slips: Spans = [(11, 15), (4, 8), (0, 4), (9, 11), (15, 18)]
pub const one_slip: Spans = [(9, 13), (0, 4), (4, 8), (13, 17)]           // at brick 1
pub const two_slips: Spans = [(13, 17), (0, 2), (9, 13), (4, 8), (2, 4)]  // at bricks 1 and 4
pub const six_slips: Spans = [(7, 9), (13, 17), (9, 11), (11, 13), (4, 7), (0, 2), (2, 4)]
