// Works out who can win a course, by looking at each gap separately.
//
// A brick only changes the gap that it's laid in, and both players have the same moves. So each gap
// has a value, its Sprague-Grundy number, and the player to move can force a win exactly when the
// exclusive or of those values isn't 0. We call that the course's balance.
import ./course { Bed, Brick, Course, Gap, max_width }

// `values[start][end]` is the value of the gap between those places.
type Values = [[u8; max_width + 1]; max_width + 1]

// The value of every gap that a course on this bed could come to have.
pub type Analysis { pub readonly bed: Bed, values: Values }

// A gap's value is the lowest number that isn't the balance of the two gaps which some brick would
// split it into. `bricks` has every brick that suits the bed.
fn work_out_value(values: Values, bricks: [Brick], gap: Gap) -> u8 {
  var value: u8 = 0
  while bricks.any(
    brick => gap.holds(brick)
      and values[gap.start][brick.start] ^ values[brick.end][gap.end] == value
  ) {
    value += 1
  }

  value
}

pub fn Analysis.new(bed: Bed) -> Analysis {
  bricks = Course.new(bed).moves()
  var values: Values = [[0; max_width + 1]; max_width + 1]

  // Shorter gaps come first, since longer ones split into them.
  for size in 0..bed.width + 1 {
    for start in 0..bed.width - size + 1 {
      values[start][start + size] = work_out_value(values, bricks, Gap { start, end: start + size })
    }
  }

  Analysis { bed, values }
}

pub fn Analysis.value(self, gap: Gap) -> u8 { @values[gap.start][gap.end] }

pub fn Analysis.balance(self, row: Course) -> u8 {
  var balance: u8 = 0
  for gap in row.gaps() { balance ^= @value(gap) }
  balance
}

// Returns whether the player to move can make sure of laying the last brick.
pub fn Analysis.is_winnable(self, row: Course) -> Bool { @balance(row) != 0 }

// Returns the bricks after which the other player can't force a win.
pub fn Analysis.winning_moves(self, row: Course) -> List<Brick> {
  row.moves().filter(brick => not @is_winnable(row.after(brick)))
}
