// Works out who can win a course, by looking at each gap separately.
//
// A brick only changes the gap that it's laid in, and both players have the same moves. So each gap
// has a value, its Sprague-Grundy number, and the player to move can force a win exactly when the
// exclusive or of those values isn't 0. We call that the course's balance.
part proofs/analysis

import ./course {
  Bed, Brick, Course, Gap, are_gaps, are_in_order, can_lay, every_brick_uses_up_cells, free_cells,
  laying_splits_a_gap, lies_in, max_width, precedes, split, suits_bed,
}

// What it means for the player to move to be able to force a win: some brick leaves the other
// player unable to. This is just the game's rules, and says nothing of gaps or their values.
pub spec fn can_win(bed: Bed, bricks: [Brick]) -> Bool {
  decreases free_cells(bricks, max_width)

  proof every_brick_uses_up_cells(bed, bricks)

  any brick: Brick {
    can_lay(bed, bricks, brick) and not can_win(bed, bricks + [brick])
  }
}

pub spec fn is_winning_move(course: Course, brick: Brick) -> Bool {
  can_lay(course.bed, course.bricks, brick) and not can_win(course.bed, course.bricks + [brick])
}

// `values[start][end]` is the value of the gap between those places.
type Values = [[u8; max_width + 1]; max_width + 1]

// The value of every gap that a course on this bed could come to have.
pub type Analysis { pub readonly bed: Bed, values: Values }
  claim are_right(@bed, @values)

// A gap's value is the lowest number that isn't the balance of the two gaps which some brick would
// split it into. `bricks` has every brick that suits the bed.
fn work_out_value(values: Values, bricks: [Brick], gap: Gap) -> u8 {
  proved require bricks.size < 255
  claim every brick in bricks { not splits_to(values, gap, brick, result) }
  claim every lower: u8 {
    if lower < result {
      any brick in bricks { splits_to(values, gap, brick, lower) }
    }
  }

  var value: u8 = 0
  while bricks.any(brick => {
    gap.holds(brick) and values[gap.start][brick.start] ^ values[brick.end][gap.end] == value
  }) {
    proof value_is_at_most_the_count(values, bricks, gap, value)
    value += 1
  }

  value
}

pub fn Analysis.new(bed: Bed) -> Analysis {
  claim result.bed == bed

  bricks = Course.new(bed).moves()
  var values: Values = [[0; max_width + 1]; max_width + 1]

  // Shorter gaps come first, since longer ones split into them.
  for size in 0..bed.width + 1 {
    for start in 0..bed.width - size + 1 {
      // Each shorter gap has its value by now, as does each one of this size that's further left.
      invariant are_right_before(bed, values, size, start)

      gap = Gap { start, end: start + size }
      spec before = values
      values[gap.start][gap.end] = work_out_value(values, bricks, gap)
      proof one_more_is_right(bed, bricks, before, values, gap)
    }
  }

  Analysis { bed, values }
}

pub fn Analysis.value(self, gap: Gap) -> u8 { @values[gap.start][gap.end] }

pub fn Analysis.balance(self, course: Course) -> u8 {
  proved require course.bed == @bed
  claim (result != 0) == can_win(course.bed, course.bricks)
  claim result == balance_of(@values, course.gaps())

  gaps = course.gaps()
  var balance: u8 = 0
  for at, gap in gaps {
    invariant balance == balance_of(@values, gaps[..at])

    balance ^= @value(gap)
  }

  proof balance_decides_the_winner(@bed, @values, course.bricks, gaps)
  balance
}

// Returns whether the player to move can make sure of laying the last brick.
pub fn Analysis.is_winnable(self, course: Course) -> Bool {
  proved require course.bed == @bed
  claim result == can_win(course.bed, course.bricks)

  @balance(course) != 0
}

// Returns the bricks after which the other player can't force a win.
pub fn Analysis.winning_moves(self, course: Course) -> List<Brick> {
  proved require course.bed == @bed
  claim every brick in result { is_winning_move(course, brick) }
  claim every brick: Brick {
    if is_winning_move(course, brick) { result.has(brick) }
  }

  claim result.is_empty() == not can_win(course.bed, course.bricks)
  claim are_in_order(result)

  moves = course.moves()
  var winning = List<Brick>()
  for at, brick in moves {
    // Each brick that's found comes before all that are left, so the result is in order.
    invariant every found in winning {
      every later in moves[at..] { precedes(found, later) }
    }

    invariant every tried in moves[..at] {
      winning.has(tried) or can_win(course.bed, course.bricks + [tried])
    }

    if not @is_winnable((copy course).after(brick)) { winning.push(brick) }
  }

  winning
}

// What a brick does. It cuts `gap`, which was worth `whole`, into pieces worth `left` and `right`.
// `rest` is the balance of all the other gaps.
pub data Cut { gap: Gap, whole: u8, left: u8, right: u8, rest: u8 }

pub fn Analysis.explain(self, course: Course, brick: Brick) -> Cut {
  proved require course.bed == @bed, can_lay(course.bed, course.bricks, brick)
  spec gaps = course.gaps()
  claim never panics
  claim terminates
  claim lies_in(brick, result.gap) and result.whole == value_of(@values, result.gap)
  claim result.left == @values[result.gap.start][brick.start]
  claim result.right == @values[brick.end][result.gap.end]
  claim any at in 0..gaps.size {
    gaps[at] == result.gap and result.rest == balance_of(@values, gaps[..at] + gaps[at + 1..])
  }

  // The review tells the player that a winning brick's pieces match the rest.
  claim (result.left ^ result.right == result.rest) == is_winning_move(course, brick)

  all_gaps = course.gaps()
  at = all_gaps.find_where(gap => gap.holds(brick)) else panic("the brick isn't in a gap")
  gap = all_gaps[at]
  proof balance_without(@values, gaps, at)
  proof brick_wins_by_leaving_zero(@bed, @values, course.bricks, gaps, at, brick)
  Cut {
    gap,
    whole: @value(gap),
    left: @value(Gap { start: gap.start, end: brick.start }),
    right: @value(Gap { start: brick.end, end: gap.end }),
    rest: @balance(course) ^ @value(gap),
  }
}
