// Why the gaps' values tell who can win. This is the Sprague-Grundy theorem, for this game.
part of analysis

// What it means for a gap's value to be right.

spec fn value_of(values: Values, gap: Gap) -> u8 { values[gap.start][gap.end] }

// The balance of the two gaps that a brick splits this one into.
spec fn halves(values: Values, gap: Gap, brick: Brick) -> u8 {
  values[gap.start][brick.start] ^ values[brick.end][gap.end]
}

spec fn splits_to(values: Values, gap: Gap, brick: Brick, balance: u8) -> Bool {
  lies_in(brick, gap) and halves(values, gap, brick) == balance
}

spec fn can_reach(bed: Bed, values: Values, gap: Gap, balance: u8) -> Bool {
  any brick: Brick {
    suits_bed(bed, brick) and splits_to(values, gap, brick, balance)
  }
}

spec fn is_right(bed: Bed, values: Values, gap: Gap) -> Bool {
  not can_reach(bed, values, gap, value_of(values, gap)) and every lower: u8 {
    if lower < value_of(values, gap) { can_reach(bed, values, gap, lower) }
  }
}

spec fn are_right(bed: Bed, values: Values) -> Bool {
  every gap: Gap {
    if gap.end <= bed.width { is_right(bed, values, gap) }
  }
}

// A value fits in a byte, since each lower number takes a brick of its own to reach.
proof fn value_is_at_most_the_count(values: Values, bricks: [Brick], gap: Gap, value: u8) {
  require every lower: u8 {
    if lower < value {
      any brick in bricks { splits_to(values, gap, brick, lower) }
    }
  }

  claim value <= bricks.size

  spec reached = bricks.map(brick => Int(halves(values, gap, brick)))

  pigeonhole(range_list(0, Int(value)), lower => lower, reached)
}

// The table is filled in by size, and then from left to right.

spec fn comes_before(gap: Gap, size: Int, start: Int) -> Bool {
  gap.end - gap.start < size or (gap.end - gap.start == size and gap.start < start)
}

spec fn are_right_before(bed: Bed, values: Values, size: Int, start: Int) -> Bool {
  every gap: Gap {
    if gap.end <= bed.width and comes_before(gap, size, start) { is_right(bed, values, gap) }
  }
}

spec fn differ_only_at(before: Values, after: Values, gap: Gap) -> Bool {
  every start in 0..max_width + 1 {
    every end in 0..max_width + 1 {
      (start == gap.start and end == gap.end) or after[start][end] == before[start][end]
    }
  }
}

// Filling in one value disturbs no earlier one, since each depends only on shorter gaps.
proof fn one_more_is_right(bed: Bed, bricks: [Brick], before: Values, after: Values, gap: Gap) {
  require are_right_before(bed, before, gap.end - gap.start, gap.start)
  require differ_only_at(before, after, gap)
  require every brick in bricks { suits_bed(bed, brick) }
  require every brick: Brick {
    if suits_bed(bed, brick) { bricks.has(brick) }
  }

  require every brick in bricks { not splits_to(before, gap, brick, value_of(after, gap)) }
  require every lower: u8 {
    if lower < value_of(after, gap) {
      any brick in bricks { splits_to(before, gap, brick, lower) }
    }
  }

  claim are_right_before(bed, after, gap.end - gap.start, gap.start + 1)
}

// How a brick changes the balance.

spec fn balance_of(values: Values, gaps: [Gap]) -> u8 {
  last = gaps.last() else return 0
  balance_of(values, gaps[..gaps.size - 1]) ^ value_of(values, last)
}

proof fn balances_join(values: Values, left: [Gap], right: [Gap]) {
  claim balance_of(values, left + right) == balance_of(values, left) ^ balance_of(values, right)

  if right.size > 0 {
    balances_join(values, left, right[..right.size - 1])
    prove (left + right)[..left.size + right.size - 1] == left + right[..right.size - 1]
  }
}

proof fn balance_after_split(values: Values, gaps: [Gap], at: Int, brick: Brick) {
  require 0 <= at < gaps.size, lies_in(brick, gaps[at])
  claim balance_of(values, split(gaps, at, brick))
    == balance_of(values, gaps) ^ value_of(values, gaps[at]) ^ halves(values, gaps[at], brick)

  spec left = Gap { start: gaps[at].start, end: brick.start }
  spec right = Gap { start: brick.end, end: gaps[at].end }
  prove gaps == gaps[..at] + [gaps[at]] + gaps[at + 1..]
  balances_join(values, gaps[..at], [gaps[at]])
  balances_join(values, gaps[..at] + [gaps[at]], gaps[at + 1..])
  balances_join(values, gaps[..at], [left, right])
  balances_join(values, gaps[..at] + [left, right], gaps[at + 1..])
  prove balance_of(values, [gaps[at]]) == value_of(values, gaps[at])
  prove balance_of(values, [left]) == value_of(values, left)
  prove balance_of(values, [left, right]) == halves(values, gaps[at], brick)
}

// Some gap has the highest bit of `change` if the balance does.
proof fn some_gap_can_shrink(values: Values, gaps: [Gap], change: u8) {
  require balance_of(values, gaps) ^ change < balance_of(values, gaps)
  claim any gap in gaps { value_of(values, gap) ^ change < value_of(values, gap) }

  spec rest = balance_of(values, gaps[..gaps.size - 1])

  if rest ^ change < rest { some_gap_can_shrink(values, gaps[..gaps.size - 1], change) }
}

// Every brick upsets a balance of 0, and some brick brings any other balance to 0.
proof fn balance_decides_the_winner(bed: Bed, values: Values, bricks: [Brick], gaps: [Gap]) {
  require are_right(bed, values), are_gaps(bed.width, bricks, gaps)
  decreases free_cells(bricks, max_width)
  claim can_win(bed, bricks) == (balance_of(values, gaps) != 0)

  spec balance = balance_of(values, gaps)
  every_brick_uses_up_cells(bed, bricks)
  prove every at in 0..gaps.size {
    every brick: Brick {
      if suits_bed(bed, brick) and lies_in(brick, gaps[at]) {
        can_lay(bed, bricks, brick)
          and can_win(bed, bricks + [brick])
            == (halves(values, gaps[at], brick) != value_of(values, gaps[at]) ^ balance)
      }
    }
  } by {
    // The brick leaves a smaller game with gaps of its own, so the theorem already holds for that.
    laying_splits_a_gap(bed.width, bricks, gaps, at, brick)
    balance_after_split(values, gaps, at, brick)
    balance_decides_the_winner(bed, values, bricks + [brick], split(gaps, at, brick))
  }

  if balance == 0 {
    prove every brick: Brick {
      if can_lay(bed, bricks, brick) { can_win(bed, bricks + [brick]) }
    }
  } else {
    some_gap_can_shrink(values, gaps, balance)
    if gaps.find_where(gap => value_of(values, gap) ^ balance < value_of(values, gap)) is some(at) {
      prove can_reach(bed, values, gaps[at], value_of(values, gaps[at]) ^ balance)
    }
  }
}

// What the explanation of a brick rests on.

proof fn balance_without(values: Values, gaps: [Gap], at: Int) {
  require 0 <= at < gaps.size
  claim balance_of(values, gaps[..at] + gaps[at + 1..])
    == balance_of(values, gaps) ^ value_of(values, gaps[at])

  prove gaps == gaps[..at] + [gaps[at]] + gaps[at + 1..]

  balances_join(values, gaps[..at], [gaps[at]])
  balances_join(values, gaps[..at] + [gaps[at]], gaps[at + 1..])
  balances_join(values, gaps[..at], gaps[at + 1..])
  prove balance_of(values, [gaps[at]]) == value_of(values, gaps[at])
}

proof fn brick_wins_by_leaving_zero(
  bed: Bed,
  values: Values,
  bricks: [Brick],
  gaps: [Gap],
  at: Int,
  brick: Brick,
) {
  require are_right(bed, values), are_gaps(bed.width, bricks, gaps)
  require 0 <= at < gaps.size, lies_in(brick, gaps[at])
  claim can_win(bed, bricks + [brick])
    == (halves(values, gaps[at], brick) != balance_of(values, gaps) ^ value_of(values, gaps[at]))

  // The other player can win unless the gaps that the brick leaves have a balance of 0.
  laying_splits_a_gap(bed.width, bricks, gaps, at, brick)
  balance_after_split(values, gaps, at, brick)
  balance_decides_the_winner(bed, values, bricks + [brick], split(gaps, at, brick))
}
