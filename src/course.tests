import ./samples { brick, course_of, lay_choices }

// The course below has joints at 3 and 7.
fn sample() -> Course { course_of(10, [brick(0, 3), brick(3, 7), brick(7, 10)]) }

test "a brick may span a joint, but neither of its ends may be above one" {
  expect sample().refusal(brick(2, 4)) is none
  expect sample().refusal(brick(1, 3)) == :above_joint(3)
  expect sample().refusal(brick(7, 9)) == :above_joint(7)
}

test "a brick may end at the wall's ends, but not pass them" {
  expect sample().refusal(brick(0, 2)) is none and sample().refusal(brick(8, 10)) is none
  expect sample().refusal(brick(9, 11)) == :past_the_end
}

test "bricks may touch, but not overlap" {
  var course = sample()
  course.lay(brick(2, 6))
  expect course.lay(brick(5, 8)) fails :overlap
  expect course.lay(brick(2, 4)) fails :overlap
  course.lay(brick(6, 8))
  expect course.bricks == [brick(2, 6), brick(6, 8)]
}

test "a brick's end is a joint even if it touches rubble" {
  above = course_of(10, [], [brick(2, 5)]).above()
  expect [0, 1, 2, 3, 4, 5, 6, 10].filter(place => above.bed.has_joint(place)) == [2, 5]
}

test "a course is finished when its gaps are too short or end above joints" {
  var course = course_of(6, [brick(0, 2)], [brick(3, 6)])
  expect course.moves() == [brick(0, 3), brick(1, 3)] and not course.is_finished()
  course.lay(brick(1, 3))
  expect course.is_finished()
  expect course_of(6, [brick(0, 2), brick(2, 6)], [brick(0, 4)]).moves() == [brick(4, 6)]
}

test "no cell is covered twice, and no joint is above another" (
  width: Width,
  first: List<u8>,
  second: List<u8>,
) {
  var lower = course_of(width, [])
  lay_choices(edit lower, first)
  var upper = lower.above()
  lay_choices(edit upper, second)
  for cell in 0..width {
    expect upper.bricks.count(laid => laid.start <= cell < laid.end) <= 1
    is_joint_in_both =
      [lower, upper].all(course => course.bricks.any(b => b.start == cell or b.end == cell))
    expect cell == 0 or not is_joint_in_both
  }
}

test "the gaps are in order, whatever order the bricks were laid in" {
  gaps = course_of(12, [], [brick(7, 10), brick(0, 2), brick(4, 7)]).gaps()
  expect gaps.map(gap => (gap.start, gap.end)) == [(0, 0), (2, 4), (7, 7), (10, 12)]
}
