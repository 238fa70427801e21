import random
import ./course { Width }
import ./plain_game { PlainGame }
import ./samples { SmallWidth, brick, course_of, lay_choices }
import ./wall { random_footing }

test "the values of short gaps on bare ground are those worked out by hand" {
  analysis = Analysis.new(Bed { width: 8, below: [] })
  values = List.filled_by(8, size => analysis.value(Gap { start: 0, end: size }))
  expect values == [0, 0, 1, 1, 2, 2, 3, 3]
}

test "joints change a gap's value" {
  analysis = Analysis.new(Bed { width: 10, below: [brick(0, 3), brick(3, 7), brick(7, 10)] })
  expect analysis.value(Gap { start: 1, end: 3 }) == 0
  expect analysis.value(Gap { start: 2, end: 4 }) == 1
  expect analysis.value(Gap { start: 3, end: 7 }) == 1
}

test "two equal gaps lose for the player to move" {
  course = course_of(10, [], [brick(4, 6)])
  analysis = Analysis.new(course.bed)
  expect not analysis.is_winnable(course) and analysis.winning_moves(course).is_empty()
  expect analysis.winning_moves(course_of(10, [])).has(brick(4, 6))
}

test "a winning brick cuts its gap to match the rest of the course" {
  // These gaps are worth 3 and 2. The balance is 1, which is less than either.
  course = course_of(12, [], [brick(6, 8)])
  expect Analysis.new(course.bed).explain(course, brick(0, 2))
    == Cut { gap: Gap { start: 0, end: 6 }, whole: 3, left: 0, right: 2, rest: 2 }
}

fn expect_same_as_search(course: Course) {
  analysis = Analysis.new(course.bed)
  var plain = PlainGame.new(course.bed)
  expect course.moves() == plain.moves(course.bricks)
  expect analysis.winning_moves(course) == plain.winning_moves(course.bricks)
  expect analysis.is_winnable(course) == plain.mover_wins(course.bricks)
}

test "it agrees with trying every way to finish" (
  width: SmallWidth,
  below: List<u8>,
  laid: List<u8>,
) {
  var lower = course_of(width, [])
  lay_choices(edit lower, below)
  var course = lower.above()
  expect_same_as_search(course)
  for choice in laid.first_items(width / 2) {
    lay_choices(edit course, [choice])
    expect_same_as_search(course)
  }
}

test "it agrees with that on the widest wall" {
  var rng = random.new(each(0..10))
  var course = random_footing(max_width, edit rng).above()
  lay_choices(edit course, rng.bytes(2))
  expect_same_as_search(course)
}
