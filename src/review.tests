import random
import ./course { Width }
import ./plain_game { PlainGame }
import ./samples { SmallWidth, brick, course_of, lay_choices }

fn review_of(width: Width, bricks: List<Brick>) -> Review {
  Review.new(Round { course: course_of(width, [], bricks), starter: :red })
}

test "perfect play has no slips, and nor does the play of someone who never had a chance" {
  reviewed = review_of(10, [brick(4, 6), brick(0, 4), brick(6, 10)])
  expect reviewed.verdicts == [:kept_the_win, :had_no_win, :kept_the_win]
  expect reviewed.slips().is_empty()
}

test "a slip comes with the nearest brick that would have won" {
  reviewed = review_of(10, [brick(4, 6), brick(0, 4), brick(6, 8), brick(8, 10)])
  expect reviewed.verdicts == [:kept_the_win, :had_no_win, :slip(brick(6, 9)), :kept_the_win]
  expect reviewed.slips_by(:red) == [2] and reviewed.slips_by(:blue).is_empty()
}

test "a slip is marked even if the win is handed back" {
  reviewed = review_of(6, [brick(0, 2), brick(2, 4), brick(4, 6)])
  expect reviewed.round.winner() == :red
  expect reviewed.slips_by(:red) == [0] and reviewed.slips_by(:blue) == [1]
}

test "the marks agree with trying every way to finish" (
  width: SmallWidth,
  seed: u16,
  starter: Player,
) {
  var rng = random.new(seed)
  var course = wall.random_footing(width, edit rng).above()
  lay_choices(edit course, rng.bytes(width))
  reviewed = Review.new(Round { course: course, starter })
  winner = reviewed.round.winner() else panic("the course isn't finished")

  var plain = PlainGame.new(course.bed), could_loser_win = false
  for at in 0..course.bricks.size {
    could_win = plain.mover_wins(course.bricks[..at])
    expect reviewed.slips().has(at) == (could_win and plain.mover_wins(course.bricks[..at + 1]))
    if reviewed.verdicts[at] is :slip(better) {
      expect not plain.mover_wins(course.bricks[..at] + [better])
    }

    if could_win and reviewed.round.layer_of(at) != winner { could_loser_win = true }
  }

  expect could_loser_win == not reviewed.slips_by(winner.other()).is_empty()
}
