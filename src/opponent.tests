import ./plain_game { PlainGame }
import ./samples { SmallWidth, brick, course_of, lay_choices }
import ./wall { random_footing }

// The master is to move. Tries every reply to each of its bricks, to the end of the course.
fn beats_every_reply(row: Course, edit rng: random.Rng) -> Bool {
  if row.is_finished() { return false }
  next = (copy row).after(choose_brick(:master, row, edit rng))
  for reply in next.moves() {
    if not beats_every_reply((copy next).after(reply), edit rng) { return false }
  }

  true
}

test "the master beats every defense if the course can be won" (
  width: SmallWidth,
  below: List<u8>,
  opening: u8?,
  seed: u8,
) {
  var lower = course_of(width, []), rng = random.new(seed)
  lay_choices(edit lower, below)
  var row = lower.above(), plain = PlainGame.new(row.bed)
  if opening is some(choice) { lay_choices(edit row, [choice]) }
  expect beats_every_reply(row, edit rng) == plain.mover_wins(row.bricks)
}

test "in a lost course, the master doesn't make it easy" {
  // Half filling one of these gaps leaves 2 winning replies in 7. Any other brick leaves 4 in 6.
  var rng = random.new(0)
  expect choose_brick(:master, course_of(10, [], [brick(4, 6)]), edit rng) == brick(0, 2)
}

// Returns how many of 100 courses the first strength wins. They take turns to start.
fn wins_in_100(first: Strength, second: Strength) -> Int {
  var rng = random.new(7), wins = 0
  for game in 0..100 {
    var row = random_footing(24, edit rng).above(), is_firsts_turn = game % 2 == 0
    while not row.is_finished() {
      row = row.after(choose_brick(if is_firsts_turn { first } else { second }, row, edit rng))
      is_firsts_turn = not is_firsts_turn
    }

    if not is_firsts_turn { wins += 1 }
  }

  wins
}

test "each strength usually beats the one below it" {
  expect wins_in_100(:journeyman, :apprentice) >= 65
  expect wins_in_100(:master, :journeyman) >= 65
}
