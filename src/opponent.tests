import ./plain_game { PlainGame }
import ./samples { SmallWidth, brick, course_of, lay_choices }
import ./wall { random_footing }

// The master is to move. Tries every reply to each of its bricks, to the end of the course.
fn beats_every_reply(course: Course, edit rng: random.Rng) -> Bool {
  if course.is_finished() { return false }
  next = (copy course).after(choose_brick(:master, course, edit rng))
  for reply in next.moves() {
    if not beats_every_reply((copy next).after(reply), edit rng) { return false }
  }

  true
}

test "the master beats every defense if the course can be won" (
  width: SmallWidth,
  below: List<u8>,
  opening: u8?,
  seed: u8,
) {
  var lower = course_of(width, []), rng = random.new(seed)
  lay_choices(edit lower, below)
  var course = lower.above(), plain = PlainGame.new(course.bed)
  if opening is some(choice) { lay_choices(edit course, [choice]) }
  expect beats_every_reply(course, edit rng) == plain.mover_wins(course.bricks)
}

test "in a lost course, the master doesn't make it easy" {
  // Half filling one of these gaps leaves 2 winning replies in 7. Any other brick leaves 4 in 6.
  var rng = random.new(0)
  expect choose_brick(:master, course_of(10, [], [brick(4, 6)]), edit rng) == brick(0, 2)
}

// Returns the first position from some random courses that's wanted.
fn find_position(is_wanted: fn(Course) -> Bool) -> Course {
  var rng = random.new(0)
  for _ in 0..1000 {
    var course = random_footing(18, edit rng).above()
    while rng.choice(course.moves()) is some(next) {
      if is_wanted(course) { return course }
      course = course.after(next)
    }
  }

  panic("no such position came up")
}

// Returns each brick that the computer lays in many tries, from left to right.
fn bricks_chosen(strength: Strength, course: Course) -> List<Brick> {
  var rng = random.new(0), chosen = List<Brick>()
  for _ in 0..100 { chosen.push_unique(choose_brick(strength, course, edit rng)) }

  chosen.sorted_by(laid => (laid.start, laid.end))
}

test "the apprentice guesses until 3 bricks fit, the journeyman until 9, and the master never" {
  ways = each(3, 4, 9, 10)
  course = find_position(tried => {
    tried.moves().size == ways and 1 <= Analysis.new(tried.bed).winning_moves(tried).size < ways
  })

  var plain = PlainGame.new(course.bed)
  winning = plain.winning_moves(course.bricks)
  guesses = plain.moves(course.bricks)
  expect bricks_chosen(:apprentice, course) == if ways == 3 { winning } else { guesses }
  expect bricks_chosen(:journeyman, course) == if ways == 10 { guesses } else { winning }
  expect bricks_chosen(:master, course) == winning
}

test "in a lost course, the master leaves the lowest share of winning replies" (seed: u16) {
  var rng = random.new(seed)
  var course = random_footing(18, edit rng).above(), plain = PlainGame.new(course.bed)
  while rng.choice(course.moves()) is some(next) {
    if not plain.mover_wins(course.bricks) { expect_hardest_brick(course, edit plain) }
    course = course.after(next)
  }
}

test "it prefers to leave 1 winning reply in 16 than 1 in 15" {
  below = [brick(0, 4), brick(4, 6), brick(7, 9), brick(9, 13), brick(13, 16), brick(16, 18)]
  var rng = random.new(0)
  expect choose_brick(:master, course_of(18, below, [brick(5, 8)]), edit rng) == brick(3, 5)
}

fn expect_hardest_brick(course: Course, edit plain: PlainGame) {
  var rng = random.new(0)
  chosen = course.bricks + [choose_brick(:master, course, edit rng)]
  wins = plain.winning_moves(chosen).size
  ways = plain.moves(chosen).size
  for next in plain.moves(course.bricks) {
    other = course.bricks + [next]
    expect wins * plain.moves(other).size <= plain.winning_moves(other).size * ways
  }
}

// Asks for this many replies in one position.
fn next_replies(
  course: Course,
  count: Int,
  edit tried: List<Brick>,
  edit rng: random.Rng,
) -> List<Brick> {
  var replies = List<Brick>()
  for _ in 0..count { replies.push(choose_untried(course, edit tried, edit rng)) }

  replies
}

fn expect_rounds_of_replies(course: Course, edit plain: PlainGame, edit rng: random.Rng) {
  var tried = List<Brick>()
  winning = plain.winning_moves(course.bricks)
  for _ in 0..2 {
    if winning.is_empty() {
      ranked = plain.hardest_first(course.bricks)
      expect next_replies(course, ranked.size, edit tried, edit rng) == ranked
    } else {
      replies = next_replies(course, winning.size, edit tried, edit rng)
      expect replies.sorted_by(laid => (laid.start, laid.end)) == winning
    }
  }
}

test "untried replies go round the winning bricks, or else round all of them from the hardest" {
  var rng = random.new(each(0..20))
  var course = random_footing(18, edit rng).above(), plain = PlainGame.new(course.bed)
  while rng.choice(course.moves()) is some(next) {
    expect_rounds_of_replies(course, edit plain, edit rng)
    course = course.after(next)
  }
}

test "with nothing tried, the reply is the one that the master would lay in a match" {
  var rng = random.new(each(0..20))
  var course = random_footing(18, edit rng).above()
  while rng.choice(course.moves()) is some(next) {
    var tried = List<Brick>(), same_rng = copy rng
    expect choose_untried(course, edit tried, edit rng)
      == choose_brick(:master, course, edit same_rng)
    course = course.after(next)
  }
}

// Returns how many of 100 courses the first strength wins. They take turns to start.
fn wins_in_100(first: Strength, second: Strength) -> Int {
  var rng = random.new(7), wins = 0
  for game in 0..100 {
    var course = random_footing(24, edit rng).above(), is_firsts_turn = game % 2 == 0
    while not course.is_finished() {
      course =
        course.after(choose_brick(if is_firsts_turn { first } else { second }, course, edit rng))
      is_firsts_turn = not is_firsts_turn
    }

    if not is_firsts_turn { wins += 1 }
  }

  wins
}

test "each strength usually beats the one below it" {
  expect wins_in_100(:journeyman, :apprentice) >= 65
  expect wins_in_100(:master, :journeyman) >= 65
}
