// These tests type at the review. The first ones go through every brick of whole matches, and
// compare each line on the screen with what the plain game says about that course. Later ones read
// particular pages, and try the review's keys.
import random
import ./course { Bed }
import ./driver {
  Driver, Snapshot, down, escape, every_key, initial_of, left, right, shift_tab, sketch, up,
}
import ./menu { Menu, Rival, WallSize }
import ./plain_picture { column_of, covers, is_an_end, middle_of }
import ./record { Record, Titles }
import ./samples { course_of, no_slips, one_slip, six_slips, two_slips }
import ./wall { Player, Wall }

// Plays a match, in which people lay their bricks at random, and returns its courses.
fn play_match(edit screen: Driver, titles: Titles, edit rng: random.Rng) -> List<Record> {
  var courses = List<Record>()
  while screen.play().game.wall.winner() is none {
    var laid = Record.new(courses.size, screen.play().game.wall.top().course.bed, titles)
    while rng.choice(laid.moves()) is some(brick) {
      layer = screen.play().game.wall.top().turn()
      if screen.play().game.is_computers_turn() {
        _ = screen.wait(1s)
        laid.add(screen.play().game.wall.top().course.bricks[laid.bricks.size], layer)
      } else {
        _ = screen.lay(brick.start, brick.end)
        laid.add(brick, layer)
      }
    }

    courses.push(laid)
    _ = screen.press("\r")
  }

  courses
}

fn expect_heading(shot: Snapshot, edit laid: Record, here: Int) {
  winner = laid.layers[laid.layers.size - 1]
  expect shot.line(0) == "Review of course {laid.level + 1}. {laid.title_of(winner)} won it."

  var list = "Bricks "
  for at in 0..laid.bricks.size {
    expect shot.color_at(1, list.char_count() + 1) == initial_of(laid.layers[at])
    number = if laid.is_slip(at) { "{at + 1}✗" } else { "{at + 1}" }
    list += if at == here { "[{number}]" } else { " {number}" }
  }

  expect shot.line(1) == list
  expect shot.line(2) == plain_picture.ruler(laid.bed)
}

// `latest` is the color that should pick out the last brick, if any should.
fn expected_diagram(bed: Bed, bricks: [Brick], latest: Char?) -> Text {
  sketch(73, column => {
    if column == 0 or column == 72 { return '│' }
    if latest is some(color) and bricks.last() is some(last) and covers(bed, last, column) {
      return if column == middle_of(bed, last.start, last.end) { '•' } else { color }
    }

    if bricks.any(brick => covers(bed, brick, column)) { return 'S' }
    if is_an_end(bed, bed.below, column) { '╎' } else { ' ' }
  })
}

// Each gap that's long enough for a brick has a bracket beneath it, with its value in the middle.
fn expected_brackets(edit laid: Record, bricks: [Brick]) -> Text {
  var line = ""
  for gap in laid.plain.gaps(bricks).filter(gap => gap.end - gap.start >= 2) {
    value = "{laid.plain.value(gap.start, gap.end)}"
    room = column_of(laid.bed, gap.end - gap.start) - 3 - value.size
    line = line.pad_end(column_of(laid.bed, gap.start) + 1)
    line += "╰{"─".repeat(room / 2)}{value}{"─".repeat(room - room / 2)}╯"
  }

  line
}

// A position takes a row for its title, one for its diagram and one for its gaps' values.
fn expect_position(
  shot: Snapshot,
  row: Int,
  title: Str,
  edit laid: Record,
  bricks: [Brick],
  latest: Char?,
) {
  var terms = List<Text>()
  for gap in laid.plain.gaps(bricks) {
    value = laid.plain.value(gap.start, gap.end)
    if value != 0 { terms.push("{value}") }
  }

  lead_in = if terms.size < 2 { "balance" } else { "{terms.join(" ⊕ ")} =" }
  mover = if bricks.size % 2 == 0 { laid.layers[0] } else { laid.layers[0].other() }
  ahead = if laid.plain.mover_wins(bricks) { mover } else { mover.other() }

  // Whoever is said to have won really did lay the course's last brick.
  if shot.words(row).ends_with("{laid.title_of(ahead)} won") {
    expect ahead == laid.layers[laid.layers.size - 1]
  }

  ending = if bricks == laid.bricks { "won" } else { "would have won" }
  outlook = if laid.plain.moves(bricks).is_empty() { ending } else { "can win" }
  expect shot.words(row)
    == "{title} {lead_in} {laid.plain.balance(bricks)} {laid.title_of(ahead)} {outlook}"
  expect shot.color_of(row, laid.title_of(ahead)) == initial_of(ahead)
  expect shot.line(row + 1) == expected_diagram(laid.bed, bricks, latest)
  expect shot.line(row + 2) == expected_brackets(edit laid, bricks)
}

fn expected_odds(winning: Int, ways: Int) -> Text {
  if ways == 1 { return "No other brick fit." }
  if winning == ways {
    "Any brick would have won."
  } else {
    "{winning} of {ways} bricks would have won."
  }
}

fn expected_explanation(edit laid: Record, at: Int, better: Brick) -> List<Text> {
  var cut = "", pieces = "", rest = 0
  for gap in laid.plain.gaps(laid.bricks[..at]) {
    value = laid.plain.value(gap.start, gap.end)
    if gap.start <= better.start < gap.end {
      cut = "The gap at {gap.start}–{gap.end} was worth {value}"
      pieces =
        "{laid.plain.value(gap.start, better.start)} ⊕ {laid.plain.value(better.end, gap.end)}"
    } else {
      rest ^= value
    }
  }

  [
    "To win, leave a balance of 0. This brick left {laid.plain.balance(laid.bricks[..at + 1])}.",
    "{cut}, and the rest of the course was worth {rest}.",
    "A brick at {better.start}–{better.end} cuts that gap to {pieces} = {rest}, which matches the rest.",
  ]
}

// Returns each line that says what came of a slip.
fn sequels_on(shot: Snapshot) -> List<Text> {
  List
    .filled_by(22, row => shot.line(row))
    .filter(line => line.contains("handed") or line.contains("decided"))
}

// Returns what the page of this slip should say came of it, and checks that it's so.
fn expected_sequel(edit laid: Record, slip: Int) -> Text {
  player = laid.layers[slip]
  for at in slip + 1..laid.bricks.size {
    if laid.is_slip(at) {
      expect laid.layers[at + 1] == player and laid.plain.mover_wins(laid.bricks[..at + 1])
      return "{laid.title_of(laid.layers[at])} handed the win back at brick {at + 1}."
    }

    if laid.layers[at] == player {
      expect laid.plain.winning_moves(laid.bricks[..at]).is_empty()
    }
  }

  expect laid.layers[laid.layers.size - 1] != player
  "This slip decided the course."
}

fn expect_page(shot: Snapshot, edit laid: Record, at: Int) {
  before = copy laid.bricks[..at]
  brick = laid.bricks[at]
  layer = laid.layers[at]
  expect_heading(shot, edit laid, at)
  expect_position(shot, 3, "Before brick {at + 1}", edit laid, before, none)
  expect_position(
    shot,
    7,
    "Laid at {brick.start}–{brick.end}",
    edit laid,
    before + [brick],
    initial_of(layer),
  )

  expect sequels_on(shot).size == if laid.is_slip(at) { 1 } else { 0 }
  expect shot.words(21).ends_with("Esc back")

  name = laid.title_of(layer)
  winning = laid.plain.winning_moves(before)
  odds = expected_odds(winning.size, laid.plain.moves(before).size)
  nearest =
    winning.min_by(other => (other.start - brick.start).abs() + (other.end - brick.end).abs())
  better = nearest else {
    expect shot.line(11) == "{name} had no winning brick here, so this one gave nothing away."
    expect shot.line(12).starts_with("The balance was 0, and every brick upsets that.")
    return
  }

  if winning.has(brick) {
    expect shot.line(11) == "✓ {name} kept the win. {odds}"

    // The page names the one player who can't win from here.
    after = before + [brick]
    loser = if laid.plain.mover_wins(after) { layer } else { layer.other() }
    balance = laid.plain.balance(after)
    expect shot.line(12)
      == "{laid.title_of(loser)} had no winning reply, since this brick left a balance of {balance}."
    return
  }

  expect_position(
    shot,
    11,
    "Better: {better.start}–{better.end}",
    edit laid,
    before + [better],
    'G',
  )
  expect shot.line(15) == "✗ {name} let the win slip here. {odds}"
  expect [16, 17, 18].map(row => shot.line(row)) == expected_explanation(edit laid, at, better)
  expect shot.line(19) == expected_sequel(edit laid, at)
}

// Plays a match, and goes through every page of its review.
fn expect_true_review(choices: Menu, titles: Titles, seed: u64) {
  var rng = random.new(seed)
  var screen = Driver.start(choices, rng.next())
  var courses = play_match(edit screen, titles, edit rng)
  _ = screen.press("r")
  for level in reverse 0..courses.size {
    edit laid = courses[level]
    slips = laid.slips()
    expect_page(screen.look(), edit laid, slips.last() else 0)

    // The arrows stop at each end.
    _ = screen.press(left.repeat(laid.bricks.size))
    for at in 0..laid.bricks.size {
      expect_page(screen.look(), edit laid, at)
      _ = screen.press(right)
    }

    expect_heading(screen.look(), edit laid, laid.bricks.size - 1)

    // Tab wraps around to the first slip, and goes on from there.
    for at in slips + slips.first_items(1) { expect_heading(screen.look("\t"), edit laid, at) }

    _ = screen.press(down)
  }

  for level in 1..courses.size {
    last_slip = courses[level].slips().last() else 0
    expect_page(screen.look(up), edit courses[level], last_slip)
  }
}

test "every page of a match's review is true of the course that it names" {
  set_time_limit(120s)
  choices = Menu { rival: :friend, size: each(WallSize.all) }
  expect_true_review(choices, Titles {}, u64(each(0..3)))
}

test "against the computer, every page puts each brick down to whoever laid it" {
  set_time_limit(120s)
  rivals: List<(Rival, Text)> = [
    (:apprentice, "Apprentice"),
    (:journeyman, "Journeyman"),
    (:master, "Master"),
  ]

  (rival, title) = rivals[each(0..3)]
  choices = Menu { rival, starter: each(Player.all) }
  expect_true_review(choices, Titles { red: "You", blue: title }, 0)
}

test "the review marks just the real slips, and its text always fits" (seed: u8, size: WallSize) {
  var screen = Driver.start(Menu { rival: :journeyman, size }, seed)
  _ = screen.finish_course("\t".repeat(seed % 7) + "\r")

  course = screen.play().game.wall.top().course
  values = Analysis.new(course.bed)
  _ = screen.press("r" + left.repeat(course.bricks.size))
  for at in 0..course.bricks.size {
    shown = screen.press(if at == 0 { "" } else { right })
    is_slip = values.is_winnable(course.rewound(at)) and values.is_winnable(course.rewound(at + 1))
    expect shown.contains("Before brick {at + 1} ") and not shown.contains("…")
    for mark in ["[{at + 1}✗]", "let the win slip", "Better:"] {
      expect shown.contains(mark) == is_slip
    }
  }
}

// What particular pages say.

test "the review explains the slip that lost the course" {
  var screen = Driver.after_first_course()
  expect screen.press("").contains("Blue let the win slip at brick 6.")
  shown = screen.press("r")
  for part in [
    "Bricks  1✗ 2✗ 3 4 5✗[6✗] 7 8 9",
    "balance 2  Blue can win",
    "balance 3  Red can win",
    "╰──────────3──────────╯",
    "1 ⊕ 1 = 0  Blue can win",
    "✗ Blue let the win slip here. 1 of 9 bricks would have won.",
    "The gap at 13–24 was worth 2, and the rest of the course was worth 0.",
    "A brick at 17–21 cuts that gap to 1 ⊕ 1 = 0, which matches the rest.",
  ] {
    expect shown.contains(part)
  }

  expect screen.press(right).contains("✓ Red kept the win.")
  expect screen.press(right).contains("Blue had no winning brick here")
  expect screen.press(right.repeat(5)).contains("balance 0  Red won")
  expect screen.press("\t").contains("[1✗]") and screen.press("\t").contains("[2✗]")
}

test "a position's title is whole even with nine gaps to add up, and the longest name" {
  // The joints are all at odd places, and the first nine bricks leave nine gaps of 2.
  footing = course_of(36, [], List.filled_by(17, at => samples.brick(2 * at + 1, 2 * at + 3)))
  var built = Wall.new(footing, :red)
  for at in 0..9 { built.lay(samples.brick(4 * at, 4 * at + 2)) }

  while built.top().course.moves().first() is some(next) { built.lay(next) }

  var page = ReviewPage.new(built, 0), session = ui.Session.new((78, 22))
  while page.at > 9 { page.step(-1) }

  while page.at < 9 { page.step(1) }

  played = Game.new(game.Settings { computer: :journeyman, width: 36, starter: :red }, 0)
  frame =
    session.render((edit provider) => with ui.View = edit provider { show_positions(played, page) })

  expect Snapshot.new(frame).words(1)
    == "Before brick 10 1 ⊕ 1 ⊕ 1 ⊕ 1 ⊕ 1 ⊕ 1 ⊕ 1 ⊕ 1 ⊕ 1 = 1 Journeyman can win"
}

test "a better brick that would have ended the course doesn't make its player the winner" {
  var screen = Driver.start(Menu { rival: :friend }, 2)
  _ = screen.finish_course()
  shot = screen.look("r")
  expect shot.words(0) == "Review of course 1. Red won it."
  expect shot.words(11) == "Better: 13–17 balance 0 Blue would have won"
}

test "a page that says who can win doesn't also say that nobody can" {
  var screen = Driver.after_first_course()
  shot = screen.look("r" + right)
  expect shot.words(7) == "Laid at 16–19 balance 0 Red can win"
  expect shot.line(12) == "Blue had no winning reply, since this brick left a balance of 0."
}

// Goes through the review, and returns what each page says came of its brick.
fn read_sequels(edit screen: Driver) -> List<Text> {
  var said = List<Text>()
  for _ in 0..screen.play().game.wall.top().course.bricks.size {
    said.push(sequels_on(screen.look()).join(" "))
    _ = screen.press(right)
  }

  said
}

test "the winner's slip was handed back, and the loser's decided the course" {
  var screen = Driver.garden_review(two_slips)
  expect screen.look().line(0) == "Review of course 1. Red won it."
  expect screen.look().line(1) == "Bricks [1✗] 2 3 4✗ 5"
  expect read_sequels(edit screen)
    == ["Blue handed the win back at brick 4.", "", "", "This slip decided the course.", ""]
}

test "a course's only slip decided it" {
  var screen = Driver.garden_review(one_slip)
  expect screen.look().line(0) == "Review of course 1. Blue won it."
  expect screen.look().line(1) == "Bricks [1✗] 2 3 4"
  expect read_sequels(edit screen) == ["This slip decided the course.", "", "", ""]
}

test "in a run of slips, each names the very next, and only the last decided the course" {
  var screen = Driver.garden_review(six_slips)
  expect screen.look().line(0) == "Review of course 1. Red won it."
  expect screen.look().line(1) == "Bricks [1✗] 2✗ 3✗ 4✗ 5✗ 6✗ 7"
  expect read_sequels(edit screen) == [
    "Blue handed the win back at brick 2.",
    "Red handed the win back at brick 3.",
    "Blue handed the win back at brick 4.",
    "Red handed the win back at brick 5.",
    "Blue handed the win back at brick 6.",
    "This slip decided the course.",
    "",
  ]
}

test "in a course with no slips, no page says what came of one" {
  var screen = Driver.garden_review(no_slips)
  expect screen.look().line(0) == "Review of course 1. Red won it."
  expect screen.look().line(1) == "Bricks [1] 2 3 4 5"
  expect read_sequels(edit screen) == ["", "", "", "", ""]
}

// Opening the review, moving through it and leaving it.

test "a course can't be reviewed until it's finished" {
  var screen = Driver.against_friend()
  expect not screen.press("\rr").contains("eview")
  _ = screen.finish_course()
  before = screen.press("\r\r")
  expect before.contains("Course 2")
  expect screen.press("r" + up).contains("Review of course 1.")
  expect screen.press(escape) == before
}

test "a new match doesn't review the last one's courses" {
  var screen = Driver.against_friend()
  _ = screen.finish_wall()
  expect screen.press("r").contains("Review of course")
  expect not screen.press("rn\rr").contains("eview")
  _ = screen.finish_course()
  expect screen.press("r").contains("Review of course 1.")
  expect screen.app.screen is :review(_, page)
    and page.review.round == screen.play().game.wall.top()
}

test "the review can go back through every course of a match" {
  var screen = Driver.against_friend()
  expect screen.finish_wall().contains("won the wall")
  courses = screen.play().game.wall.rounds.size
  expect screen.press("r" + up).contains("Review of course {courses}.")
  for level in reverse 1..courses {
    expect screen.press(down).contains("Review of course {level}.")
  }

  expect screen.press(down).contains("Review of course 1.")
}

test "r and Esc each go back from the review" {
  var screen = Driver.after_first_course()
  before = screen.press("")
  expect screen.press("r") != before and screen.press(each("r", escape)) == before
}

test "keys that lead nowhere leave the page as it is, and the review opens again at its last slip" {
  var screen = Driver.garden_review(two_slips, page: 2)
  page_2 = screen.press("")
  expect page_2.contains("Before brick 2 ")
  for key in [up, down, shift_tab, "n", "u", "v", "w"] { expect screen.press(key) == page_2 }

  expect screen.press("rr").contains("Before brick 4 ")
}

test "in a course with no slips, Tab does nothing, and the review opens at the first brick" {
  var screen = Driver.garden_review(no_slips, page: 3)
  page_3 = screen.press("")
  expect page_3.contains("Before brick 3 ") and screen.press("\t") == page_3
  expect screen.press("r").contains("Blue never had a winning brick to lay.")
  expect screen.press("r").contains("Before brick 1 ")
}

test "Alt-Enter is two keys, so it leaves the review and raises the string" {
  var screen = Driver.garden_review(two_slips)
  expect screen.press(escape + "\r").contains("Course 2: Blue's turn") and screen.bricks_laid() == 0
}

test "Enter and Space do nothing in the review, so they lay no brick in the next course" {
  var screen = Driver.garden_wall(two_slips)
  course_2 = screen.press("\r")
  held = screen.play().held
  page = screen.press("r")
  for key in ["\r", "\r", " ", " "] { expect screen.press(key) == page }

  expect screen.press(escape) == course_2 and course_2.contains("Course 2")
  expect screen.bricks_laid() == 0 and screen.play().held == held
}

test "Enter closes the lesson and stops at the review, so it doesn't raise the string" {
  var screen = Driver.garden_wall(two_slips)
  page = screen.press("r")
  expect screen.press("?\r\r\r") == page and screen.play().game.wall.rounds.size == 1
}

// Returns how many courses have been begun, and how many bricks people have laid in them.
fn progress(played: Game) -> (Int, Int) {
  var laid = 0
  for round in played.wall.rounds {
    for at in 0..round.course.bricks.size {
      if not played.is_computer(round.layer_of(at)) { laid += 1 }
    }
  }

  (played.wall.rounds.size, laid)
}

test "from the review, no one key, however often it's pressed, lays my brick or raises the string" {
  set_time_limit(120s)
  var start = Driver.start(Menu { rival: each(Rival.friend, :master) })
  _ = start.finish_course()

  // The string is yet to rise, has just risen, or has risen and Enter has been pressed again.
  _ = start.press("\r".repeat(each(0..3)) + each("r", "r?", "rp"))
  before = progress(start.play().game)
  for key in every_key() {
    var screen = copy start
    for _ in 0..5 {
      _ = screen.press(key)
      _ = screen.wait(1s)
      expect (key, progress(screen.play().game)) == (key, before)
    }
  }
}
