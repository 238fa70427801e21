// These tests type at the whole interface.
import random
import ./analysis { Analysis }
import ./driver { Driver, down, escape, left, right, shift_tab, up }
import ./menu { Menu, WallSize }
import ./opponent { Strength }
import ./plain_game { PlainGame }
import ./wall { Player }

// With seed 1, the footing has joints at 2, 3, 7, 8, 12, 14, 15, 18, 20 and 23.
test "a brick is refused above a joint, and the screen says why" {
  var screen = Driver.against_friend()
  expect screen.press("").contains("This brick fits, from 0 to 4.")
  expect screen.press(down).contains("would end above the joint at 3.")
  expect screen.press("\r").contains("Red's turn")
    and screen.play().game.wall.top().course.bricks.is_empty()
  expect screen.press(right + "\r").contains("Blue's turn")
  expect screen.press("2" + left.repeat(30)).contains("would overlap another.")
}

test "the held brick stays within the wall" {
  var screen = Driver.against_friend()
  expect screen.press("2" + right.repeat(30)).contains("from 22 to 24.")
  expect screen.press(up.repeat(5)).contains("the joint at 20.") and screen.play().held.end == 24
}

test "Tab visits every brick that fits, and Shift-Tab goes back" {
  var screen = Driver.against_friend()
  moves = screen.play().game.wall.top().course.moves()
  for brick in moves {
    expect screen.play().held == brick
    _ = screen.press("\t")
  }

  for brick in moves.reversed() {
    _ = screen.press(shift_tab)
    expect screen.play().held == brick
  }
}

test "a finished course gets rubble, and the string rises" {
  var screen = Driver.against_friend()
  before = screen.press(right + right + "3\t\r\t\t\r").lines().map(line => "{line}")
  expect before[10].starts_with("├───")
  expect before[12].starts_with("│     ╎  ╎   █████ █████•█████ ░░░░░░░░   ╎  ╎        ╎     ╎")
  after = screen.finish_course()
  expect after.contains("Blue laid the last brick, and won course 1.")
    and after.contains("Blue ★··")
  expect after.lines()[12].starts_with("│∴∴ ███★████ █████ ███████████ ")
  expect screen.press("\r").lines()[8].starts_with("├───")
  expect screen.press("").contains("Course 2: Red's turn")
}

test "a match can be played to its end" (seed: u8) {
  var screen = Driver.against_friend(seed)
  expect screen.finish_wall().contains("won the wall, by 3 courses to")
}

test "a small window asks for more room, and takes no moves" {
  var screen = Driver.against_friend()
  screen.session.resize((60, 20))
  expect screen.press("\r").contains("Enlarge")
    and screen.play().game.wall.top().course.bricks.is_empty()
  _ = screen.press("q")
  expect screen.session.has_quit()
}

test "the menu sets up the match" {
  var screen = Driver.new()
  expect screen.press(right + right).contains("wins every course that can be won")
  expect screen.press(down + left).contains("Each course is 36 long.")
  expect screen.press(down + right + "\r").contains("Master's turn")
  expect screen.play().game.computer == :master and screen.play().game.wall.footing.bed.width == 36
}

test "the computer answers after a moment, and nobody can lay its brick for it" {
  var screen = Driver.new()
  expect screen.press("\r").contains("Your turn")
  expect screen.press("\r\r\t\r").contains("Apprentice is sizing up the gaps")
  expect screen.play().game.wall.top().course.bricks.size == 1
  expect screen.wait(1s).contains("Your turn")
  expect screen.play().game.wall.top().course.bricks.size == 2
}

test "a match waits behind the menu until another is started" {
  var screen = Driver.against_friend()
  before = screen.press("\r")
  expect screen.press("n" + up + right).contains("back to your match")
  expect screen.press(escape) == before
  expect screen.press("n\ry").contains("Your turn")
  expect screen.play().game.wall.top().course.bricks.is_empty()
}

test "the review explains the slip that lost the course" {
  var screen = Driver.after_first_course()
  expect screen.press("").contains("Blue let the win slip at brick 6.")
  shown = screen.press("r")
  for part in [
    "Bricks  1✗ 2✗ 3 4 5✗[6✗] 7 8 9",
    "balance 2  Blue can win",
    "balance 3  Red can win",
    "╰──────────3──────────╯",
    "1 ⊕ 1 = 0  Blue can win",
    "✗ Blue let the win slip here. 1 of 9 bricks would have won.",
    "The gap at 13–24 was worth 2, and the rest of the course was worth 0.",
    "A brick at 17–21 cuts that gap to 1 ⊕ 1 = 0, which matches the rest.",
  ] {
    expect shown.contains(part)
  }

  expect screen.press(right).contains("✓ Red kept the win.")
  expect screen.press(right).contains("Blue had no winning brick here")
  expect screen.press(right.repeat(5)).contains("balance 0  Red won")
  expect screen.press("\t").contains("[1✗]") and screen.press("\t").contains("[2✗]")
}

test "a course can't be reviewed until it's finished" {
  var screen = Driver.against_friend()
  expect not screen.press("\rr").contains("eview")
  _ = screen.finish_course()
  before = screen.press("\r\r")
  expect before.contains("Course 2")
  expect screen.press("r" + up).contains("Review of course 1.")
  expect screen.press(escape) == before
}

test "the review marks just the real slips, and its text always fits" (seed: u8, size: WallSize) {
  var screen = Driver.start(Menu { rival: :journeyman, size }, seed)
  _ = screen.finish_course("\t".repeat(seed % 7) + "\r")

  row = screen.play().game.wall.top().course
  values = Analysis.new(row.bed)
  _ = screen.press("r" + left.repeat(row.bricks.size))
  for at in 0..row.bricks.size {
    shown = screen.press(if at == 0 { "" } else { right })
    is_slip = values.is_winnable(row.rewound(at)) and values.is_winnable(row.rewound(at + 1))
    expect shown.contains("Before brick {at + 1} ") and not shown.contains("…")
    for mark in ["[{at + 1}✗]", "let the win slip", "Better:"] {
      expect shown.contains(mark) == is_slip
    }
  }
}

test "the lesson fits on the screen, and goes back to the same place in the review" {
  var screen = Driver.after_first_course()
  before = screen.press("r" + left)
  expect before.contains("? what the numbers mean  Esc back")
  lesson = screen.press("?")
  expect lesson.contains("left 0, and didn't.") and not lesson.contains("…")
  expect screen.press(escape) == before
}

test "no keys or window size make it panic or cut its text short" (seed: u16) {
  var screen = Driver.new(seed), rng = random.new(seed)
  _ = screen.press("")
  for _ in 0..150 {
    events = screen.session.active_events()
    screen.session.send_event(events[rng.below(events.size)])
    screen.session.advance(400ms)  // With no frame here, the event, a timer and Enter come at once.

    // Enter is what moves a match along, so it's pressed more often than the other keys.
    shown = screen.press(if rng.chance(0.4) { "\r" } else { "" })
    expect not shown.replace("the gaps…", "").contains("…")
  }

  screen.session.resize((rng.below(200), rng.below(60)))
  _ = screen.press("\r")
}

test "the review can go back through every course of a match" {
  var screen = Driver.against_friend()
  expect screen.finish_wall().contains("won the wall")
  courses = screen.play().game.wall.rounds.size
  expect screen.press("r" + up).contains("Review of course {courses}.")
  for level in reverse 1..courses {
    expect screen.press(down).contains("Review of course {level}.")
  }

  expect screen.press(down).contains("Review of course 1.")
}

test "each choice in the menu is the match that starts" {
  rivals: List<(Str, Strength?)> = [
    ("Apprentice", :apprentice),
    ("Journeyman", :journeyman),
    ("Master", :master),
    ("A friend", none),
  ]

  sizes: List<(Str, Int)> = [("Garden", 18), ("House", 24), ("Castle", 36)]
  (rival, size, starter) = (each(0..4), each(0..3), each(0..2))
  (rival_title, strength) = rivals[rival]
  (size_title, width) = sizes[size]
  starters = if strength is none { ["Red", "Blue"] } else { ["You", "Computer"] }

  var screen = Driver.new()
  shown =
    screen.press(right.repeat(rival) + down + right.repeat(size) + down + right.repeat(starter))
  for title in [rival_title, size_title, starters[starter]] { expect shown.contains("[{title}]") }

  score = screen.look("\r").words(0)
  expect score.ends_with(
    if strength is none { "Red ··· Blue ···" } else { "You ··· {rival_title} ···" }
  )
  started = screen.play().game
  expect started.computer == strength and started.wall.top().course.bed.width == width
  expect started.wall.top().turn() == [Player.red, :blue][starter]
}

test "each match has a footing of its own, with joints" {
  var screen = Driver.against_friend()
  first = screen.play().game.wall.footing
  _ = screen.press("n\r")
  second = screen.play().game.wall.footing
  expect first.bricks != second.bricks and first.bricks.size > 1 and second.bricks.size > 1
}

test "the computer waits 0.7 seconds before each brick" {
  var screen = Driver.start(Menu { size: :castle, starter: :blue })
  for laid in [0, 2] {
    _ = screen.wait(699ms)
    expect screen.bricks_laid() == laid
    _ = screen.wait(1ms)
    expect screen.bricks_laid() == laid + 1
    _ = screen.press("\r")
  }
}

test "the computer waits while the menu, the review or the lesson is open" {
  var screen = Driver.awaiting_reply(:master)
  before = screen.play()
  (open, close) = each(("n", escape), ("r", "r"), ("r?", "?r"))
  _ = screen.press(open)
  _ = screen.wait(1h)
  expect screen.press(close).contains("sizing up") and screen.play().game.wall == before.game.wall
  expect screen.wait(1s).contains("Your turn")
}

test "the computer waits while the window is a column or a row too small" {
  var screen = Driver.start(Menu { starter: :blue })
  screen.session.resize(each((77, 22), (78, 21)))
  _ = screen.press("")
  expect screen.wait(1h).contains("needs 78 columns and 22 rows") and screen.bricks_laid() == 0
}

test "a new match doesn't review the last one's courses" {
  var screen = Driver.against_friend()
  _ = screen.finish_wall()
  expect screen.press("r").contains("Review of course")
  expect not screen.press("rn\rr").contains("eview")
  _ = screen.finish_course()
  expect screen.press("r").contains("Review of course 1.")
  expect screen.app.replay?.review.round == screen.play().game.wall.top()
}

test "at each turn, the held brick moves to the nearest that fits" {
  var screen = Driver.against_friend(u64(each(0..5)))
  while screen.play().game.wall.winner() is none {
    before = screen.play().held
    _ = screen.press("\r")
    row = screen.play().game.wall.top().course
    held = screen.play().held
    for other in PlainGame.new(row.bed).moves(row.bricks) {
      expect (held.start - before.start).abs() + (held.end - before.end).abs()
        <= (other.start - before.start).abs() + (other.end - before.end).abs()
    }
  }
}

test "a refused brick casts no shadow, and the joint in its way is drawn up to it" {
  var screen = Driver.against_friend()
  page = screen.look("3")
  expect page.line(9).starts_with("│▒▒▒×▒▒▒▒╎ ") and page.line(12).starts_with("│     ╎  ╎ ")
  expect page.line(10).starts_with("├────────╎─") and page.line(11).starts_with("│        ╎ ")
}

test "the keys at the bottom are those that work now" {
  var screen = Driver.against_friend()
  expect screen.look().words(21) == "←→ slide ↑↓ length Tab next fit Enter lay n new q quit"
  _ = screen.finish_course()
  expect screen.look().words(21) == "Enter raise the string r review n new q quit"
  _ = screen.finish_wall()
  expect screen.look().words(21) == "r review n new q quit"
}

test "the letters and Space do what the arrows and Enter do" (seed: u8) {
  pairs: List<(Str, Str)> = [(left, "h"), (right, "l"), (up, "k"), (down, "j"), ("\r", " ")]
  var first = Driver.new(seed), second = Driver.new(seed), rng = random.new(seed)
  for _ in 0..20 {
    (key, other_key) = pairs[rng.below(pairs.size)]
    expect first.press(key) == second.press(other_key)
  }
}

test "up and down change the held brick's length by one" {
  var screen = Driver.against_friend()
  var lengths = List<Int>()
  for key in [down, down, down, up, up, up] {
    _ = screen.press(key)
    lengths.push(screen.play().held.length())
  }

  expect lengths == [3, 2, 2, 3, 4, 4]
}

test "r and Esc each go back from the review" {
  var screen = Driver.after_first_course()
  before = screen.press("")
  expect screen.press("r") != before and screen.press(each("r", escape)) == before
}

test "Esc does nothing before the first match" {
  var screen = Driver.new()
  expect screen.press("") == screen.press(escape)
}

test "no way through the screens shows a match or a review before there is one" {
  // This starts with no match, with a course in play, and with one that's finished.
  var screen = Driver.new()
  stage = each(0..3)
  if stage > 0 { _ = screen.press(left + "\r") }
  if stage == 2 { _ = screen.finish_course() }

  for _ in 0..3 {
    _ = screen.press(each("\r", "\ry", escape, escape + "y", "n", "p", "q", "r", "?"))
    expect screen.app.screen is :menu or screen.app.play is not none
    if screen.app.screen is :review | :lesson {
      expect screen.app.replay?.review.round == screen.play().game.wall.rounds[0]
    }
  }
}
