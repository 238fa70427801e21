// These tests type at the whole interface, to practice courses from its review. The tests of what
// asks before a practice is lost are in question_screen.tests.
import ./course { Brick, Place }
import ./driver { Driver, down, escape, left, right, up }
import ./menu { Menu }
import ./samples { brick, six_slips, two_slips }

// These begin `two_slips`.
const first_three: List<Brick> = [brick(13, 17), brick(0, 2), brick(9, 13)]

test "a practice begins before that page's brick, which I hold in its player's color" {
  var screen = Driver.garden_review(two_slips, page: 4)
  expect screen.look().words(21)
    == "←→ brick Tab slip ↑↓ course p practice ? what the numbers mean Esc back"

  shot = screen.look("p")
  expect screen.practice_bricks() == first_three and screen.practice().held == brick(4, 8)
  expect shot.words(0) == "Practice of course 1, from brick 4 Master (Red) You (Blue)"
  expect [2, 3, 4, 5].map(row => shot.line(row)) == [
    "│                BBBBBBB4BBBBBBB                                        │",
    "├───────────────────────────────────────────────────────────────────────┤",
    "│BBB2BBB                             RRRRRRR3RRRRRRR RRRRRRR1RRRRRRR    │",
    "│BBBBBBB    ╎    bbbbbbbbbbbbbbb     RRRRRRR•RRRRRRR RRRRRRRRRRRRRRR    │",
  ]

  expect screen.press("").contains("Brick 4: Your turn, with 4 ways to lay a brick.")
}

test "winning a practice leaves the review and the match as they were" {
  var screen = Driver.garden_review(two_slips, page: 4)
  page_4 = screen.press("")
  _ = screen.press("p")
  expect screen.lay(4, 7).contains("Master is sizing up")
  _ = screen.wait(1s)
  reply = screen.practice_bricks()[4]
  expect reply == brick(2, 4) or reply == brick(7, 9)
  expect screen.look().color_at(5, 4 * reply.start + 1) == 'R'
  expect screen.press("\r").contains("You laid the last brick.")

  expect screen.press(each(escape + "y", "r")) == page_4 and screen.app.practice() is none
  expect page_4.contains("[4✗]") and page_4.contains("Laid at 4–8")
  expect screen.look(escape).words(0).ends_with("Red ★·· Blue ···")
  expect screen.press("\r").contains("Course 2: Blue's turn")
  expect screen.joints() == [2, 4, 8, 9, 13, 17]
}

test "up and down change the held brick's length in a practice" {
  var screen = Driver.garden_practice(two_slips, page: 4)
  expect screen.practice().held == brick(4, 8)
  expect screen.press(down).contains("This brick fits, from 4 to 7.")
  expect screen.press(down).contains("This brick would end above the joint at 6.")
  expect screen.press(up).contains("This brick fits, from 4 to 7.")
}

test "a practice refuses a brick that doesn't fit, and says why" {
  var screen = Driver.garden_practice(two_slips, page: 4)
  expect screen.hold(4, 6).contains("This brick would end above the joint at 6.")
  expect screen.lay(4, 6).contains("Your turn")
  expect screen.lay(7, 11).contains("This brick would overlap another.")
  expect screen.practice_bricks() == first_three
}

test "once no brick fits, Enter or Space starts the same practice afresh" {
  var screen = Driver.garden_practice(two_slips, page: 4)
  start = screen.press("")
  expect screen.look().words(20) == "←→ slide ↑↓ length Tab next fit Enter lay w winning brick"
  expect screen.look().words(21) == "u take back v values ? what the numbers mean r back q quit"
  _ = screen.lay(2, 4)
  expect screen.wait(1s).contains("Master laid the last brick.")
  expect screen.look().words(20) == "Enter start again"
  expect screen.press(each("\r", " ")) == start
}

test "the Master waits 0.7 seconds, and nobody can lay its brick for it" {
  var screen = Driver.garden_practice(two_slips, page: 1)
  _ = screen.press("\r\r\t\r")
  expect screen.wait(699ms).contains("Brick 2: Master's turn")
  expect screen.wait(1ms).contains("Brick 3: Your turn")
}

test "a practice waits for the lesson, a question and a small window" {
  var screen = Driver.garden_practice(two_slips, page: 1)
  before = screen.press("\r")
  _ = screen.wait(699ms)
  (columns, open, close) =
    each((78, "?", "?"), (78, "?", "\r"), (78, "q", "r"), (78, escape, "r"), (77, "", ""))
  screen.session.resize((columns, 22))
  expect screen.press(open) != before
  _ = screen.wait(1h)
  screen.session.resize((78, 22))
  expect screen.press(close) == before and screen.wait(699ms) == before
  expect screen.wait(1ms).contains("Brick 3: Your turn")
}

test "n does nothing in a practice" {
  var screen = Driver.garden_practice(two_slips, page: 4)
  expect screen.press("") == screen.press("n")
}

test "the match waits behind a practice, in which the Master stands in for the Apprentice" {
  var screen = Driver.awaiting_reply(:apprentice)
  course_2 = screen.press("")
  laid = screen.bricks_laid()
  expect course_2.contains("Course 2: Apprentice's turn")
  expect screen.look("r" + left.repeat(9) + right + "p").words(0)
    == "Practice of course 1, from brick 2 Master (Red) You (Blue)"

  expect screen.press("\rq").contains("Quit and lose this match?")
  _ = screen.wait(2s)
  expect screen.press("\r").contains("Master is sizing up") and screen.practice_bricks().size == 2
  replied = screen.wait(1s)
  expect screen.practice_bricks().size == 3
  expect screen.press("?").contains("Each gap is a game") and screen.press(escape) == replied

  _ = screen.press(escape + "y")
  expect screen.press(escape) == course_2
  my_turn = screen.wait(2s)
  expect my_turn.contains("Your turn") and screen.bricks_laid() == laid + 1
  for key in ["p", "u", "v", "w"] { expect screen.press(key) == my_turn }
}

test "a slip is named at once, and u takes it back with or without the reply" {
  var screen = Driver.garden_practice(two_slips, page: 4)
  holding = screen.hold(2, 4)
  expect not holding.contains("slip") and not holding.contains("last brick")
  expect screen.press("\r").contains("You let the win slip at brick 4.")
  expect screen.practice_bricks().size == 4

  lost = screen.wait(1s)
  expect screen.practice_bricks()[4] == brick(4, 8)
  expect lost.contains("You let the win slip at brick 4.")
    and lost.contains("Master laid the last brick.")
  for keys in ["u", "u", "\ru"] {
    expect screen.press(keys) == holding and screen.wait(2s) == holding
    expect screen.practice_bricks() == first_three and screen.practice().held == brick(2, 4)
  }
}

test "u takes back my own last brick of the course, and no more" {
  var screen = Driver.garden_practice(two_slips, page: 4)
  _ = screen.lay(4, 7)
  before = screen.wait(1s)
  expect screen.press("\r").contains("You laid the last brick.") and screen.press("u") == before
}

test "a slip stays named until that very brick is taken back" {
  var screen = Driver.garden_practice(six_slips, page: 2)
  _ = screen.lay(13, 17)
  _ = screen.wait(1s)
  _ = screen.lay(0, 4)
  lost = screen.wait(1s)
  expect screen.practice_bricks()
    == [brick(7, 9), brick(13, 17), brick(4, 7), brick(0, 4), brick(9, 13)]
  expect lost.contains("Master laid the last brick.") and lost.contains("slip at brick 2.")

  expect screen.press("u").contains("You let the win slip at brick 2.")
  expect screen.practice_bricks().size == 3 and screen.practice().held == brick(0, 4)
  expect not screen.press("u").contains("slip")
  expect screen.practice_bricks() == [brick(7, 9)] and screen.practice().held == brick(13, 17)
}

test "a position that can't be won says so throughout, and names no slip" {
  var screen = Driver.garden_practice(two_slips, page: 3)
  expect screen.look().words(0).ends_with("You (Red) Master (Blue)")
  var shown: List<Text> = [screen.press(""), screen.press("\r"), screen.wait(1s)]
  expect screen.practice_bricks()[..3] == first_three
  expect [brick(4, 7), brick(7, 9)].has(screen.practice_bricks()[3])
  shown.push(screen.press("\r"))
  shown.push(screen.wait(1s))
  expect shown[4].contains("Master laid the last brick.")
  for text in shown {
    expect text.contains("This position can't be won against the Master.")
      and not text.contains("slip")
  }

  expect screen.press("\r") == shown[0]
  expect screen.practice_bricks() == first_three[..2] and screen.practice().held == brick(9, 13)
}

test "the Master's wait starts again for a brick that's taken back and laid at once" {
  var screen = Driver.garden_practice(two_slips, page: 1)
  _ = screen.press("\r")
  _ = screen.wait(699ms)
  _ = screen.press("u\r")
  expect screen.wait(699ms).contains("Brick 2: Master's turn")
  expect screen.wait(1ms).contains("Brick 3: Your turn")
}

test "v shows the gaps' values, and what the held brick would do to them" {
  var screen = Driver.garden_practice(two_slips, page: 4)
  hidden = screen.press("")
  expect not hidden.contains("balance")
    and not hidden.contains("╰")
    and not hidden.contains("can win")

  shot = screen.look("v")
  expect shot.line(7) == "         ╰────────────3────────────╯"
  expect shot.line(8) == "balance 3  You can win" and shot.color_of(8, "You") == 'B'
  expect screen.press("")
    .contains("This brick would cut its gap to 1 ⊕ 0, and leave a balance of 1.")
  expect screen.hold(4, 7)
    .contains("This brick would cut its gap to 1 ⊕ 1, and leave a balance of 0.")
  expect screen.hold(7, 9)
    .contains("This brick would cut its gap to 0 ⊕ 0, and leave a balance of 0.")

  refused = screen.hold(4, 6)
  expect refused.contains("would end above the joint at 6.") and not refused.contains("cut its gap")
  expect screen.press("\r") == refused and screen.practice_bricks() == first_three
  _ = screen.press(escape + "y")
  expect screen.press("p") == hidden and screen.press("vv") == hidden
}

test "v works during the Master's wait and after the last brick, and a fresh start hides the values" {
  var screen = Driver.garden_practice(two_slips, page: 4)
  start = screen.press("")
  _ = screen.lay(2, 4)
  expect screen.look("v").line(8) == "balance 2  Master can win"
  expect not screen.press("").contains("cut its gap")
  expect screen.wait(1s).contains("balance 0  Master won")
  expect not screen.press("v").contains("balance") and screen.press("v").contains("balance")
  expect screen.press("\r") == start
}

test "w goes round the winning bricks, and following it wins the course" {
  var screen = Driver.garden_practice(two_slips, page: 1)
  expect screen.practice().held == brick(13, 17)
  for offered in [brick(7, 11), brick(8, 11), brick(11, 15), brick(7, 11)] {
    expect screen.press("w").contains("3 of 16 bricks would win.")
    expect screen.practice().held == offered and screen.practice_bricks().is_empty()
  }

  while screen.practice().is_persons_turn() {
    expect not screen.press("w\r").contains("slip") and not screen.wait(1s).contains("slip")
  }

  expect screen.press("").contains("You laid the last brick.")
}

test "w says so if no brick wins, or no other fits" {
  var screen = Driver.garden_practice(two_slips, page: 3)
  expect screen.press("w").contains("No brick wins here.")
    and screen.practice().held == brick(9, 13)

  screen = Driver.garden_practice(two_slips, page: 5)
  expect screen.press(right + "w").contains("No other brick fits.")
  expect screen.practice().held == brick(2, 4)
}

test "w's message lasts until my next key, whatever that is" {
  var screen = Driver.garden_practice(two_slips, page: 1)
  hinted = screen.press("w")
  expect screen.wait(1h) == hinted
  (key, back) = each(
    (left, ""),
    ("\r", ""),
    ("u", ""),
    ("v", ""),
    ("n", ""),
    ("x", ""),
    ("?", escape),
    ("q", "n"),
    (escape, "n"),
  )
  _ = screen.press(key)
  shown = screen.press(back)
  expect shown.contains("Practice") and not shown.contains("would win")
}

test "w does nothing during the Master's wait, or after the last brick" {
  var screen = Driver.garden_practice(two_slips, page: 4)
  expect screen.lay(2, 4) == screen.press("w")
  expect screen.wait(1s) == screen.press("w")
}

test "the help fits on every page of a Castle's fifth course, where y quits from the last" {
  var screen = Driver.start(Menu { rival: :friend, size: :castle }, 0)
  expect screen.finish_wall().contains("won the wall, by 3 courses to 2")
  pages = screen.bricks_laid()
  _ = screen.press("r" + left.repeat(pages))
  for page in 1..=pages {
    expect not screen.press("").contains("…")
    shown = screen.press("pvw")
    for part in ["course 5, from brick {page} ", "can win", "leave a balance", "q quit"] {
      expect shown.contains(part)
    }

    expect not shown.contains("…")
    expect ["would win.", "wins here.", "No other brick fits."].any(hint => shown.contains(hint))
    _ = screen.press(if page < pages { "r" + right } else { "qy" })
  }

  expect screen.session.has_quit()
}

// Lays a brick and takes it back this many times, and returns the replies.
fn Driver.replies_to(edit self, start: Place, end: Place, times: Int) -> List<Brick> {
  var replies = List<Brick>()
  for _ in 0..times {
    replies.push(@reply_to(start, end))
    _ = @press("u")
  }

  replies
}

test "where I'm winning, the Master works down through every reply, and then goes round again" {
  var screen = Driver.garden_practice(two_slips, page: 1)
  expect screen.replies_to(7, 11, 11).map(reply => "{reply.start}–{reply.end}").join(" ")
    == "0–2 2–4 11–13 15–17 15–18 11–15 13–17 0–4 13–15 4–7 0–2"
}

test "the Master remembers when I start afresh, and forgets when I leave" {
  var screen = Driver.garden_practice(two_slips, page: 4)
  afresh = each("\r", " ")
  expect screen.reply_to(4, 7) == brick(2, 4)
  expect screen.lay(7, 9).contains("You laid the last brick.")
  _ = screen.press(afresh)
  expect screen.reply_to(4, 7) == brick(7, 9)
  expect screen.lay(2, 4).contains("You laid the last brick.")
  _ = screen.press(afresh)
  expect screen.reply_to(4, 7) == brick(2, 4)
  _ = screen.press(each(escape + "y", "r"))
  _ = screen.press("p")
  expect screen.reply_to(4, 7) == brick(2, 4)
}

test "each position has its own replies" {
  var screen = Driver.garden_practice(two_slips, page: 1)
  expect screen.reply_to(7, 11) == brick(0, 2)
  expect screen.replies_to(13, 15, 2) == [brick(2, 4), brick(4, 7)]
  _ = screen.press("u")
  expect screen.reply_to(7, 11) == brick(2, 4) and screen.reply_to(13, 15) == brick(0, 2)
}

test "a reply counts only once it's laid, and only in its own position" {
  var screen = Driver.garden_practice(two_slips, page: 1)
  for _ in 0..3 {
    _ = screen.lay(7, 11)
    _ = screen.wait(699ms)
    _ = screen.press("u")
  }

  expect screen.replies_to(7, 11, 1) == [brick(0, 2)]
  expect screen.replies_to(8, 11, 1) == [brick(0, 2)]
  expect screen.reply_to(7, 11) == brick(2, 4)
}

test "where the Master is winning, it goes round its winning replies, and lays no other" {
  var screen = Driver.garden_practice(two_slips, page: 1)
  for _ in 0..3 {
    expect Set.of(screen.replies_to(13, 17, 4))
      == Set.of([brick(0, 2), brick(2, 4), brick(4, 8), brick(9, 13)])
  }
}

test "the Master picks among its winning replies at random, afresh or in a new practice" {
  var screen = Driver.garden_practice(two_slips, page: 3)
  again = each("\r", "rp")
  var replies = Set<Int>()
  for _ in 0..12 {
    while screen.practice().is_persons_turn() {
      _ = screen.press("\r")
      _ = screen.wait(1s)
    }

    replies.add(screen.practice().round.course.bricks[3].start)
    _ = screen.press(again)
  }

  expect replies == Set.of([4, 7])
}

test "the only reply that fits is laid every time" {
  var screen = Driver.garden_practice(six_slips, page: 6)
  expect screen.replies_to(0, 2, 2) == [brick(2, 4), brick(2, 4)]
}

test "the Master remembers through the lesson and a question" {
  var screen = Driver.garden_practice(two_slips, page: 1)
  expect screen.replies_to(7, 11, 1) == [brick(0, 2)]
  _ = screen.press(each("??", "qn", escape + "n"))
  expect screen.reply_to(7, 11) == brick(2, 4)
}

test "back at the wall, the Master lays the brick that it would have without the practice" {
  seed = u64(each(1..5))
  var screen = Driver.awaiting_reply(:master, seed)
  var undisturbed = Driver.awaiting_reply(:master, seed)
  laid = screen.bricks_laid()
  _ = screen.press("r" + left.repeat(9) + "pw")
  held = screen.practice().held
  expect Set.of(screen.replies_to(held.start, held.end, 4)).size > 1

  _ = screen.press(escape + "y")
  _ = screen.press(escape)
  expect screen.wait(1s) == undisturbed.wait(1s) and screen.bricks_laid() == laid + 1
  expect screen.play().game.wall == undisturbed.play().game.wall
}

// Lays a brick and takes it back, until the Master gives this reply.
fn Driver.draw_out(edit self, start: Place, end: Place, wanted: Brick) {
  while @reply_to(start, end) != wanted { _ = @press("u") }
}

test "the same bricks are one position, whatever their order or color" {
  var screen = Driver.garden_practice(two_slips, page: 1)
  screen.draw_out(7, 11, brick(0, 2))
  expect screen.reply_to(13, 15) == brick(2, 4)
  _ = screen.press("uu")
  screen.draw_out(7, 11, brick(13, 15))
  expect screen.reply_to(0, 2) == brick(4, 7)
}

test "other bricks are another position, even if they leave the same gaps" {
  var screen = Driver.garden_practice(two_slips, page: 1)
  screen.draw_out(7, 11, brick(4, 7))
  expect screen.reply_to(11, 13) == brick(0, 4)
  _ = screen.press("uu")
  screen.draw_out(8, 11, brick(4, 8))
  expect screen.reply_to(11, 13) == brick(0, 4)
}
