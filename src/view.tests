// These tests cover what's true of every screen: the window's size, the keys that they share, and
// the ways from one to another. Each screen's own tests are beside it.
import random
import ./driver { Driver, down, escape, left, right, up }
import ./menu { Menu }
import ./samples { two_slips }

test "a small window asks for more room, and takes no moves" {
  var screen = Driver.against_friend()
  screen.session.resize((60, 20))
  expect screen.press("\r").contains("Enlarge")
    and screen.play().game.wall.top().course.bricks.is_empty()
  _ = screen.press("q")
  expect screen.session.has_quit()
}

test "a larger window has the same text in its middle" {
  var screen = Driver.garden_wall(two_slips)
  smallest = screen.press(each("n", "", "r", "rp", "r?"))
  screen.session.resize((100, 30))
  moved = smallest.lines().map(line => if line.is_empty() { "" } else { " ".repeat(11) + line })
  expect screen.press("").trim_end() == "\n".repeat(4) + moved.join("\n").trim_end()
}

test "no keys or window size make it panic or cut its text short" (seed: u16) {
  var screen = Driver.new(seed), rng = random.new(seed)
  _ = screen.press("")
  for _ in 0..150 {
    events = screen.session.active_events()
    screen.session.send_event(events[rng.below(events.size)])
    screen.session.advance(400ms)  // With no frame here, the event, a timer and Enter come at once.

    // Enter is what moves a match along, so it's pressed more often than the other keys.
    shown = screen.press(if rng.chance(0.4) { "\r" } else { "" })
    expect not shown.replace("the gaps…", "").contains("…")
  }

  screen.session.resize((rng.below(200), rng.below(60)))
  _ = screen.press("\r")
}

test "the computer waits while the menu, the review or the lesson is open" {
  var screen = Driver.awaiting_reply(:master)
  before = screen.play()
  (open, close) = each(("n", escape), ("r", "r"), ("r?", "?r"))
  _ = screen.press(open)
  _ = screen.wait(1h)
  expect screen.press(close).contains("sizing up") and screen.play().game.wall == before.game.wall
  expect screen.wait(1s).contains("Your turn")
}

test "the computer waits while the window is a column or a row too small" {
  var screen = Driver.start(Menu { starter: :blue })
  screen.session.resize(each((77, 22), (78, 21)))
  _ = screen.press("")
  expect screen.wait(1h).contains("needs 78 columns and 22 rows") and screen.bricks_laid() == 0
}

test "the letters and Space do what the arrows and Enter do" (seed: u8) {
  pairs: List<(Str, Str)> = [(left, "h"), (right, "l"), (up, "k"), (down, "j"), ("\r", " ")]
  var first = Driver.new(seed), second = Driver.new(seed), rng = random.new(seed)
  for _ in 0..20 {
    (key, other_key) = pairs[rng.below(pairs.size)]
    expect first.press(key) == second.press(other_key)
  }
}

test "no way through the screens shows a match or a review before there is one" {
  // This starts with no match, with a course in play, and with one that's finished.
  var screen = Driver.new()
  stage = each(0..3)
  if stage > 0 { _ = screen.press(left + "\r") }
  if stage == 2 { _ = screen.finish_course() }

  for _ in 0..3 {
    _ = screen.press(each("\r", "\ry", escape, escape + "y", "n", "p", "q", "r", "?"))
    reviewed = match screen.app.screen {
      :review(_, page) | :review_lesson(_, page) => copy page.review.round
      :practice(_, begun) | :practice_lesson(_, begun) => copy begun.origin.review.round
      :menu(_) | :play(_) => continue
    }

    expect reviewed == screen.play().game.wall.rounds[0]
  }
}

test "the first game in README.md can be followed on any footing" (seed: u64) {
  var screen = Driver.new(seed)
  expect screen.press(left).contains("[A friend]")
  _ = screen.press("\r")
  expect screen.finish_course("\t\r").contains("laid the last brick")
  _ = screen.press("r")
  expect screen.press(left.repeat(screen.bricks_laid())).contains("Before brick 1 ")
  expect screen.press("pvw").contains("leave a balance")
  expect screen.press("\r").contains("Master is sizing up")
  expect screen.wait(1s).contains("Brick 3: Your turn")
  expect screen.press("u").contains("Brick 1: Your turn")
  expect screen.press("r").contains("Review of course 1.")
  expect screen.press("r").contains("laid the last brick")
  expect screen.press("q").contains("Quit and lose this match?")
  _ = screen.press("y")
  expect screen.session.has_quit()
}
