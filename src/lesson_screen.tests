import ./driver { Driver, escape, left }

fn in_review() -> Driver {
  var screen = Driver.after_first_course()
  _ = screen.press("r")
  screen
}

// Works out one side of a sum, such as "(2 + 1) ⊕ 1".
fn work_out(side: Str) -> Int {
  var balance = 0
  for term in side.split_text("⊕") {
    parts = term.trim_chars(ascii_set(" ()")).split_text(" + ").list()
    balance ^= parts.sum(part => part.to_int() else panic("{part} isn't a number"))
  }

  balance
}

test "the lesson's worked sums are right" {
  var screen = in_review()
  sums = screen.look("?").line(10).trim().split_text("        ").map(sum => "{sum}")
  expect sums.size == 3
  for sum in sums {
    sides = sum.split('=').map(side => work_out(side))
    expect sides.size >= 2 and sides.all(side => side == sides[0])
  }
}

test "Enter, Space, ? and Esc each go back from the lesson" {
  var screen = in_review()
  before = screen.press("")
  expect screen.press("?") != before and screen.press(each("\r", " ", "?", escape)) == before
}

test "the lesson fits on the screen, and goes back to the same place in the review" {
  var screen = Driver.after_first_course()
  before = screen.press("r" + left)
  expect before.contains("? what the numbers mean  Esc back")
  lesson = screen.press("?")
  expect lesson.contains("left 0, and didn't.") and not lesson.contains("…")
  expect screen.press(escape) == before
}
