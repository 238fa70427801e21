import ./driver { Driver, down, escape, left, up }
import ./samples { two_slips }

fn in_review() -> Driver {
  var screen = Driver.after_first_course()
  _ = screen.press("r")
  screen
}

// Works out one side of a sum, such as "(2 + 1) ⊕ 1".
fn work_out(side: Str) -> Int {
  var balance = 0
  for term in side.split_text("⊕") {
    parts = term.trim_chars(ascii_set(" ()")).split_text(" + ").list()
    balance ^= parts.sum(part => part.to_int() else panic("{part} isn't a number"))
  }

  balance
}

test "the lesson's worked sums are right" {
  var screen = in_review()
  sums = screen.look("?").line(10).trim().split_text("        ").map(sum => "{sum}")
  expect sums.size == 3
  for sum in sums {
    sides = sum.split('=').map(side => work_out(side))
    expect sides.size >= 2 and sides.all(side => side == sides[0])
  }
}

test "Enter, Space, ? and Esc each go back from the lesson" {
  var screen = in_review()
  before = screen.press("")
  expect screen.press("?") != before and screen.press(each("\r", " ", "?", escape)) == before
}

test "the lesson fits on the screen, and goes back to the same page of the review" {
  var screen = Driver.after_first_course()
  before = screen.press("r" + left)
  expect before.contains("? what the numbers mean  Esc back")
  lesson = screen.press("?")
  expect lesson.contains("left 0, and didn't.") and not lesson.contains("…")
  expect screen.press(escape) == before
}

test "the lesson takes no other screen's keys, and goes back to the practice or the review that it came from" {
  var screen = Driver.garden_wall(two_slips)
  at_the_wall = screen.press("")
  page_4 = screen.press("r")
  expect page_4.contains("Before brick 4 ")
  practicing = screen.press("p" + down + down + up)
  expect practicing.contains("This brick fits, from 4 to 7.")

  lesson = screen.press("?")
  for key in ["r", "p", "n", "u"] { expect screen.press(key) == lesson }

  expect screen.press(" ") == practicing and screen.press("r") == page_4
  expect screen.press("?") == lesson and screen.press(" ") == page_4
  expect screen.press("r") == at_the_wall
}
