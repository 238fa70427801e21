import ./course { max_length, min_length }
import ./driver { Driver, down, right, up }
import ./wall { courses_to_win }

const first_choice_row = 12
const about_row = 16

test "the rules on the menu have the game's own numbers" {
  var screen = Driver.new()
  shown = screen.press("").words().list().join(" ")
  expect max_length == min_length + 2
  expect shown.contains("a brick of length {min_length}, {min_length + 1} or {max_length} anywhere")
  expect shown.contains("It may not end above a joint (╎), except at the ends of the wall.")
  expect shown.contains("Whoever lays the last brick that fits wins the course")
  expect courses_to_win == 3 and shown.contains("The first to win three courses wins the wall.")
}

test "the pointer is on the line that the arrows change, and that line's choice is described" {
  cases: List<(Text, Int, Text, Text)> = [
    ("", 0, "[Apprentice]", "The computer guesses until the course is nearly done."),
    (right, 0, "[Journeyman]", "The computer guesses at first, and then plays perfectly."),
    (right.repeat(2), 0, "[Master]", "The computer wins every course that can be won."),
    (right.repeat(3), 0, "[A friend]", "Two people take turns at this keyboard."),
    (down, 1, "[Garden]", "Each course is 18 long."),
    (down + right, 1, "[House]", "Each course is 24 long."),
    (up + right, 2, "[Computer]", "After the first course, whoever lost one starts the next."),
  ]

  (keys, line, choice, about) = cases[each(0..cases.size)]
  var screen = Driver.new()
  page = screen.look(keys)
  for at in 0..3 {
    expect page.line(first_choice_row + at).starts_with("▸") == (at == line)
  }

  expect page.line(first_choice_row + line).contains(choice) and page.line(about_row) == about
}

// Returns the columns at which a brick ends, in a row that has just the bricks' upper halves.
fn ends_in(line: Str) -> List<Int> {
  marks = "{line} ".char_list()
  is_brick = marks.map(mark => mark != ' ')
  List.filled_by(marks.size, column => column).filter(column => {
    not is_brick[column]
      and ((column > 0 and is_brick[column - 1]) or (is_brick.get(column + 1) else false))
  })
}

test "the banner names the game, and has no joint above another" {
  var screen = Driver.new()
  lines = screen.press("").lines().map(line => "{line}")
  expect lines[1].replace("█", " ").words().list() == ["LAST", "BRICK"]
  expect lines[3].replace("█", " ").words().list() == ["ON", "THE", "COURSE"]
  for row in [0, 2] {
    upper = ends_in(lines[row])
    expect not upper.is_empty() and not ends_in(lines[row + 2]).any(column => upper.has(column))
  }
}
