import ./course { max_length, min_length }
import ./driver { Driver, down, escape, left, right, up }
import ./opponent { Strength }
import ./samples { two_slips }
import ./wall { Player, courses_to_win }

const first_choice_row = 12
const about_row = 16

test "the rules on the menu have the game's own numbers" {
  var screen = Driver.new()
  shown = screen.press("").words().list().join(" ")
  expect max_length == min_length + 2
  expect shown.contains("a brick of length {min_length}, {min_length + 1} or {max_length} anywhere")
  expect shown.contains("It may not end above a joint (╎), except at the ends of the wall.")
  expect shown.contains("Whoever lays the last brick that fits wins the course")
  expect courses_to_win == 3 and shown.contains("The first to win three courses wins the wall.")
}

test "the pointer is on the line that the arrows change, and that line's choice is described" {
  cases: List<(Text, Int, Text, Text)> = [
    ("", 0, "[Apprentice]", "The computer guesses until the course is nearly done."),
    (right, 0, "[Journeyman]", "The computer guesses at first, and then plays perfectly."),
    (right.repeat(2), 0, "[Master]", "The computer wins every course that can be won."),
    (right.repeat(3), 0, "[A friend]", "Two people take turns at this keyboard."),
    (down, 1, "[Garden]", "Each course is 18 long."),
    (down + right, 1, "[House]", "Each course is 24 long."),
    (up + right, 2, "[Computer]", "After the first course, whoever lost one starts the next."),
  ]

  (keys, line, choice, about) = cases[each(0..cases.size)]
  var screen = Driver.new()
  shot = screen.look(keys)
  for at in 0..3 {
    expect shot.line(first_choice_row + at).starts_with("▸") == (at == line)
  }

  expect shot.line(first_choice_row + line).contains(choice) and shot.line(about_row) == about
}

// Returns the columns at which a brick ends, in a row that has just the bricks' upper halves.
fn ends_in(line: Str) -> List<Int> {
  marks = "{line} ".char_list()
  is_brick = marks.map(mark => mark != ' ')
  List.filled_by(marks.size, column => column).filter(column => {
    not is_brick[column]
      and ((column > 0 and is_brick[column - 1]) or (is_brick.get(column + 1) else false))
  })
}

test "the banner names the game, and has no joint above another" {
  var screen = Driver.new()
  lines = screen.press("").lines().map(line => "{line}")
  expect lines[1].replace("█", " ").words().list() == ["LAST", "BRICK"]
  expect lines[3].replace("█", " ").words().list() == ["ON", "THE", "COURSE"]
  for row in [0, 2] {
    upper = ends_in(lines[row])
    expect not upper.is_empty() and not ends_in(lines[row + 2]).any(column => upper.has(column))
  }
}

test "the menu sets up the match" {
  var screen = Driver.new()
  expect screen.press(right + right).contains("wins every course that can be won")
  expect screen.press(down + left).contains("Each course is 36 long.")
  expect screen.press(down + right + "\r").contains("Master's turn")
  expect screen.play().game.computer == :master and screen.play().game.wall.footing.bed.width == 36
}

test "each choice in the menu is the match that starts" {
  rivals: List<(Str, Strength?)> = [
    ("Apprentice", :apprentice),
    ("Journeyman", :journeyman),
    ("Master", :master),
    ("A friend", none),
  ]

  sizes: List<(Str, Int)> = [("Garden", 18), ("House", 24), ("Castle", 36)]
  (rival, size, starter) = (each(0..4), each(0..3), each(0..2))
  (rival_title, strength) = rivals[rival]
  (size_title, width) = sizes[size]
  starters = if strength is none { ["Red", "Blue"] } else { ["You", "Computer"] }

  var screen = Driver.new()
  shown =
    screen.press(right.repeat(rival) + down + right.repeat(size) + down + right.repeat(starter))
  for title in [rival_title, size_title, starters[starter]] { expect shown.contains("[{title}]") }

  score = screen.look("\r").words(0)
  expect score.ends_with(
    if strength is none { "Red ··· Blue ···" } else { "You ··· {rival_title} ···" }
  )
  started = screen.play().game
  expect started.computer == strength and started.wall.top().course.bed.width == width
  expect started.wall.top().turn() == [Player.red, :blue][starter]
}

test "each match has a footing of its own, with joints" {
  var screen = Driver.against_friend()
  first = screen.play().game.wall.footing
  _ = screen.press("n\r")
  second = screen.play().game.wall.footing
  expect first.bricks != second.bricks and first.bricks.size > 1 and second.bricks.size > 1
}

test "a match waits behind the menu until another is started" {
  var screen = Driver.against_friend()
  before = screen.press("\r")
  expect screen.press("n" + up + right).contains("back to your match")
  expect screen.press(escape) == before
  expect screen.press("n\ry").contains("Your turn")
  expect screen.play().game.wall.top().course.bricks.is_empty()
}

test "Esc does nothing before the first match" {
  var screen = Driver.new()
  expect screen.press("") == screen.press(escape)
}

test "the menu takes no other screen's keys, and keeps its choices without touching the match" {
  var screen = Driver.garden_wall(two_slips)
  at_the_wall = screen.press("")
  opened = screen.press("n")
  expect opened.contains("[A friend]")
  for key in ["r", "p", "?", "n"] { expect screen.press(key) == opened }

  expect screen.press(right).contains("[Apprentice]")
  expect screen.press(escape) == at_the_wall and screen.press("r").contains("Red won it.")
  expect screen.press("rn").contains("[Apprentice]")
}
