// These tests play on the wall with the keys. The first plays whole matches, keeps its own record
// of who laid what, and compares the screen with that after every brick.
import random
import ./course { Bed, Brick }
import ./driver { Driver, Snapshot, down, initial_of, left, right, shift_tab, sketch, up }
import ./menu { Menu, WallSize }
import ./plain_game { PlainGame }
import ./plain_picture { column_of, covers, is_an_end, middle_of }
import ./record { Record }

const footing_row = 14
const message_row = 17

fn row_of(level: Int) -> Int { footing_row - 2 * (level + 1) }

// `held` is the brick that someone is holding over this course, which fits.
fn expected_course(laid: Record, held: (Brick, Player)?) -> Text {
  bed = laid.bed
  is_finished = laid.winner is not none
  sketch(75, column => {
    if column == 0 or column == 72 { return '│' }
    if column > 72 {
      return if column == 74 and is_finished { '★' } else { ' ' }
    }

    if laid.bricks.last() is some(last) and column == middle_of(bed, last.start, last.end) {
      return if is_finished { '★' } else { '•' }
    }

    if laid.bricks.find_where(brick => covers(bed, brick, column)) is some(at) {
      return initial_of(laid.layers[at])
    }

    if held is some((brick, holder)) and covers(bed, brick, column) {
      return initial_of(holder).lower_ascii()
    }

    if is_an_end(bed, laid.bricks, column) { return ' ' }
    if is_finished { '∴' } else if is_an_end(bed, bed.below, column) { '╎' } else { ' ' }
  })
}

fn expect_wall(shot: Snapshot, courses: [Record], held: (Brick, Player)?) {
  top = courses.size - 1
  for level, laid in courses {
    row = row_of(level)
    expect shot.line(row) == expected_course(laid, if level == top { held } else { none })
    upper_half = shot.line(row - 1).char_list()
    for at, brick in laid.bricks {
      expect upper_half[column_of(laid.bed, brick.start) + 1] == initial_of(laid.layers[at])
    }

    for column, mark in shot.line(row).char_list() {
      if mark == '∴' { expect upper_half[column] == '.' }
    }

    if laid.winner is some(winner) { expect shot.color_at(row, 74) == initial_of(winner) }
  }

  expect shot.line(row_of(top) - 2) == "├{"─".repeat(71)}┤"
  expect shot.line(row_of(top) - 3) == expected_hand(courses[top].bed, held)
  expect shot.words(0).ends_with("Red {stars(courses, :red)} Blue {stars(courses, :blue)}")
  expect shot.color_of(0, "Red") == 'R' and shot.color_of(0, "Blue") == 'B'
}

// The held brick hangs above the string, with its length on it.
fn expected_hand(bed: Bed, held: (Brick, Player)?) -> Text {
  sketch(73, column => {
    if held is some((brick, holder)) and covers(bed, brick, column) {
      is_middle = column == middle_of(bed, brick.start, brick.end)
      return if is_middle { "{brick.end - brick.start}".char_list()[0] } else { initial_of(holder) }
    }

    if column == 0 or column == 72 { '│' } else { ' ' }
  })
}

fn score_of(courses: [Record], player: Player) -> Int {
  courses.count(laid => laid.winner == player)
}

fn stars(courses: [Record], player: Player) -> Str {
  ["···", "★··", "★★·", "★★★"][score_of(courses, player)]
}

fn expect_result(shot: Snapshot, courses: [Record], winner: Player) {
  var laid = copy courses[courses.size - 1]
  name = laid.title_of(winner)
  expect shot.color_of(message_row, name) == initial_of(winner)
  expect shot.line(message_row)
    == if score_of(courses, winner) == 3 {
      "{name} won the wall, by 3 courses to {courses.size - 3}!"
    } else {
      "{name} laid the last brick, and won course {courses.size}."
    }

  loser = laid.title_of(winner.other())
  var advice = "{loser} never had a winning brick to lay."
  for at in 0..laid.bricks.size {
    if laid.layers[at] != winner and laid.is_slip(at) {
      advice = "{loser} let the win slip at brick {at + 1}."
    }
  }

  expect shot.line(message_row + 1) == "{advice} Press r to see why."
}

test "the wall shows each brick where it was laid, in the color of whoever laid it" {
  size = each(WallSize.all)
  var turn = each(Player.all), rng = random.new(each(0..3))
  var screen = Driver.start(Menu { rival: :friend, size, starter: turn }, rng.next())
  var courses = List<Record>(), below = copy screen.play().game.wall.footing.bricks
  while Player.all.all(player => score_of(courses, player) < 3) {
    top = courses.size
    courses.push(Record.new(top, Bed { width: size.width, below }))
    while rng.choice(courses[top].moves()) is some(brick) {
      shot = screen.look(screen.keys_to_hold(brick))
      expect_wall(shot, courses, (brick, turn))
      ways = courses[top].moves().size.with_noun("way", "ways")
      expect shot.line(message_row)
        == "Course {top + 1}: {courses[top].title_of(turn)}'s turn, with {ways} to lay a brick."
      expect shot.color_of(message_row, "Course") == initial_of(turn)
      expect shot.line(message_row + 1) == "This brick fits, from {brick.start} to {brick.end}."

      _ = screen.press("\r")
      courses[top].add(brick, turn)
      turn = turn.other()
    }

    finished = screen.look()
    expect_wall(finished, courses, none)
    expect_result(finished, courses, turn.other())
    below = courses[top].bricks
    _ = screen.press("\r")
  }
}

test "the footing and the ruler line up with the wall" {
  size = each(WallSize.all)
  var screen = Driver.start(Menu { size })
  shot = screen.look()
  footing = screen.play().game.wall.footing
  expect shot.line(footing_row) == sketch(73, column => {
    if column == 0 or column == 72 { return '│' }
    if footing.bricks.any(brick => covers(footing.bed, brick, column)) { return 'S' }
    if is_an_end(footing.bed, footing.bricks, column) { ' ' } else { '∴' }
  })

  expect shot.line(footing_row + 1) == plain_picture.ruler(footing.bed)
}

test "no brick is held while the computer thinks" {
  var screen = Driver.start(Menu { starter: :blue })
  bed = screen.play().game.wall.top().course.bed
  shot = screen.look()
  expect shot.line(row_of(0)) == expected_course(Record.new(0, bed), none)
  expect shot.line(row_of(0) - 3) == expected_hand(bed, none)
}

test "a refused brick casts no shadow, and the joint in its way is drawn up to it" {
  var screen = Driver.against_friend()
  shot = screen.look("3")
  expect shot.line(9).starts_with("│▒▒▒×▒▒▒▒╎ ") and shot.line(12).starts_with("│     ╎  ╎ ")
  expect shot.line(10).starts_with("├────────╎─") and shot.line(11).starts_with("│        ╎ ")
}

test "a finished course gets rubble, and the string rises" {
  var screen = Driver.against_friend()
  before = screen.press(right + right + "3\t\r\t\t\r").lines().map(line => "{line}")
  expect before[10].starts_with("├───")
  expect before[12].starts_with("│     ╎  ╎   █████ █████•█████ ░░░░░░░░   ╎  ╎        ╎     ╎")
  after = screen.finish_course()
  expect after.contains("Blue laid the last brick, and won course 1.")
    and after.contains("Blue ★··")
  expect after.lines()[12].starts_with("│∴∴ ███★████ █████ ███████████ ")
  expect screen.press("\r").lines()[8].starts_with("├───")
  expect screen.press("").contains("Course 2: Red's turn")
}

test "the keys at the bottom are those that work now" {
  var screen = Driver.against_friend()
  expect screen.look().words(21) == "←→ slide ↑↓ length Tab next fit Enter lay n new q quit"
  _ = screen.finish_course()
  expect screen.look().words(21) == "Enter raise the string r review n new q quit"
  _ = screen.finish_wall()
  expect screen.look().words(21) == "r review n new q quit"
}

// Moving and laying bricks.

test "a brick is refused above a joint, and the screen says why" {
  var screen = Driver.against_friend()
  expect screen.press("").contains("This brick fits, from 0 to 4.")
  expect screen.press(down).contains("would end above the joint at 3.")
  expect screen.press("\r").contains("Red's turn")
    and screen.play().game.wall.top().course.bricks.is_empty()
  expect screen.press(right + "\r").contains("Blue's turn")
  expect screen.press("2" + left.repeat(30)).contains("would overlap another.")
}

test "the held brick stays within the wall" {
  var screen = Driver.against_friend()
  expect screen.press("2" + right.repeat(30)).contains("from 22 to 24.")
  expect screen.press(up.repeat(5)).contains("the joint at 20.") and screen.play().held.end == 24
}

test "up and down change the held brick's length by one" {
  var screen = Driver.against_friend()
  var lengths = List<Int>()
  for key in [down, down, down, up, up, up] {
    _ = screen.press(key)
    lengths.push(screen.play().held.length())
  }

  expect lengths == [3, 2, 2, 3, 4, 4]
}

test "Tab visits every brick that fits, and Shift-Tab goes back" {
  var screen = Driver.against_friend()
  moves = screen.play().game.wall.top().course.moves()
  for brick in moves {
    expect screen.play().held == brick
    _ = screen.press("\t")
  }

  for brick in moves.reversed() {
    _ = screen.press(shift_tab)
    expect screen.play().held == brick
  }
}

test "at each turn, the held brick moves to the nearest that fits" {
  var screen = Driver.against_friend(u64(each(0..5)))
  while screen.play().game.wall.winner() is none {
    before = screen.play().held
    _ = screen.press("\r")
    course = screen.play().game.wall.top().course
    held = screen.play().held
    for other in PlainGame.new(course.bed).moves(course.bricks) {
      expect (held.start - before.start).abs() + (held.end - before.end).abs()
        <= (other.start - before.start).abs() + (other.end - before.end).abs()
    }
  }
}

test "a match can be played to its end" (seed: u8) {
  var screen = Driver.against_friend(seed)
  expect screen.finish_wall().contains("won the wall, by 3 courses to")
}

// The computer's turn.

test "the computer answers after a moment, and nobody can lay its brick for it" {
  var screen = Driver.new()
  expect screen.press("\r").contains("Your turn")
  expect screen.press("\r\r\t\r").contains("Apprentice is sizing up the gaps")
  expect screen.play().game.wall.top().course.bricks.size == 1
  expect screen.wait(1s).contains("Your turn")
  expect screen.play().game.wall.top().course.bricks.size == 2
}

test "the computer waits 0.7 seconds before each brick" {
  var screen = Driver.start(Menu { size: :castle, starter: :blue })
  for laid in [0, 2] {
    _ = screen.wait(699ms)
    expect screen.bricks_laid() == laid
    _ = screen.wait(1ms)
    expect screen.bricks_laid() == laid + 1
    _ = screen.press("\r")
  }
}
