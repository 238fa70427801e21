// These tests type at the whole interface, to see when it asks before a match or a practice is
// lost, and what each answer does.
import random
import ./app { Screen }
import ./driver { Driver, down, escape, every_key, keys_to_finish_wall, left, right }
import ./menu { Menu, Rival }
import ./review_page { ReviewPage }
import ./samples { brick, two_slips }
import ./wall { Player }

const quit_question = "Quit and lose this match?"
const new_match_question = "Start a new match and lose this one?"

// The last three are Ctrl-L, Ctrl-Y and Ctrl-Z.
const other_keys = [
  "q",
  "\r",
  " ",
  escape,
  "n",
  "r",
  "?",
  "\t",
  "2",
  "Y",
  "é",
  left,
  right,
  "\x0c",
  "\x19",
  "\x1a",
]

// Returns which screen this is, and the review's page if that's open. Whole screens can't be
// compared, since they hold random number generators.
fn outline(screen: Screen) -> (Text, ReviewPage?) {
  match screen {
    :menu(_) => ("menu", none)
    :play(_) => ("play", none)
    :review(_, page) => ("review", page)
    :review_lesson(_, page) => ("review's lesson", page)
    :practice(_, begun) => ("practice", begun.origin)
    :practice_lesson(_, begun) => ("practice's lesson", begun.origin)
  }
}

fn expect_unchanged(now: App, before: App) {
  expect outline(now.screen) == outline(before.screen) and now.menu == before.menu
  expect now.play()?.game.wall == before.play()?.game.wall
    and now.play()?.held == before.play()?.held
  expect now.practice()?.round == before.practice()?.round
    and now.practice()?.held == before.practice()?.held
}

test "the Master waits at the question, and only y quits" {
  var screen = Driver.start(Menu { rival: :master })
  asked = screen.press("\rq")
  expect asked.contains(quit_question) and asked.contains("y yes  Any other key no")
  expect screen.wait(2s) == asked

  expect screen.press("\r").contains("Master is sizing up") and screen.bricks_laid() == 1
  my_turn = screen.wait(2s)
  expect my_turn.contains("Your turn") and screen.bricks_laid() == 2

  expect screen.press("q ") == my_turn and screen.bricks_laid() == 2
  expect screen.press("qq") == my_turn and not screen.session.has_quit()
  _ = screen.press("qy")
  expect screen.session.has_quit()
}

test "the computer's wait starts again after a question" {
  var screen = Driver.start(Menu {})
  _ = screen.press("\r")
  _ = screen.wait(699ms)
  _ = screen.press("q")
  _ = screen.press("n")
  expect screen.wait(699ms).contains("sizing up")
  expect screen.wait(1ms).contains("Your turn")
}

// Opens the question again and again, and closes it with each kind of key.
fn expect_other_keys_decline(edit screen: Driver, opener: Str, question: Str) {
  before = screen.press("")
  state = copy screen.app
  for key in other_keys {
    expect screen.press(opener).contains(question)
    expect screen.press(key) == before and not screen.session.has_quit()
    expect_unchanged(screen.app, state)
  }
}

test "q asks on every screen, and any key but y just goes back to it" {
  var screen = Driver.after_first_course()
  _ = screen.press(each("", "\r\t\t", "njl", "r" + left, "r?", "rpv", "rp?"))
  expect_other_keys_decline(edit screen, "q", quit_question)
}

test "pasted text doesn't answer the question" {
  var screen = Driver.against_friend()
  asked = screen.press("\rq")
  screen.session.send_event(:paste("y"))
  expect screen.press("") == asked and not screen.session.has_quit()
}

test "q quits at once at the first menu, before the first brick, and once the wall is won" {
  var screen = Driver.new()
  stages: List<(Text, Str)> = [
    ("", "Opponent"),
    (left + "\r", "Course 1: Red's turn"),
    (left + "\r" + keys_to_finish_wall(18), "won the wall"),
  ]

  (keys, words) = stages[each(0..3)]
  expect screen.press(keys).contains(words)
  _ = screen.press("q")
  expect screen.session.has_quit()
}

test "q asks when the string has just been raised" {
  var screen = Driver.after_first_course()
  expect screen.press("\r").contains("Course 2") and screen.bricks_laid() == 0
  expect screen.press("q").contains(quit_question) and not screen.session.has_quit()
}

test "the computer's first brick gets a match under way too" {
  var screen = Driver.start(Menu { starter: :blue })
  has_laid = each(false, true)
  if has_laid { _ = screen.wait(1s) }
  _ = screen.press("q")
  expect screen.session.has_quit() == not has_laid
}

test "in a small window, any key but y just closes the question" {
  var screen = Driver.against_friend()
  _ = screen.press("\r")
  screen.session.resize(each((60, 20), (77, 22), (78, 21)))
  expect_other_keys_decline(edit screen, "q", quit_question)
}

// Returns how many rows some words take, if each row has as many as it can.
fn rows_for(words: Str, columns: Int) -> Int {
  var rows = 0, room = 0
  for word in words.words() {
    if word.size > room { (rows, room) = (rows + 1, columns) }
    room -= word.size + 1
  }

  rows
}

test "a small window shows the whole question if it fits, and then the keys" {
  var screen = Driver.against_friend()
  (keys, question) = each(("\rq", quit_question), ("\rn\r", new_match_question))
  _ = screen.press(keys)
  for columns in 6..78 {
    for rows in 1..10 {
      screen.session.resize((columns, rows))
      shown = screen.press("").words().list().join(" ")
      needed = rows_for(question, columns)
      expect shown.starts_with(question.first_bytes(4))
      expect shown.starts_with(question) == (rows >= needed)
      expect shown.contains("y yes") == (rows > needed)
    }
  }
}

test "q asks even if it comes just as the window is enlarged" {
  var screen = Driver.against_friend()
  _ = screen.press("\r")
  screen.session.resize((60, 20))
  _ = screen.press("")
  screen.session.resize((78, 22))
  expect screen.press("q").contains(quit_question) and not screen.session.has_quit()
}

test "Enter and Space ask in the menu, and any key but y just goes back to it" {
  var screen = Driver.after_first_course()
  _ = screen.press("n" + down + right)
  expect_other_keys_decline(edit screen, each("\r", " "), new_match_question)
}

test "a match outlasts questions in the review and the menu, until y starts another" {
  var screen = Driver.after_first_course()
  at_the_wall = screen.press("")
  expect at_the_wall.contains("Red ★··")
  _ = screen.press("r" + left.repeat(9) + right)
  expect screen.press("q").contains(quit_question)
  expect screen.press(escape).contains("Before brick 2 ")
  expect screen.press(escape) == at_the_wall

  expect screen.press("n" + right + "\r").contains(new_match_question)
  expect screen.press("\r").contains("[Castle]")
  expect screen.press(escape) == at_the_wall

  expect screen.look("n\ry").words(0).ends_with("Red ··· Blue ···")
  expect screen.play().game.wall.footing.bed.width == 36 and screen.bricks_laid() == 0
  expect not screen.session.has_quit()
}

test "a match starts at once before the last one's first brick, and once its wall is won" {
  var screen = Driver.against_friend()
  if each(false, true) { expect screen.finish_wall().contains("won the wall") }

  expect screen.press("n" + right + each("\r", " ")).contains("Course 1: Red's turn")
  expect screen.play().game.wall.footing.bed.width == 36
}

fn bricks_in_wall(screen: Driver) -> Int {
  screen.play().game.wall.rounds.sum(round => round.course.bricks.size)
}

test "whatever is typed, only y at a question loses a match that's under way" (
  seed: u16,
  rival: Rival,
  starter: Player,
) {
  set_time_limit(120s)
  keys = ["q", "y", "n", "p", "r", "?", " ", "\t", escape]
  var screen = Driver.start(Menu { rival, starter }, seed), rng = random.new(seed)
  var shown = screen.press("")
  for _ in 0..80 {
    before = copy screen.app
    laid = bricks_in_wall(screen)
    is_under_way = laid > 0 and screen.play().game.wall.winner() is none
    was_asked = shown.contains("and lose this")
    key = if rng.chance(0.4) { "\r" } else { keys[rng.below(keys.size)] }
    shown = screen.press(key)

    is_lost = screen.session.has_quit() or bricks_in_wall(screen) < laid
    if is_under_way or before.practice() is not none {
      expect is_lost == (was_asked and key == "y")
    } else {
      expect not was_asked
    }

    if was_asked and key != "y" { expect_unchanged(screen.app, before) }
    if screen.session.has_quit() { return }

    shown = screen.wait(400ms)
    if shown.contains("and lose this") { expect_unchanged(screen.app, before) }
  }
}

test "q asks in a small window, and the message about size comes back after a no" {
  var screen = Driver.garden_wall(two_slips)
  at_the_wall = screen.press("")
  screen.session.resize((77, 22))
  message = screen.press("")
  expect message.contains("Enlarge")
  asked = screen.press("q")
  expect not screen.session.has_quit()
  expect asked.contains(quit_question) and not asked.contains("Enlarge")
  expect screen.press("x") == message
  screen.session.resize((78, 22))
  expect screen.press("") == at_the_wall

  screen.session.resize((20, 5))
  wrapped = screen.press("q")
  expect wrapped.words().list().join(" ").contains(quit_question)
    and not wrapped.contains(quit_question)
  _ = screen.press("y")
  expect screen.session.has_quit()
}

test "q asks even in a window that has no room for the question" {
  var screen = Driver.garden_wall(two_slips)
  screen.session.resize(each((1, 1), (0, 0)))
  _ = screen.press("qx")
  expect not screen.session.has_quit()
  _ = screen.press("qy")
  expect screen.session.has_quit()
}

test "q quits at once in a small window if no match has started" {
  var screen = Driver.new()
  screen.session.resize((77, 22))
  _ = screen.press("q")
  expect screen.session.has_quit()
}

test "a question stays when the window shrinks, and the Master waits until it's large again" {
  var screen = Driver.start(Menu { rival: :master })
  _ = screen.press("\rq")
  screen.session.resize((77, 22))
  expect screen.press("").contains(quit_question)
  _ = screen.press("x")
  expect screen.wait(2s).contains("Enlarge") and screen.bricks_laid() == 1
  screen.session.resize((78, 22))
  expect screen.press("").contains("Master is sizing up")
  expect screen.wait(700ms).contains("Your turn") and screen.bricks_laid() == 2
}

test "y starts a new match in a small window" {
  var screen = Driver.garden_wall(two_slips)
  expect screen.press("n\r").contains(new_match_question)
  screen.session.resize((60, 20))
  expect screen.press("").contains(new_match_question)
  expect screen.press("y").contains("Enlarge")
  screen.session.resize((78, 22))
  expect screen.press("").contains("Course 1: Red's turn") and bricks_in_wall(screen) == 0
}

test "a small window asks and answers just as a large one does, and takes no other key" (
  seed: u16,
  rival: Rival,
) {
  set_time_limit(120s)
  keys = ["q", "q", "y", "n", "p", "r", "?", " ", "\t", escape]
  sizes = [(78, 22), (78, 22), (78, 22), (200, 60), (77, 22), (78, 21), (20, 5), (1, 1), (0, 0)]
  var screen = Driver.start(Menu { rival }, seed), large = Driver.start(Menu { rival }, seed)
  var rng = random.new(seed)
  for _ in 0..80 {
    (columns, rows) = sizes[rng.below(sizes.size)]
    is_large = columns >= 78 and rows >= 22
    key = if rng.chance(0.4) { "\r" } else { keys[rng.below(keys.size)] }
    screen.session.resize((columns, rows))
    _ = screen.press(key)
    _ = screen.wait(1s)
    if is_large or key == "q" or large.app.question is not none { _ = large.press(key) }
    if is_large { _ = large.wait(1s) }

    expect screen.session.has_quit() == large.session.has_quit()
    expect screen.app.question == large.app.question
    expect_unchanged(screen.app, large.app)
    if screen.session.has_quit() { return }
  }
}

// Leaving a practice.

test "Esc asks before it leaves a practice, while the Master waits, and r doesn't ask" {
  var screen = Driver.garden_review(two_slips, page: 1)
  page_1 = screen.press("")
  wall = screen.play().game.wall
  _ = screen.press("p")
  waiting = screen.lay(7, 11)
  asked = screen.press(escape)
  expect asked.contains("Leave this practice?") and screen.wait(2s) == asked
  expect screen.press(escape) == waiting and screen.wait(699ms) == waiting
  _ = screen.wait(1ms)
  expect screen.practice_bricks() == [brick(7, 11), brick(0, 2)]

  expect screen.press(escape) == asked
  expect screen.press("y") == page_1 and screen.play().game.wall == wall
  _ = screen.press("p")
  expect screen.reply_to(7, 11) == brick(0, 2)
  expect screen.press("q").contains("Quit and lose this match?")
  expect screen.press("x").contains("Practice") and screen.press("r") == page_1
}

test "Alt-w and a slow arrow key leave the practice as it was, and the Master remembers" {
  var screen = Driver.garden_practice(two_slips, page: 1)
  expect screen.reply_to(7, 11) == brick(0, 2)
  before = screen.press("")
  expect screen.press(escape + "w") == before

  _ = screen.press(escape)
  _ = screen.wait(100ms)
  expect screen.press("[C") == before
  _ = screen.press("u")
  expect screen.reply_to(7, 11) == brick(2, 4)
}

test "once the wall is won, q asks in a practice and its lesson, but not in the review" {
  question = "Quit and lose this practice?"
  var screen = Driver.garden_review(two_slips, page: 1)
  _ = screen.press(escape)
  expect screen.finish_wall().contains("won the wall")
  _ = screen.press("r" + down.repeat(4) + left.repeat(4) + "p")
  expect screen.reply_to(7, 11) == brick(0, 2)
  practicing = screen.press("")
  expect screen.press("q").contains(question) and screen.press("x") == practicing
  lesson = screen.press("?")
  expect screen.press("q").contains(question) and screen.press("x") == lesson

  screen.session.resize((77, 22))
  expect screen.press("q").contains(question)
  screen.session.resize((78, 22))
  expect screen.press("x") == lesson and screen.press(escape) == practicing
  expect screen.press("r").contains("Review of course 1.") and not screen.session.has_quit()
  _ = screen.press("q")
  expect screen.session.has_quit()
}

// A practice of course 1, in which the Master has replied once.
fn practice_in_progress(is_wall_won: Bool) -> Driver {
  var screen = Driver.garden_review(two_slips)
  if is_wall_won {
    _ = screen.press("r" + keys_to_finish_wall(18) + "r" + down.repeat(4) + left.repeat(4))
  }

  _ = screen.press("pw\r")
  expect screen.wait(1s).contains("Brick 3: Your turn")
  expect screen.app.is_match_under_way() == not is_wall_won
  screen
}

fn has_left_practice(screen: Driver) -> Bool {
  screen.session.has_quit() or screen.app.practice() is none
}

test "no key but r, or y at a question, takes me out of a practice, and declining changes nothing" {
  set_time_limit(120s)
  var start = practice_in_progress(is_wall_won: each(false, true))

  // It's my turn or the Master's, or the lesson is open, and then a question may be too.
  (keys, opener) = each(("", ""), ("\r", ""), ("?", ""), ("", "q"), ("?", "q"), ("\r", escape))
  columns = each(78, 77)
  before = start.press(keys)
  _ = start.press(opener)
  start.session.resize((columns, 22))
  takes_r = keys != "?" and columns == 78
  for key in every_key() {
    var screen = copy start
    _ = screen.press(key)
    expect has_left_practice(screen)
      == if opener == "" { key == "r" and takes_r } else { key == "y" }
    if opener != "" and key != "y" {
      screen.session.resize((78, 22))
      expect screen.press("") == before
      expect_unchanged(screen.app, start.app)
    }
  }
}

test "on the practice's screen, Alt-y leaves, and Alt with any other key changes nothing" {
  var start = practice_in_progress(is_wall_won: each(false, true))
  before = start.press("")

  // After Esc, these two begin the code of a key such as an arrow.
  for key in every_key().filter(key => key != "[" and key != "O") {
    var screen = copy start
    shown = screen.press(escape + key)
    expect has_left_practice(screen) == (key == "y")
    if key != "y" {
      expect shown == before
      expect_unchanged(screen.app, start.app)
    }
  }
}
