// Types at the whole interface and reads its screen, through a Session, which needs no terminal.
import extra/term_ui as ui
import extra/tui { Color, Frame, Style }
import ./app { App }
import ./course { Brick, Place, Width, min_length }
import ./menu { Menu, Rival }
import ./play { Play }
import ./practice { Practice }
import ./samples { Spans }
import ./view
import ./wall { Player, max_courses }

pub const left = "\x1b[D"
pub const right = "\x1b[C"
pub const up = "\x1b[A"
pub const down = "\x1b[B"
pub const escape = "\x1b"
pub const shift_tab = "\x1b[Z"

// Returns every ASCII key but Ctrl-C, and the keys that have names.
pub fn every_key() -> List<Text> {
  var keys: List<Text> = [left, right, up, down, shift_tab, "é"]
  for code in 0..128 {
    if code != 3 { keys.push("{Char(u8(code))}") }
  }

  // These are Home, Insert, Delete, End, Page Up, Page Down and F5.
  keys + [1, 2, 3, 4, 5, 6, 15].map(code => "\x1b[{code}~")
}

// Returns enough presses of Enter to finish any match between friends on a wall this wide. Each one
// lays the held brick or raises the string, and those that are left over do nothing.
pub fn keys_to_finish_wall(width: Width) -> Text {
  "\r".repeat(max_courses * (width / min_length + 1))
}

pub data Driver { app: App, session: ui.Session }

// The window is the smallest that README.md allows.
pub fn Driver.new(seed: u64 = 1) -> Driver {
  Driver { app: App.new(seed), session: ui.Session.new((78, 22)) }
}

// Starts a match between two people, on a wall of 24. With seed 1, the footing has joints at 2, 3,
// 7, 8, 12, 14, 15, 18, 20 and 23.
pub fn Driver.against_friend(seed: u64 = 1) -> Driver {
  var screen = Driver.new(seed)
  _ = screen.press(left + down + right + "\r")
  screen
}

pub fn Driver.start(choices: Menu, seed: u64 = 1) -> Driver {
  var screen = Driver.new(seed)
  screen.app.menu = choices
  _ = screen.press("\r")
  screen
}

// Two friends have finished the first course, and the string is yet to rise.
pub fn Driver.after_first_course() -> Driver {
  var screen = Driver.against_friend()
  _ = screen.finish_course()
  screen
}

// Plays the computer as far as my first brick in course 2, to which it has yet to reply.
pub fn Driver.awaiting_reply(rival: Rival, seed: u64 = 1) -> Driver {
  var screen = Driver.start(Menu { rival }, seed)
  _ = screen.finish_course()
  _ = screen.press("\r")
  if screen.play().game.is_computers_turn() { _ = screen.wait(1s) }
  expect screen.press("\r").contains("Course 2: {rival.title()}'s turn")
  screen
}

// Plays a first course between friends on the Garden wall. The string is yet to rise.
pub fn Driver.garden_wall(spans: Spans) -> Driver {
  var screen = Driver.start(Menu { rival: :friend }, 248)
  expect screen.joints() == [1, 3, 5, 6, 10, 12, 14, 16]
  for (start, end) in spans { _ = screen.lay(start, end) }

  screen
}

// The same, and then opens that course's review at this page.
pub fn Driver.garden_review(spans: Spans, page: Int = 1) -> Driver {
  var screen = Driver.garden_wall(spans)
  _ = screen.press("r" + left.repeat(spans.size) + right.repeat(page - 1))
  screen
}

// The same, and then starts a practice from there.
pub fn Driver.garden_practice(spans: Spans, page: Int = 1) -> Driver {
  var screen = Driver.garden_review(spans, page)
  _ = screen.press("p")
  screen
}

// As in main, Alt and a letter are read as Esc and then that letter.
fn Driver.frame_after(edit self, keys: Str) -> Frame {
  @session.send_keys(keys, uses_alt: false)
  @session.render((edit provider) => with ui.View = edit provider { view.show(edit @app) })
}

// Types the keys, and returns what's then on the screen.
pub fn Driver.press(edit self, keys: Str) -> Text { @frame_after(keys).text() }

// The same, with its colors.
pub fn Driver.look(edit self, keys: Str = "") -> Snapshot { Snapshot.new(@frame_after(keys)) }

// Lets some time pass, and returns what's then on the screen.
pub fn Driver.wait(edit self, time: Duration) -> Text {
  @session.advance(time)
  @press("")
}

pub fn Driver.play(self) -> Play { @app.play() else panic("no match has started") }

pub fn Driver.practice(self) -> Practice { @app.practice() else panic("no practice has started") }

pub fn Driver.bricks_laid(self) -> Int { @play().game.wall.top().course.bricks.size }

pub fn Driver.practice_bricks(self) -> List<Brick> { @practice().round.course.bricks }

// Returns the places where a brick may not end in the match's top course.
pub fn Driver.joints(self) -> List<Int> {
  bed = @play().game.wall.top().course.bed
  List.filled_by(bed.width, place => place).filter(place => bed.has_joint(place))
}

// Returns the keys that turn the held brick into this one.
pub fn Driver.keys_to_hold(self, brick: Brick) -> Text {
  distance = brick.start - (@app.practice()?.held else @play().held).start
  "2" + (if distance < 0 { left } else { right }).repeat(distance.abs()) + "{brick.length()}"
}

pub fn Driver.hold(edit self, start: Place, end: Place) -> Text {
  @press(@keys_to_hold(Brick { start, end }))
}

pub fn Driver.lay(edit self, start: Place, end: Place) -> Text {
  _ = @hold(start, end)
  @press("\r")
}

// Lays a brick in a practice, and returns the Master's reply to it.
pub fn Driver.reply_to(edit self, start: Place, end: Place) -> Brick {
  laid = @practice_bricks().size
  _ = @lay(start, end)
  _ = @wait(1s)
  expect @practice_bricks().size == laid + 2 and @practice_bricks()[laid] == Brick { start, end }
  @practice_bricks()[laid + 1]
}

// Plays to the end of the match's top course, by typing these keys on each person's turn and
// waiting on the computer's. Returns what's then on the screen.
pub fn Driver.finish_course(edit self, keys: Str = "\r") -> Text {
  while @play().game.wall.top().winner() is none {
    _ = if @play().game.is_persons_turn() { @press(keys) } else { @wait(1s) }
  }

  @press("")
}

// Plays a match between friends to its end, and returns what's then on the screen.
pub fn Driver.finish_wall(edit self) -> Text {
  @press(keys_to_finish_wall(@play().game.wall.footing.bed.width))
}

data Cell { mark: Char, style: Style }

// What was on the screen at one moment, with its colors.
pub type Snapshot { rows: List<List<Cell>> }

pub fn Snapshot.new(frame: Frame) -> Snapshot {
  rows = frame.runs().map(runs => {
    runs.flat_map(run => run.text.char_list().map(mark => Cell { mark, style: run.style }))
  })

  Snapshot { rows }
}

table initial_of_color(color: Color) -> Char {
  :numbered(167) => 'R'  // red
  :numbered(68)  => 'B'  // blue
  :numbered(71)  => 'G'  // green
  :numbered(242) => 'S'  // stone
  else           => '?'
}

pub table initial_of(player: Player) -> Char {
  :red  => 'R'
  :blue => 'B'
}

// Returns a row's text, in which each part of a brick is the initial of its color. A shadow's is in
// lower case.
pub fn Snapshot.line(self, row: Int) -> Text {
  sketch(@rows[row].size, column => {
    cell = @rows[row][column]
    match cell.mark {
      '█' | '▄' => initial_of_color(cell.style.color)
      '░' => initial_of_color(cell.style.color).lower_ascii()
      else => cell.mark
    }
  })
}

// Returns a row's text, with single spaces between its words.
pub fn Snapshot.words(self, row: Int) -> Text { @line(row).words().list().join(" ") }

pub fn Snapshot.color_at(self, row: Int, column: Int) -> Char {
  initial_of_color(@rows[row][column].style.color)
}

// Returns the initial of the color in which these words start.
pub fn Snapshot.color_of(self, row: Int, words: Str) -> Char {
  (before, some(_)) = @line(row).cut_text(words) else panic("row {row} doesn't say {words}")
  @color_at(row, before.char_count())
}

// Returns a line that has the given mark in each column.
pub fn sketch(columns: Int, mark_at: fn(Int) -> Char) -> Text {
  var line = ""
  for column in 0..columns { line.push_char(mark_at(column)) }

  line.trim_end()
}
