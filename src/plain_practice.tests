// A slow version of a practice, written from the rules in README.md and NOTES.md for tests to
// compare with. It shares nothing with practice.stet.
import ./course { Brick }
import ./driver { Snapshot, initial_of, shift_tab }
import ./plain_game { PlainGame }
import ./plain_picture { column_of }
import ./wall { Round }

// `real` has the course as it was played, and the practice began after `first` of its bricks.
// `mine` has the index of each brick that I've laid and not taken back. `tried` has each reply
// that the Master remembers, after the bricks that it answered.
pub data PlainPractice {
  plain: PlainGame,
  real: Round,
  first: Int,
  bricks: List<Brick>,
  held: Brick,
  mine: List<Int> = [],
  shows_values: Bool = false,
  message: Text = "",
  tried: List<(Set<Brick>, Brick)> = [],
}

pub fn PlainPractice.new(real: Round, first: Int) -> PlainPractice {
  laid = real.course.bricks
  PlainPractice {
    plain: PlainGame.new(real.course.bed),
    real,
    first,
    bricks: laid[..first],
    held: laid[first],
  }
}

pub fn PlainPractice.is_over(self) -> Bool { @plain.moves(@bricks).is_empty() }

pub fn PlainPractice.laid_the_latest(self) -> Bool { @mine.last() == @bricks.size - 1 }

fn PlainPractice.is_my_turn(self) -> Bool { not @is_over() and not @laid_the_latest() }

fn PlainPractice.lay(edit self, brick: Brick) {
  @bricks.push(brick)
  from = @held
  @held = @plain.moves(@bricks)
      .min_by(to => (to.start - from.start).abs() + (to.end - from.end).abs())
    else from
}

// Goes along the wall from the held brick, until it comes to one of these.
fn PlainPractice.hold_next(edit self, bricks: [Brick], step: Int) {
  var at = 3 * @held.start + (@held.end - @held.start - 2)
  while not bricks.is_empty() {
    at = (at + step).floor_mod(3 * @real.course.bed.width)
    if bricks.first_where(brick => brick.start == at / 3 and brick.end == at / 3 + at % 3 + 2)
        is some(found) {
      @held = found
      return
    }
  }
}

pub fn PlainPractice.press(edit self, key: Str) {
  @message = ""
  moves = @plain.moves(@bricks)
  (start, end) = (@held.start, @held.end)
  match key {
    "v" => @shows_values = not @shows_values
    "u" => if @mine.pop() is some(at) {
      @held = @bricks[at]
      @bricks.truncate(at)
    }
    "\r" if @is_over() => self = PlainPractice { ..PlainPractice.new(@real, @first), tried: @tried }
    _ if not @is_my_turn() => {}
    "\r" if moves.has(@held) => {
      @mine.push(@bricks.size)
      @lay(@held)
    }
    "h" if start > 0 => @held = Brick { start: start - 1, end: end - 1 }
    "2" => @held = Brick { start, end: start + 2 }
    "\t" => @hold_next(moves, 1)
    _ if key == shift_tab => @hold_next(moves, -1)
    "w" => {
      winning = @plain.winning_moves(@bricks)
      @hold_next(winning, 1)
      @message = match (winning.size, moves.size) {
        (0, _) => "No brick wins here."
        (_, 1) => "No other brick fits."
        else => "{winning.size} of {moves.size} bricks would win."
      }
    }
    else => {}
  }
}

// The Master keeps any win, by any brick that it hasn't tried here. If it has no win, it lays the
// hardest that it hasn't tried.
pub fn PlainPractice.expect_reply(edit self, reply: Brick) {
  expect @plain.moves(@bricks).has(reply)
  here = Set.of(@bricks)
  is_ahead = @plain.mover_wins(@bricks)
  replies = if is_ahead { @plain.winning_moves(@bricks) } else { @plain.hardest_first(@bricks) }
  untried = replies.filter(brick => not @tried.has((here, brick)))
  expect if is_ahead { untried.has(reply) } else { reply == untried[0] }
  @tried.push((here, reply))
  if untried.size == 1 { @tried.retain(((position, _)) => position != here) }
  @lay(reply)
}

fn PlainPractice.warning(edit self) -> Text {
  var said = if @plain.mover_wins(@bricks[..@first]) {
    ""
  } else {
    "This position can't be won against the Master."
  }

  for at in copy @mine {
    if @plain.mover_wins(@bricks[..at]) and @plain.mover_wins(@bricks[..at + 1]) {
      said += "You let the win slip at brick {at + 1}."
    }
  }

  said
}

fn PlainPractice.expect_values(edit self, shot: Snapshot) {
  var numbers = List<Text>()
  for gap in @plain.gaps(@bricks).filter(gap => gap.end - gap.start >= 2) {
    numbers.push("{@plain.value(gap.start, gap.end)}")
  }

  expect shot.line(7).replace("─", "").replace("╰", " ").replace("╯", " ").words().list().join(" ")
    == numbers.join(" ")
  terms = numbers.filter(number => number != "0")
  lead_in = if terms.size < 2 { "balance" } else { "{terms.join(" ⊕ ")} =" }
  leader = if @plain.mover_wins(@bricks) == @laid_the_latest() { "Master" } else { "You" }
  outlook = if @is_over() { "won" } else { "can win" }
  expect shot.words(8) == "{lead_in} {@plain.balance(@bricks)} {leader} {outlook}"
}

// Returns the lines that follow the one about whether the held brick fits.
fn PlainPractice.help(edit self) -> List<Text> {
  var lines = List<Text>()
  held = @held
  if @shows_values and @is_my_turn() and @plain.moves(@bricks).has(held) {
    for gap in @plain.gaps(@bricks).filter(gap => gap.start <= held.start < gap.end) {
      pieces = "{@plain.value(gap.start, held.start)} ⊕ {@plain.value(held.end, gap.end)}"
      lines.push(
        "This brick would cut its gap to {pieces}, and leave a balance of {@plain.balance(@bricks + [held])}."
      )
    }
  }

  if not @message.is_empty() { lines.push(@message) }
  lines
}

pub fn PlainPractice.expect_screen(edit self, shot: Snapshot) {
  for at, brick in @bricks {
    layer = if at % 2 == 0 { @real.starter } else { @real.starter.other() }
    expect shot.color_at(5, column_of(@real.course.bed, brick.start) + 1) == initial_of(layer)
  }

  if @shows_values { @expect_values(shot) } else { expect shot.line(7) + shot.line(8) == "" }
  expect shot.line(10) == @warning()
  mover = if @laid_the_latest() { "Master's" } else { "Your" }
  ways = @plain.moves(@bricks).size.with_noun("way", "ways")
  expect shot.line(12)
    == if @is_over() {
      "{if @laid_the_latest() { "You" } else { "Master" }} laid the last brick."
    } else {
      "Brick {@bricks.size + 1}: {mover} turn, with {ways} to lay a brick."
    }

  expect shot.line(13).starts_with("This brick fits")
    == (@is_my_turn() and @plain.moves(@bricks).has(@held))
  expect [14, 15].map(row => shot.line(row)).filter(line => not line.is_empty()) == @help()
}
