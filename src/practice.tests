// These tests type random keys at a practice, and compare the screen with a plain version of it,
// which is written from the ticket's words.
import ./driver { Driver, Page, escape, initial_of, left, right, shift_tab }
import ./menu { Menu, Rival, WallSize }
import ./plain_game { PlainGame }
import ./plain_picture { column_of }
import ./samples { two_slips }

// `real` has the course as it was played, and the practice began after `first` of its bricks.
// `mine` has the position of each brick that I've laid and not taken back. `tried` has each reply
// that the Master remembers, after the bricks that it answered.
data PlainPractice {
  plain: PlainGame,
  real: Round,
  first: Int,
  bricks: List<Brick>,
  held: Brick,
  mine: List<Int> = [],
  shows_values: Bool = false,
  message: Text = "",
  tried: List<(Set<Brick>, Brick)> = [],
}

fn PlainPractice.new(real: Round, first: Int) -> PlainPractice {
  laid = real.course.bricks
  PlainPractice {
    plain: PlainGame.new(real.course.bed),
    real,
    first,
    bricks: laid[..first],
    held: laid[first],
  }
}

fn PlainPractice.is_over(self) -> Bool { @plain.moves(@bricks).is_empty() }

fn PlainPractice.laid_the_latest(self) -> Bool { @mine.last() == @bricks.size - 1 }

fn PlainPractice.is_my_turn(self) -> Bool { not @is_over() and not @laid_the_latest() }

fn PlainPractice.lay(edit self, brick: Brick) {
  @bricks.push(brick)
  from = @held
  @held = @plain.moves(@bricks)
      .min_by(to => (to.start - from.start).abs() + (to.end - from.end).abs())
    else from
}

// Goes along the wall from the held brick, until it comes to one of these.
fn PlainPractice.hold_next(edit self, bricks: [Brick], step: Int) {
  var at = 3 * @held.start + (@held.end - @held.start - 2)
  while not bricks.is_empty() {
    at = (at + step).floor_mod(3 * @real.course.bed.width)
    if bricks.first_where(brick => brick.start == at / 3 and brick.end == at / 3 + at % 3 + 2)
        is some(found) {
      @held = found
      return
    }
  }
}

fn PlainPractice.press(edit self, key: Str) {
  @message = ""
  moves = @plain.moves(@bricks)
  (start, end) = (@held.start, @held.end)
  match key {
    "v" => @shows_values = not @shows_values
    "u" => if @mine.pop() is some(at) {
      @held = @bricks[at]
      @bricks.truncate(at)
    }
    "\r" if @is_over() => self = PlainPractice { ..PlainPractice.new(@real, @first), tried: @tried }
    _ if not @is_my_turn() => {}
    "\r" if moves.has(@held) => {
      @mine.push(@bricks.size)
      @lay(@held)
    }
    "h" if start > 0 => @held = Brick { start: start - 1, end: end - 1 }
    "2" => @held = Brick { start, end: start + 2 }
    "\t" => @hold_next(moves, 1)
    _ if key == shift_tab => @hold_next(moves, -1)
    "w" => {
      winning = @plain.winning_moves(@bricks)
      @hold_next(winning, 1)
      @message = match (winning.size, moves.size) {
        (0, _) => "No brick wins here."
        (_, 1) => "No other brick fits."
        else => "{winning.size} of {moves.size} bricks would win."
      }
    }
    else => {}
  }
}

// The Master keeps any win, by any brick that it hasn't tried here. If it has no win, it lays the
// hardest that it hasn't tried.
fn PlainPractice.expect_reply(edit self, reply: Brick) {
  expect @plain.moves(@bricks).has(reply)
  here = Set.of(@bricks)
  is_ahead = @plain.mover_wins(@bricks)
  replies = if is_ahead { @plain.winning_moves(@bricks) } else { @plain.hardest_first(@bricks) }
  untried = replies.filter(brick => not @tried.has((here, brick)))
  expect if is_ahead { untried.has(reply) } else { reply == untried[0] }
  @tried.push((here, reply))
  if untried.size == 1 { @tried.retain(((position, _)) => position != here) }
  @lay(reply)
}

fn PlainPractice.warning(edit self) -> Text {
  var said = if @plain.mover_wins(@bricks[..@first]) {
    ""
  } else {
    "This position can't be won against the Master."
  }

  for at in copy @mine {
    if @plain.mover_wins(@bricks[..at]) and @plain.mover_wins(@bricks[..at + 1]) {
      said += "You let the win slip at brick {at + 1}."
    }
  }

  said
}

fn PlainPractice.expect_values(edit self, page: Page) {
  var numbers = List<Text>()
  for gap in @plain.gaps(@bricks).filter(gap => gap.end - gap.start >= 2) {
    numbers.push("{@plain.value(gap.start, gap.end)}")
  }

  expect page.line(7).replace("─", "").replace("╰", " ").replace("╯", " ").words().list().join(" ")
    == numbers.join(" ")
  terms = numbers.filter(number => number != "0")
  lead_in = if terms.size < 2 { "balance" } else { "{terms.join(" ⊕ ")} =" }
  leader = if @plain.mover_wins(@bricks) == @laid_the_latest() { "Master" } else { "You" }
  outlook = if @is_over() { "won" } else { "can win" }
  expect page.words(8) == "{lead_in} {@plain.balance(@bricks)} {leader} {outlook}"
}

// Returns the lines that follow the one about whether the held brick fits.
fn PlainPractice.help(edit self) -> List<Text> {
  var lines = List<Text>()
  held = @held
  if @shows_values and @is_my_turn() and @plain.moves(@bricks).has(held) {
    for gap in @plain.gaps(@bricks).filter(gap => gap.start <= held.start < gap.end) {
      pieces = "{@plain.value(gap.start, held.start)} ⊕ {@plain.value(held.end, gap.end)}"
      lines.push(
        "This brick would cut its gap to {pieces}, and leave a balance of {@plain.balance(@bricks + [held])}."
      )
    }
  }

  if not @message.is_empty() { lines.push(@message) }
  lines
}

fn PlainPractice.expect_page(edit self, page: Page) {
  for at, brick in @bricks {
    layer = if at % 2 == 0 { @real.starter } else { @real.starter.other() }
    expect page.color_at(5, column_of(@real.course.bed, brick.start) + 1) == initial_of(layer)
  }

  if @shows_values { @expect_values(page) } else { expect page.line(7) + page.line(8) == "" }
  expect page.line(10) == @warning()
  mover = if @laid_the_latest() { "Master's" } else { "Your" }
  ways = @plain.moves(@bricks).size.with_noun("way", "ways")
  expect page.line(12)
    == if @is_over() {
      "{if @laid_the_latest() { "You" } else { "Master" }} laid the last brick."
    } else {
      "Brick {@bricks.size + 1}: {mover} turn, with {ways} to lay a brick."
    }

  expect page.line(13).starts_with("This brick fits")
    == (@is_my_turn() and @plain.moves(@bricks).has(@held))
  expect [14, 15].map(row => page.line(row)).filter(line => not line.is_empty()) == @help()
}

// Plays until the first course is finished, and opens its review.
fn review_of_first_course(choices: Menu, seed: u64) -> Driver {
  var screen = Driver.start(choices, seed)
  _ = screen.finish_course("\t\r")
  _ = screen.press("r" + left.repeat(18))
  screen
}

fn practice_at_random(edit screen: Driver, first: Int, edit rng: random.Rng) {
  keys = ["\r", "\r", "\r", "w", "w", "u", "v", "\t", shift_tab, "h", "2", "n", "p"]
  var model = PlainPractice.new(screen.play().game.wall.top(), first)
  model.expect_page(screen.look("p"))
  for _ in 0..60 {
    if model.laid_the_latest() and not model.is_over() and rng.chance(0.6) {
      _ = screen.wait(1s)
      model.expect_reply(screen.practice().round.course.bricks[model.bricks.size])
      model.expect_page(screen.look())
    } else {
      key = keys[rng.below(keys.size)]
      model.press(key)
      model.expect_page(screen.look(key))
    }

    expect screen.practice().round.course.bricks == model.bricks
      and screen.practice().held == model.held
  }
}

test "whatever is typed, a practice follows the rules, its help is true, and the match goes on as it would have" {
  set_time_limit(120s)
  var rng = random.new(each(0..16))
  choices = Menu {
    rival: Rival.all[rng.below(4)],
    size: WallSize.all[rng.below(3)],
    starter: Player.all[rng.below(2)],
  }

  seed = rng.next()
  var screen = review_of_first_course(choices, seed)
  var undisturbed = review_of_first_course(choices, seed)
  first = rng.below(screen.bricks_laid())
  _ = screen.press(right.repeat(first))
  practice_at_random(edit screen, first, edit rng)

  // The computer's next choices show that the practice used none of the match's random numbers.
  expect screen.press(escape + "y") == undisturbed.press(right.repeat(first))
  for key in ["\t", escape, "\r", "\r", "\r", "\r"] {
    expect screen.press(key) == undisturbed.press(key) and screen.wait(1s) == undisturbed.wait(1s)
  }
}

test "however I lay, take back and start afresh, each reply is one that the Master has yet to try" {
  var rng = random.new(each(0..8))
  var screen = review_of_first_course(Menu { rival: :friend }, rng.next())
  first = rng.below(3)
  var model = PlainPractice.new(screen.play().game.wall.top(), first)
  _ = screen.press(right.repeat(first) + "p")
  runs: List<List<Text>> = [["u"], ["u"], ["\r"], ["w", "\r"], ["\t", "\r"]]
  for _ in 0..200 {
    for key in runs[rng.below(runs.size)] {
      model.press(key)
      _ = screen.press(key)
    }

    if model.laid_the_latest() and not model.is_over() and rng.chance(0.8) {
      _ = screen.wait(1s)
      model.expect_reply(screen.practice().round.course.bricks[model.bricks.size])
    }

    expect screen.practice().round.course.bricks == model.bricks
  }
}

test "the Master picks among its winning replies at random, afresh or in a new practice" {
  var screen = Driver.garden_practice(two_slips, page: 3)
  again = each("\r", "rp")
  var replies = Set<Int>()
  for _ in 0..12 {
    while screen.practice().is_persons_turn() {
      _ = screen.press("\r")
      _ = screen.wait(1s)
    }

    replies.add(screen.practice().round.course.bricks[3].start)
    _ = screen.press(again)
  }

  expect replies == Set.of([4, 7])
}
