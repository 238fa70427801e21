// A course from the review, taken up at one of its bricks and played out against the Master. It
// has its own copy of the course, and its own random numbers, so the match never sees it.
import random
import ./analysis { Analysis, Cut }
import ./course { Brick, can_lay, is_full }
import ./hand { Move, is_ready }
import ./opponent { choose_brick }
import ./replay { Replay }
import ./wall { Player, Round }

// How many bricks would win, out of those that fit.
pub data Hint { winning: Size, ways: Size }

// `origin` is the page that it began from. `held` may not fit where it is.
pub type Practice {
  pub readonly origin: Replay,
  pub readonly round: Round,
  pub readonly held: Brick,
  pub readonly shows_values: Bool = false,
  pub readonly hint: Hint? = none,
  rng: random.Rng,
}

pub fn Practice.new(origin: Replay, seed: u64) -> Practice {
  real = origin.review.round
  Practice {
    origin,
    round: Round { course: real.course.rewound(origin.at), starter: real.starter },
    held: real.course.bricks[origin.at],
    rng: random.new(seed),
  }
}

pub fn Practice.restart(edit self) { self = Practice.new(@origin, @rng.next()) }

// Returns the side that the person plays.
pub fn Practice.person(self) -> Player { @round.layer_of(@origin.at) }

pub fn Practice.is_persons_turn(self) -> Bool {
  not @round.course.is_finished() and @round.turn() == @person()
}

pub fn Practice.is_masters_turn(self) -> Bool {
  not @round.course.is_finished() and @round.turn() != @person()
}

pub fn Practice.move(edit self, move: Move) { @held = hand.moved(@round.course, @held, move) }

pub fn Practice.lay(edit self) {
  require @is_persons_turn()

  // The screen is already saying why a refused brick doesn't fit.
  @round.course.lay(@held) catch _ { return }
  @held = hand.nearest_fit(@round.course, @held)
}

pub fn Practice.let_master_lay(edit self) {
  require @is_masters_turn()

  brick = choose_brick(:master, @round.course, edit @rng)
  @round.course.lay(brick) catch _ { panic("the Master chose a brick that doesn't fit") }
  @held = hand.nearest_fit(@round.course, @held)
}

// Takes back the person's latest brick and any reply to it, and holds that brick again.
pub fn Practice.take_back(edit self) {
  laid = @round.course.bricks.size
  if laid == @origin.at { return }
  latest = if @round.turn() == @person() { laid - 2 } else { laid - 1 }
  @held = @round.course.bricks[latest]
  @round.course.rewind(latest)
}

// Holds the next winning brick in Tab's order, if there is one.
pub fn Practice.give_hint(edit self) {
  require @is_persons_turn()

  winning = @values().winning_moves(@round.course)
  if hand.next_among(winning, @held) is some(brick) { @held = brick }
  @hint = Hint { winning: winning.size, ways: @round.course.moves().size }
}

pub fn Practice.clear_hint(edit self) { @hint = none }

pub fn Practice.toggle_values(edit self) { @shows_values = not @shows_values }

pub fn Practice.values(self) -> read Analysis { @origin.review.analysis }

// Returns who can force a win from here, or who has won.
pub fn Practice.leader(self) -> Player {
  if @values().is_winnable(@round.course) { @round.turn() } else { @round.turn().other() }
}

// Returns how the held brick would cut its gap and the balance that it would leave, if it fits.
pub fn Practice.preview(self) -> (Cut, u8)? {
  row = @round.course
  if row.refusal(@held) is not none { return none }
  (@values().explain(row, @held), @values().balance((copy row).after(@held)))
}

// Returns whether the player to move could force a win once this many bricks had been laid.
fn Practice.was_winnable(self, laid: Size) -> Bool {
  require laid <= @round.course.bricks.size

  @values().is_winnable(@round.course.rewound(laid))
}

pub fn Practice.began_lost(self) -> Bool { not @was_winnable(@origin.at) }

// Returns the position of the person's slip. The Master never hands a win back, so there's only
// one.
pub fn Practice.slip(self) -> Size? {
  for at in @origin.at..@round.course.bricks.size {
    if @was_winnable(at) and @was_winnable(at + 1) { return at }
  }

  none
}
