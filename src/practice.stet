// A course from the review, taken up at one of its bricks and played out against the Master. It
// has its own copy of the course, and its own random numbers, so the match never sees it.
part proofs/practice

import random
import ./analysis { Analysis, Cut, can_win, is_winning_move }
import ./course { Brick, Position, can_lay, is_full }
import ./hand { Move, is_ready, is_skipped }
import ./lead { is_slip, lead_lasts, never_slipped, was_ahead }
import ./opponent { choose_untried, is_next_reply }
import ./review_page { ReviewPage }
import ./wall { Player, Round, has_won }

// How many bricks would win, out of those that fit.
pub data Hint { winning: Size, ways: Size }

// `origin` is the page that it began from. `held` may not fit where it is. `tried` has the replies
// that the Master has laid in each position, since it last ran out of them there.
pub type Practice {
  pub readonly origin: ReviewPage,
  pub readonly round: Round,
  pub readonly held: Brick,
  pub readonly shows_values: Bool = false,
  pub readonly hint: Hint? = none,
  tried: Map<Position, List<Brick>> = Map(),
  rng: random.Rng,
}
  // The page to go back to never changes.
  claim every method { @origin == old @origin }
  // It keeps the real course's joints, colors and earlier bricks, however much is taken back.
  claim @round.course.bed == @origin.review.round.course.bed
  claim @round.starter == @origin.review.round.starter
  claim @origin.at <= @round.course.bricks.size
    and @round.course.bricks[..@origin.at] == @origin.review.round.course.bricks[..@origin.at]
  // The Master never slips.
  claim never_slipped(
    @round,
    @round.layer_of(@origin.at).other(),
    @origin.at,
    @round.course.bricks.size,
  )
  // Nothing but laying a reply changes what the Master remembers.
  claim every method except [let_master_lay] { identical(@tried, old @tried) }

pub spec fn tried_in(practice: Practice, position: Position) -> [Brick] {
  practice.tried.get(position) else []
}

pub spec fn has_tried_nothing(practice: Practice) -> Bool { practice.tried.is_empty() }

// The course is as it was before its page's brick, which is held, and no help is showing.
pub spec fn is_fresh(practice: Practice) -> Bool {
  practice.round.course.bricks.size == practice.origin.at
    and practice.held == practice.origin.review.round.course.bricks[practice.origin.at]
    and not practice.shows_values
    and practice.hint is none
}

pub fn Practice.new(origin: ReviewPage, seed: u64) -> Practice {
  claim result.origin == origin and is_fresh(result) and has_tried_nothing(result)

  real = origin.review.round
  Practice {
    origin,
    round: real.rewound(origin.at),
    held: real.course.bricks[origin.at],
    rng: random.new(seed),
  }
}

// Starts afresh, except that the Master remembers what it has tried.
pub fn Practice.restart(edit self) {
  claim never panics
  claim terminates
  claim is_fresh(self)

  self = Practice { ..Practice.new(@origin, @rng.next()), tried: @tried }
}

// Returns the side that the person plays.
pub fn Practice.person(self) -> Player { @round.layer_of(@origin.at) }

pub fn Practice.is_persons_turn(self) -> Bool {
  not @round.course.is_finished() and @round.turn() == @person()
}

pub fn Practice.is_masters_turn(self) -> Bool {
  not @round.course.is_finished() and @round.turn() != @person()
}

pub fn Practice.move(edit self, move: Move) { @held = hand.moved(@round.course, @held, move) }

pub fn Practice.lay(edit self) {
  require @is_persons_turn()
  spec course = (old self).round.course
  claim never panics
  claim terminates
  claim if can_lay(course.bed, course.bricks, old @held) {
    @round.course.bricks == course.bricks + [old @held] and is_ready(@round.course, @held)
  } else {
    @round == old @round and @held == old @held
  }

  // The screen is already saying why a refused brick doesn't fit.
  @round.course.lay(@held) catch _ { return }
  @held = hand.nearest_fit(@round.course, @held)
}

pub fn Practice.let_master_lay(edit self) {
  require @is_masters_turn()
  spec course = (old self).round.course
  spec tried_before = tried_in(old self, course.position())
  claim never panics
  claim terminates
  claim is_ready(@round.course, @held)
  claim @round.course.bricks.size == (old @round).course.bricks.size + 1
  claim @round.course.bricks[..@round.course.bricks.size - 1] == (old @round).course.bricks
  claim is_next_reply(
    course,
    tried_before,
    @round.course.bricks[course.bricks.size],
    tried_in(self, course.position()),
  )
  claim every other: Position {
    other == course.position() or tried_in(self, other) == tried_in(old self, other)
  }

  // A person who's winning meets every reply that fits before any comes twice.
  claim if not can_win(course.bed, course.bricks)
      and tried_before.has(@round.course.bricks[course.bricks.size]) {
    every other: Brick {
      if can_lay(course.bed, course.bricks, other) { tried_before.has(other) }
    }
  }

  edit tried_here = @tried.get_or_insert(@round.course.position(), [])
  brick = choose_untried(@round.course, edit tried_here, edit @rng)
  @round.course.lay(brick) catch _ { panic("the Master chose a brick that doesn't fit") }
  @held = hand.nearest_fit(@round.course, @held)
}

// Takes back the person's latest brick and any reply to it, and holds that brick again.
pub fn Practice.take_back(edit self) {
  spec before = (old self).round.course.bricks
  claim never panics
  claim terminates
  claim @is_persons_turn()
  claim if before.size == @origin.at {
    identical(self, old self)
  } else {
    before.size - 2 <= @round.course.bricks.size < before.size
      and @round.course.bricks + [@held] == before[..@round.course.bricks.size + 1]
  }

  laid = @round.course.bricks.size
  if laid == @origin.at { return }
  latest = if @round.turn() == @person() { laid - 2 } else { laid - 1 }
  @held = @round.course.bricks[latest]
  @round.course.rewind(latest)
}

// Holds the next winning brick in Tab's order, if there is one.
pub fn Practice.give_hint(edit self) {
  require @is_persons_turn()
  spec course = (old self).round.course
  claim never panics
  claim terminates
  claim @round == old @round
  claim @hint is some(told) and (told.winning > 0) == can_win(course.bed, course.bricks)
  claim if can_win(course.bed, course.bricks) {
    is_winning_move(course, @held)
  } else {
    @held == old @held
  }

  claim every other: Brick {
    if is_winning_move(course, other) { not is_skipped(other, old @held, @held) }
  }

  winning = @values().winning_moves(@round.course)
  if hand.next_among(winning, @held) is some(brick) { @held = brick }
  @hint = Hint { winning: winning.size, ways: @round.course.moves().size }
}

pub fn Practice.clear_hint(edit self) { @hint = none }

pub fn Practice.toggle_values(edit self) { @shows_values = not @shows_values }

pub fn Practice.values(self) -> read Analysis { @origin.review.analysis }

// Returns how the held brick would cut its gap and the balance that it would leave, if it fits.
pub fn Practice.preview(self) -> (Cut, u8)? {
  claim (result is not none) == can_lay(@round.course.bed, @round.course.bricks, @held)
  claim if result is some((_, balance)) { (balance == 0) == is_winning_move(@round.course, @held) }

  course = @round.course
  if course.refusal(@held) is not none { return none }
  (@values().explain(course, @held), @values().balance((copy course).after(@held)))
}

// Returns whether the player to move could force a win once this many bricks had been laid.
fn Practice.was_winnable(self, laid: Size) -> Bool {
  require laid <= @round.course.bricks.size

  @values().is_winnable(@round.course.rewound(laid))
}

pub fn Practice.began_lost(self) -> Bool {
  claim result == not can_win(@round.course.bed, @round.course.bricks[..@origin.at])

  not @was_winnable(@origin.at)
}

// Returns the index of the person's slip. The Master never hands a win back, so there's only
// one.
pub fn Practice.slip(self) -> Size? {
  claim if result is some(at) {
    at >= @origin.at and is_slip(@round.course, at) and @round.layer_of(at) == @person()
  }

  claim every at in @origin.at..@round.course.bricks.size {
    if is_slip(@round.course, at) { result is some(found) and found == at }
  }

  for at in @origin.at..@round.course.bricks.size {
    if @was_winnable(at) and @was_winnable(at + 1) {
      proof a_slip_is_the_last(self, at)
      return at
    }
  }

  none
}
