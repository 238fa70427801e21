// Who's ahead in a course. Whoever is ahead stays ahead until they slip. The Master's record in a
// match or a practice, and what the review says came of a slip, all follow from that.
import ./analysis { Analysis, can_win }
import ./course { Course, is_full }
import ./wall { Player, Round, has_won }

// Whether this player could force a win once this many bricks had been laid, whoever's turn it was.
pub spec fn was_ahead(round: Round, player: Player, laid: Int) -> Bool {
  require 0 <= laid <= round.course.bricks.size

  can_win(round.course.bed, round.course.bricks[..laid]) == (round.layer_of(laid) == player)
}

// The course has a brick at this index, and it gave the course away.
pub spec fn is_slip(course: Course, at: Int) -> Bool {
  0 <= at < course.bricks.size
    and can_win(course.bed, course.bricks[..at])
    and can_win(course.bed, course.bricks[..at] + [course.bricks[at]])
}

// None of the bricks from index `from` up to `end` was a slip of this player's.
pub spec fn never_slipped(round: Round, player: Player, from: Int, end: Int) -> Bool {
  every at in from..end {
    not (is_slip(round.course, at) and round.layer_of(at) == player)
  }
}

// A player who's ahead stays ahead until they slip, and so wins if they never do.
pub proof fn lead_lasts(round: Round, player: Player, from: Int, end: Int) {
  require 0 <= from <= end <= round.course.bricks.size
  require was_ahead(round, player, from), never_slipped(round, player, from, end)
  decreases end - from
  claim every laid in from..end + 1 { was_ahead(round, player, laid) }
  claim if end == round.course.bricks.size and is_full(round.course) { has_won(round, player) }

  spec bricks = round.course.bricks
  if end > from {
    lead_lasts(round, player, from, end - 1)
    prove bricks[..end] == bricks[..end - 1] + [bricks[end - 1]]
  }
}

// Returns who can force a win from here, or who has won.
pub fn leader(values: Analysis, round: Round) -> Player {
  proved require round.course.bed == values.bed
  claim was_ahead(round, result, round.course.bricks.size)
  claim if is_full(round.course) { has_won(round, result) }

  if values.is_winnable(round.course) { round.turn() } else { round.turn().other() }
}
