// Judges each brick of a course, once it's over.
import ./analysis { Analysis, can_win, is_winning_move }
import ./course { Bed, Brick, Course, can_lay, is_full }
import ./lead { is_slip, lead_lasts }
import ./wall { Player, Round, has_won }

pub type Verdict =
  | kept_the_win
  | had_no_win
  | slip(Brick)  // holds a brick that would have kept the win

// A slip is a brick whose player could force a win, and after which the other player could.
pub spec fn is_fair(verdict: Verdict, bed: Bed, before: [Brick], laid: Brick) -> Bool {
  match verdict {
    :kept_the_win => can_win(bed, before) and not can_win(bed, before + [laid])
    :had_no_win => not can_win(bed, before)
    :slip(better) => can_win(bed, before)
      and can_win(bed, before + [laid])
      and can_lay(bed, before, better)
      and not can_win(bed, before + [better])
  }
}

fn judge(analysis: Analysis, before: Course, laid: Brick) -> Verdict {
  proved require before.bed == analysis.bed, can_lay(before.bed, before.bricks, laid)
  claim is_fair(result, before.bed, before.bricks, laid)
  claim if result is :slip(better) {
    every other: Brick {
      if is_winning_move(before, other) { better.distance(laid) <= other.distance(laid) }
    }
  }

  // The nearest winning brick shows best how little had to change.
  better =
    analysis.winning_moves(before).min_by(brick => brick.distance(laid)) else return :had_no_win
  if analysis.is_winnable((copy before).after(laid)) { :slip(better) } else { :kept_the_win }
}

// There's a verdict for each brick, in the order that they were laid.
pub type Review {
  pub readonly round: Round,
  pub readonly analysis: Analysis,
  pub readonly verdicts: List<Verdict>,
}
  claim @analysis.bed == @round.course.bed and @verdicts.size == @round.course.bricks.size
  claim every at, verdict in @verdicts {
    is_fair(verdict, @round.course.bed, @round.course.bricks[..at], @round.course.bricks[at])
  }

pub fn Review.new(round: Round) -> Review {
  claim never panics
  claim terminates
  claim result.round == round

  course = round.course
  analysis = Analysis.new(course.bed)
  var verdicts = List<Verdict>()
  for at, laid in course.bricks { verdicts.push(judge(analysis, course.rewound(at), laid)) }

  Review { round, analysis, verdicts }
}

// Returns the indexes of the bricks that gave the course away.
pub fn Review.slips(self) -> List<Int> {
  claim every at: Int { result.has(at) == is_slip(@round.course, at) }
  claim result.is_sorted()

  List.filled_by(@verdicts.size, at => at).filter(at => @verdicts[at] is :slip(_))
}

pub fn Review.slips_by(self, player: Player) -> List<Int> {
  claim every at: Int {
    result.has(at) == (is_slip(@round.course, at) and @round.layer_of(at) == player)
  }

  @slips().filter(at => @round.layer_of(at) == player)
}

// What came of a slip.
pub type Sequel =
  | handed_back(Player, Size)  // holds who made the next slip, and its index
  | decided_the_course

pub fn Review.sequel(self, slip: Int) -> Sequel {
  proved require is_slip(@round.course, slip), is_full(@round.course)
  spec course = @round.course
  spec who_slipped = @round.layer_of(slip)
  claim never panics
  claim terminates
  claim match result {
    :handed_back(player, next) => slip < next
      and is_slip(course, next)
      and player == @round.layer_of(next)
      and every at in slip + 1..next { not is_slip(course, at) }
    :decided_the_course => every at in slip + 1..course.bricks.size { not is_slip(course, at) }
  }

  // Nobody is blamed for a course that they won, or had another chance to win.
  claim if result is :decided_the_course {
    has_won(@round, who_slipped.other()) and every at in slip + 1..course.bricks.size {
      if @round.layer_of(at) == who_slipped { not can_win(course.bed, course.bricks[..at]) }
    }
  }

  // A win that's handed back comes from the other player, and really can be forced.
  claim if result is :handed_back(player, next) {
    player != who_slipped
      and @round.layer_of(next + 1) == who_slipped
      and can_win(course.bed, course.bricks[..next + 1])
  }

  found = @slips().first_where(at => at > slip)
  proof lead_lasts(@round, who_slipped.other(), slip + 1, found else course.bricks.size)
  next = found else return :decided_the_course
  :handed_back(@round.layer_of(next), next)
}
