// Judges each brick of a course, once it's over.
import ./analysis { Analysis, can_win, is_winning_move }
import ./course { Bed, Brick, Course, can_lay }
import ./wall { Player, Round }

pub type Verdict =
  | kept_the_win
  | had_no_win
  | slip(Brick)  // holds a brick that would have kept the win

// A slip is a brick whose player could force a win, and after which the other player could.
pub spec fn is_fair(verdict: Verdict, bed: Bed, before: [Brick], laid: Brick) -> Bool {
  match verdict {
    :kept_the_win => can_win(bed, before) and not can_win(bed, before + [laid])
    :had_no_win => not can_win(bed, before)
    :slip(better) => can_win(bed, before)
      and can_win(bed, before + [laid])
      and can_lay(bed, before, better)
      and not can_win(bed, before + [better])
  }
}

fn judge(analysis: Analysis, before: Course, laid: Brick) -> Verdict {
  proved require before.bed == analysis.bed, can_lay(before.bed, before.bricks, laid)
  claim is_fair(result, before.bed, before.bricks, laid)
  claim if result is :slip(better) {
    every other: Brick {
      if is_winning_move(before, other) { better.distance(laid) <= other.distance(laid) }
    }
  }

  // The nearest winning brick shows best how little had to change.
  better =
    analysis.winning_moves(before).min_by(brick => brick.distance(laid)) else return :had_no_win
  if analysis.is_winnable((copy before).after(laid)) { :slip(better) } else { :kept_the_win }
}

// There's a verdict for each brick, in the order that they were laid.
pub type Review {
  pub readonly round: Round,
  pub readonly analysis: Analysis,
  pub readonly verdicts: List<Verdict>,
}
  claim @analysis.bed == @round.course.bed and @verdicts.size == @round.course.bricks.size
  claim every at, verdict in @verdicts {
    is_fair(verdict, @round.course.bed, @round.course.bricks[..at], @round.course.bricks[at])
  }

pub fn Review.new(round: Round) -> Review {
  claim never panics
  claim terminates
  claim result.round == round

  row = round.course
  analysis = Analysis.new(row.bed)
  var verdicts = List<Verdict>()
  for at, laid in row.bricks { verdicts.push(judge(analysis, row.rewound(at), laid)) }

  Review { round, analysis, verdicts }
}

// The course has a brick at this position, and it gave the course away.
pub spec fn is_slip(row: Course, at: Int) -> Bool {
  0 <= at < row.bricks.size
    and can_win(row.bed, row.bricks[..at])
    and can_win(row.bed, row.bricks[..at] + [row.bricks[at]])
}

// Returns the positions of the bricks that gave the course away.
pub fn Review.slips(self) -> List<Int> {
  claim every at: Int { result.has(at) == is_slip(@round.course, at) }
  claim result.is_sorted()

  List.filled_by(@verdicts.size, at => at).filter(at => @verdicts[at] is :slip(_))
}

pub fn Review.slips_by(self, player: Player) -> List<Int> {
  claim every at: Int {
    result.has(at) == (is_slip(@round.course, at) and @round.layer_of(at) == player)
  }

  @slips().filter(at => @round.layer_of(at) == player)
}

// What came of a slip.
pub type Sequel =
  | handed_back(Player, Int)  // holds who made the next slip, and its position
  | decided_the_course

pub fn Review.sequel(self, slip: Int) -> Sequel {
  next = @slips().first_where(at => at > slip) else return :decided_the_course
  :handed_back(@round.layer_of(next), next)
}
