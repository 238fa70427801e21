// How the computer chooses a brick.
import random
import ./analysis { Analysis, can_win, is_winning_move }
import ./course { Brick, Course, can_lay }

pub table Strength | title: Str {
  apprentice       | "Apprentice"
  journeyman       | "Journeyman"
  master           | "Master"
}

// A weaker bricklayer guesses until there are few enough ways left to lay a brick.
table is_thinking(strength: Strength, ways: Int) -> Bool {
  :apprentice | 0..=3 => true
  :journeyman | 0..=9 => true
  :master     | _     => true
  _           | _     => false
}

// Returns the share of the moves from here that win. A whole percentage couldn't tell 1 in 15 from
// 1 in 16.
fn winning_share(analysis: Analysis, course: Course) -> F64 {
  proved require course.bed == analysis.bed

  ways = course.moves().size
  if ways == 0 { 0.0 } else { F64(analysis.winning_moves(course).size) / F64(ways) }
}

// The brick fits, and keeps any win.
pub spec fn is_sound(course: Course, brick: Brick) -> Bool {
  can_lay(course.bed, course.bricks, brick)
    and (is_winning_move(course, brick) or not can_win(course.bed, course.bricks))
}

pub spec fn has_more_to_try(course: Course, tried: [Brick]) -> Bool {
  any brick: Brick { is_sound(course, brick) and not tried.has(brick) }
}

// Returns the best bricks that aren't in `tried`, and never one that gives up a win. If the course
// can't be won, the best hope is to leave the most room for a mistake.
fn best_moves(course: Course, tried: [Brick] = []) -> List<Brick> {
  claim every brick in result {
    can_lay(course.bed, course.bricks, brick) and not tried.has(brick)
  }

  claim result.is_empty() == not has_more_to_try(course, tried)
  claim if can_win(course.bed, course.bricks) {
    every brick: Brick {
      result.has(brick) == (is_winning_move(course, brick) and not tried.has(brick))
    }
  }

  analysis = Analysis.new(course.bed)
  winning = analysis.winning_moves(course)
  if not winning.is_empty() { return winning.filter(brick => not tried.has(brick)) }
  untried = course.moves().filter(brick => not tried.has(brick))
  hardest =
    untried.min_by(brick => winning_share(analysis, (copy course).after(brick))) else return []
  [hardest]
}

// These limits are written out from NOTES.md, so that they check the table above.
pub spec fn is_guessing(strength: Strength, course: Course) -> Bool {
  ways = course.moves().size
  (strength is :apprentice and ways > 3) or (strength is :journeyman and ways > 9)
}

// Returns the bricks that the computer picks among at random.
fn candidates(strength: Strength, course: Course) -> List<Brick> {
  claim every brick in result { can_lay(course.bed, course.bricks, brick) }
  claim if is_guessing(strength, course) { result == course.moves() }
  claim if not is_guessing(strength, course) and can_win(course.bed, course.bricks) {
    every brick: Brick { result.has(brick) == is_winning_move(course, brick) }
  }

  moves = course.moves()
  if is_thinking(strength, moves.size) { best_moves(course) } else { moves }
}

pub fn choose_brick(strength: Strength, course: Course, edit rng: random.Rng) -> Brick {
  require not course.is_finished()
  claim can_lay(course.bed, course.bricks, result)
  claim if not is_guessing(strength, course) and can_win(course.bed, course.bricks) {
    not can_win(course.bed, course.bricks + [result])
  }

  choices = candidates(strength, course)
  choices[rng.below(choices.size)]
}

// How one more reply changes those that are remembered in a position.
pub spec fn is_next_reply(course: Course, before: [Brick], reply: Brick, after: [Brick]) -> Bool {
  is_sound(course, reply)
    and if has_more_to_try(course, before) {
      not before.has(reply) and after == before + [reply]
    } else {
      after == [reply]
    }
}

// Chooses as the master does, but passes over the replies that it has `tried` in this position, and
// adds its choice to them. Once it has nothing more to try, it forgets them and goes round again.
pub fn choose_untried(course: Course, edit tried: List<Brick>, edit rng: random.Rng) -> Brick {
  require not course.is_finished()
  claim is_next_reply(course, old tried, result, tried)

  var choices = best_moves(course, tried)
  if choices.is_empty() {
    tried.clear()
    choices = best_moves(course)
  }

  chosen = choices[rng.below(choices.size)]
  tried.push(chosen)
  chosen
}
