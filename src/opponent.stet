// How the computer chooses a brick.
import random
import ./analysis { Analysis, can_win, is_winning_move }
import ./course { Brick, Course, can_lay }

pub table Strength | title: Str {
  apprentice       | "Apprentice"
  journeyman       | "Journeyman"
  master           | "Master"
}

// A weaker bricklayer guesses until there are few enough ways left to lay a brick.
table is_thinking(strength: Strength, ways: Int) -> Bool {
  :apprentice | 0..=3 => true
  :journeyman | 0..=9 => true
  :master     | _     => true
  _           | _     => false
}

// Returns the share of the moves from here that win. A whole percentage couldn't tell 1 in 15 from
// 1 in 16.
fn winning_share(analysis: Analysis, row: Course) -> F64 {
  proved require row.bed == analysis.bed

  ways = row.moves().size
  if ways == 0 { 0.0 } else { F64(analysis.winning_moves(row).size) / F64(ways) }
}

// The brick fits, and keeps any win.
pub spec fn is_sound(row: Course, brick: Brick) -> Bool {
  can_lay(row.bed, row.bricks, brick)
    and (is_winning_move(row, brick) or not can_win(row.bed, row.bricks))
}

pub spec fn has_more_to_try(row: Course, tried: [Brick]) -> Bool {
  any brick: Brick { is_sound(row, brick) and not tried.has(brick) }
}

// Returns the best bricks that aren't in `tried`, and never one that gives up a win. If the course
// can't be won, the best hope is to leave the most room for a mistake.
fn best_moves(row: Course, tried: [Brick] = []) -> List<Brick> {
  claim every brick in result { can_lay(row.bed, row.bricks, brick) and not tried.has(brick) }
  claim result.is_empty() == not has_more_to_try(row, tried)
  claim if can_win(row.bed, row.bricks) {
    every brick: Brick {
      result.has(brick) == (is_winning_move(row, brick) and not tried.has(brick))
    }
  }

  analysis = Analysis.new(row.bed)
  winning = analysis.winning_moves(row)
  if not winning.is_empty() { return winning.filter(brick => not tried.has(brick)) }
  untried = row.moves().filter(brick => not tried.has(brick))
  hardest = untried.min_by(brick => winning_share(analysis, (copy row).after(brick))) else return []
  [hardest]
}

// These limits are written out from NOTES.md, so that they check the table above.
pub spec fn is_guessing(strength: Strength, row: Course) -> Bool {
  ways = row.moves().size
  (strength is :apprentice and ways > 3) or (strength is :journeyman and ways > 9)
}

// Returns the bricks that the computer picks among at random.
fn candidates(strength: Strength, row: Course) -> List<Brick> {
  claim every brick in result { can_lay(row.bed, row.bricks, brick) }
  claim if is_guessing(strength, row) { result == row.moves() }
  claim if not is_guessing(strength, row) and can_win(row.bed, row.bricks) {
    every brick: Brick { result.has(brick) == is_winning_move(row, brick) }
  }

  moves = row.moves()
  if is_thinking(strength, moves.size) { best_moves(row) } else { moves }
}

pub fn choose_brick(strength: Strength, row: Course, edit rng: random.Rng) -> Brick {
  require not row.is_finished()
  claim can_lay(row.bed, row.bricks, result)
  claim if not is_guessing(strength, row) and can_win(row.bed, row.bricks) {
    not can_win(row.bed, row.bricks + [result])
  }

  choices = candidates(strength, row)
  choices[rng.below(choices.size)]
}

// How one more reply changes those that are remembered in a position.
pub spec fn is_next_reply(row: Course, before: [Brick], reply: Brick, after: [Brick]) -> Bool {
  is_sound(row, reply)
    and if has_more_to_try(row, before) {
      not before.has(reply) and after == before + [reply]
    } else {
      after == [reply]
    }
}

// Chooses as the master does, but passes over the replies that it has `tried` in this position, and
// adds its choice to them. Once it has nothing more to try, it forgets them and goes round again.
pub fn choose_untried(row: Course, edit tried: List<Brick>, edit rng: random.Rng) -> Brick {
  require not row.is_finished()
  claim is_next_reply(row, old tried, result, tried)

  var choices = best_moves(row, tried)
  if choices.is_empty() {
    tried.clear()
    choices = best_moves(row)
  }

  chosen = choices[rng.below(choices.size)]
  tried.push(chosen)
  chosen
}
