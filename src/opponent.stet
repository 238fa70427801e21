// How the computer chooses a brick.
import random
import ./analysis { Analysis, can_win }
import ./course { Brick, Course, can_lay }

pub table Strength | title: Str {
  apprentice       | "Apprentice"
  journeyman       | "Journeyman"
  master           | "Master"
}

// A weaker bricklayer guesses until there are few enough ways left to lay a brick.
table is_thinking(strength: Strength, ways: Int) -> Bool {
  :apprentice | 0..=3 => true
  :journeyman | 0..=9 => true
  :master     | _     => true
  _           | _     => false
}

// Returns the percentage of the moves from here that win.
fn winning_share(analysis: Analysis, row: Course) -> Int {
  proved require row.bed == analysis.bed

  ways = row.moves().size
  if ways == 0 { 0 } else { 100 * analysis.winning_moves(row).size / ways }
}

// If the course can't be won, the best hope is to leave the most room for a mistake.
fn best_moves(row: Course) -> List<Brick> {
  claim every brick in result { can_lay(row.bed, row.bricks, brick) }
  claim if can_win(row.bed, row.bricks) {
    every brick in result { not can_win(row.bed, row.bricks + [brick]) }
  }

  analysis = Analysis.new(row.bed)
  winning = analysis.winning_moves(row)
  if not winning.is_empty() { return winning }
  hardest =
    row.moves().min_by(brick => winning_share(analysis, (copy row).after(brick))) else return []
  [hardest]
}

pub fn choose_brick(strength: Strength, row: Course, edit rng: random.Rng) -> Brick {
  require not row.is_finished()
  claim can_lay(row.bed, row.bricks, result)
  claim if strength is :master and can_win(row.bed, row.bricks) {
    not can_win(row.bed, row.bricks + [result])
  }

  moves = row.moves()
  choices = if is_thinking(strength, moves.size) { best_moves(row) } else { moves }
  choices[rng.below(choices.size)]
}
