// A slow version of the game, written from the spec's words for tests to compare with. It tries
// every way of finishing a course, and knows nothing of gaps or their values.
import ./course { Bed, Brick }

// A set bit in `joints` is a place with a joint below it. `known` has the answers so far, by which
// cells are covered.
pub type PlainGame { width: Int, joints: Int, known: Map<Int, Bool> }

pub fn PlainGame.new(bed: Bed) -> PlainGame {
  var joints = 0
  for brick in bed.below {
    for place in [brick.start, brick.end] {
      if 0 < place < bed.width { joints |= 1 << place }
    }
  }

  PlainGame { width: bed.width, joints, known: Map() }
}

fn cells(start: Int, end: Int) -> Int { (1 << end) - (1 << start) }

fn PlainGame.search(edit self, covered: Int) -> Bool {
  if @known.get(covered) is some(answer) { return answer }
  for start in 0..@width {
    for end in start + 2..=min(start + 4, @width) {
      fits = (covered & cells(start, end)) == 0 and (@joints & ((1 << start) | (1 << end))) == 0
      if fits and not @search(covered | cells(start, end)) {
        @known[covered] = true
        return true
      }
    }
  }

  @known[covered] = false
  false
}

// Returns whether the player who moves after these bricks can force a win.
pub fn PlainGame.mover_wins(edit self, bricks: [Brick]) -> Bool {
  @search(bricks.sum(brick => cells(brick.start, brick.end)))
}
