// A slow version of the game, written from the spec's words for tests to compare with. It tries
// every way of finishing a course, and doesn't use gaps or their values to tell who can win.
import ./course { Bed, Brick, Gap }

// A set bit in `joints` is a place with a joint below it. `known` has the answers so far, by which
// cells are covered, and `values` has those for gaps, by their ends.
pub type PlainGame { width: Int, joints: Int, known: Map<Int, Bool>, values: Map<(Int, Int), Int> }

pub fn PlainGame.new(bed: Bed) -> PlainGame {
  var joints = 0
  for brick in bed.below {
    for place in [brick.start, brick.end] {
      if 0 < place < bed.width { joints |= 1 << place }
    }
  }

  PlainGame { width: bed.width, joints, known: Map(), values: Map() }
}

fn cells(start: Int, end: Int) -> Int { (1 << end) - (1 << start) }

fn cells_of(bricks: [Brick]) -> Int { bricks.sum(brick => cells(brick.start, brick.end)) }

fn PlainGame.fits(self, covered: Int, start: Int, end: Int) -> Bool {
  (covered & cells(start, end)) == 0 and (@joints & ((1 << start) | (1 << end))) == 0
}

fn PlainGame.search(edit self, covered: Int) -> Bool {
  if @known.get(covered) is some(answer) { return answer }
  for start in 0..@width {
    for end in start + 2..=min(start + 4, @width) {
      if @fits(covered, start, end) and not @search(covered | cells(start, end)) {
        @known[covered] = true
        return true
      }
    }
  }

  @known[covered] = false
  false
}

// Returns whether the player who moves after these bricks can force a win.
pub fn PlainGame.mover_wins(edit self, bricks: [Brick]) -> Bool { @search(cells_of(bricks)) }

// Returns each brick that fits after these, from left to right, and shortest first.
pub fn PlainGame.moves(self, bricks: [Brick]) -> List<Brick> {
  var found = List<Brick>()
  for start in 0..@width {
    for end in start + 2..=min(start + 4, @width) {
      if @fits(cells_of(bricks), start, end) { found.push(Brick { start, end }) }
    }
  }

  found
}

pub fn PlainGame.winning_moves(edit self, bricks: [Brick]) -> List<Brick> {
  var found = List<Brick>()
  for next in @moves(bricks) {
    if not @mover_wins(bricks + [next]) { found.push(next) }
  }

  found
}

// Returns the moves in a lost position, from the one that leaves the lowest share of winning
// bricks. Those that tie go from left to right.
pub fn PlainGame.hardest_first(edit self, bricks: [Brick]) -> List<Brick> {
  var ranked = List<(Brick, Int, Int)>()
  for next in @moves(bricks) {
    wins = @winning_moves(bricks + [next]).size
    ways = @moves(bricks + [next]).size
    ahead = ranked.count(((_, other_wins, other_ways)) => other_wins * ways <= wins * other_ways)
    ranked.insert(ahead, (next, wins, ways))
  }

  ranked.map(((next, _, _)) => next)
}

// Returns each run of cells that no brick covers.
pub fn PlainGame.gaps(self, bricks: [Brick]) -> List<Gap> {
  var found = List<Gap>(), start = 0
  for cell in 0..=@width {
    if cell == @width or bricks.any(brick => brick.start <= cell < brick.end) {
      if start < cell { found.push(Gap { start, end: cell }) }
      start = cell + 1
    }
  }

  found
}

// Works out a gap's value in the way that the lesson tells a player to.
pub fn PlainGame.value(edit self, start: Int, end: Int) -> Int {
  if @values.get((start, end)) is some(answer) { return answer }
  var noted = Set<Int>()
  for brick in @moves([]) {
    if start <= brick.start and brick.end <= end {
      noted.add(@value(start, brick.start) ^ @value(brick.end, end))
    }
  }

  var lowest = 0
  while noted.has(lowest) { lowest += 1 }

  @values[(start, end)] = lowest
  lowest
}

pub fn PlainGame.balance(edit self, bricks: [Brick]) -> Int {
  var balance = 0
  for gap in @gaps(bricks) { balance ^= @value(gap.start, gap.end) }

  balance
}
