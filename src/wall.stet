// A match: whose turn it is, who won each course, and when the string rises.
import random
import ./course { Bed, Brick, Course, Width, can_lay, is_full }

pub const courses_to_win = 3
pub const max_courses = 2 * courses_to_win - 1

pub type Player = red | blue

pub fn Player.other(self) -> Player {
  claim result != self

  if self is :red { :blue } else { :red }
}

// A course, and who lays its first brick.
pub data Round { course: Course, starter: Player }

// Returns who lays the brick that has this many before it.
pub fn Round.layer_of(self, index: Int) -> Player {
  claim (result == @starter) == (index % 2 == 0)

  if index % 2 == 0 { @starter } else { @starter.other() }
}

pub fn Round.turn(self) -> Player { @layer_of(@course.bricks.size) }

// Returns this round as it was when it had `count` bricks.
pub fn Round.rewound(self, count: Size) -> Round {
  require count <= @course.bricks.size

  Round { course: @course.rewound(count), starter: @starter }
}

// No more bricks fit, and this player laid the last. The starter lays the 1st, the 3rd and so on.
pub spec fn has_won(round: Round, player: Player) -> Bool {
  is_full(round.course) and (player == round.starter) == (round.course.bricks.size % 2 == 1)
}

pub spec fn wins(rounds: [Round], player: Player) -> Int {
  rounds.count(round => has_won(round, player))
}

// Whoever is left without a move has lost.
pub fn Round.winner(self) -> Player? {
  claim every player: Player { (result == some(player)) == has_won(self, player) }

  if @course.is_finished() { @turn().other() } else { none }
}

spec fn rests_on(upper: Course, lower: Course) -> Bool {
  upper.bed.below == lower.bricks and upper.bed.width == lower.bed.width
}

// `rounds` goes from the bottom of the wall to the top, and play is in the last.
pub type Wall { pub readonly footing: Course, pub readonly rounds: List<Round> }
  claim @rounds.size >= 1
  // Each course takes its joints from the bricks that are really beneath it.
  claim rests_on(@rounds[0].course, @footing)
  claim every i in 1..@rounds.size { rests_on(@rounds[i].course, @rounds[i - 1].course) }
  // The string never rises while a brick still fits, and no course ends without a brick in it.
  claim every i in 0..@rounds.size - 1 { is_full(@rounds[i].course) }
  claim every round in @rounds {
    if round.course.bricks.is_empty() { not is_full(round.course) }
  }
  // Whoever lost a course starts the next.
  claim every i in 1..@rounds.size { has_won(@rounds[i - 1], @rounds[i].starter.other()) }
  // Play stops as soon as someone has won three courses.
  claim wins(@rounds[..@rounds.size - 1], :red) < 3 and wins(@rounds[..@rounds.size - 1], :blue) < 3

pub fn Wall.new(footing: Course, starter: Player) -> Wall {
  claim result.footing == footing and result.rounds.size == 1 and result.top().turn() == starter
  claim result.top().course.bricks.is_empty() and not result.top().course.is_finished()

  Wall { footing, rounds: [Round { course: footing.above(), starter }] }
}

// Returns a course to build a wall on. On bare ground, the starter could always win by laying a
// brick in the middle and then mirroring the other player.
pub fn random_footing(width: Width, edit rng: random.Rng) -> Course {
  claim result.bed.width == width and is_full(result)

  var footing = Course.new(Bed { width, below: [] })
  while rng.choice(footing.moves()) is some(brick) {
    decreases course.free_cells(footing.bricks, course.max_width)

    proof course.every_brick_uses_up_cells(footing.bed, footing.bricks)
    footing = footing.after(brick)
  }

  footing
}

pub fn Wall.top(self) -> read Round { @rounds[@rounds.size - 1] }

pub fn Wall.finished_count(self) -> Int {
  claim 0 <= result <= @rounds.size
  claim every level, round in @rounds { (level < result) == is_full(round.course) }

  if @top().course.is_finished() { @rounds.size } else { @rounds.size - 1 }
}

pub fn Wall.score(self, player: Player) -> Int {
  claim result == wins(@rounds, player)
  claim 0 <= result <= 3

  @rounds.count(round => round.winner() == player)
}

pub fn Wall.winner(self) -> Player? {
  claim every player: Player { (result == some(player)) == (wins(@rounds, player) == 3) }

  Player.all.first_where(player => @score(player) >= courses_to_win)
}

pub fn Wall.is_under_way(self) -> Bool {
  spec has_a_brick = any round in @rounds { not round.course.bricks.is_empty() }
  claim result == (has_a_brick and wins(@rounds, :red) < 3 and wins(@rounds, :blue) < 3)

  not @rounds[0].course.bricks.is_empty() and @winner() is none
}

// The top course has gained this brick, and the rest of the wall is as it was.
pub spec fn gains_brick(before: Wall, after: Wall, brick: Brick) -> Bool {
  after.footing == before.footing
    and after.rounds[..after.rounds.size - 1] == before.rounds[..before.rounds.size - 1]
    and after.top().starter == before.top().starter
    and after.top().course.bed == before.top().course.bed
    and after.top().course.bricks == before.top().course.bricks + [brick]
}

// Lays a brick for the player whose turn it is.
pub fn Wall.lay(edit self, brick: Brick) {
  spec before = (old self).top()
  claim succeeds == can_lay(before.course.bed, before.course.bricks, brick)
  claim if fails { self == old self } else { gains_brick(old self, self, brick) }

  // The turn passes, and if this was the last brick that fits, the player who laid it has won.
  claim if succeeds { @top().turn() != before.turn() }
  claim if succeeds {
    @top().winner() == if @top().course.is_finished() { some(before.turn()) } else { none }
  }

  @rounds[@rounds.size - 1].course.lay(brick)
}

pub fn Wall.can_raise(self) -> Bool {
  claim result == (is_full(@top().course) and wins(@rounds, :red) < 3 and wins(@rounds, :blue) < 3)

  @top().course.is_finished() and @winner() is none
}

// Starts the next course. The player who lost this one goes first.
pub fn Wall.raise(edit self) {
  require @can_raise()
  claim @rounds[..@rounds.size - 1] == old @rounds
  claim @top().course.bricks.is_empty() and not @top().course.is_finished()
  claim some(@top().turn().other()) == (old self).top().winner()

  @rounds.push(Round { course: @top().course.above(), starter: @top().turn() })
}

// The screen has room for just this many.
pub proof fn wall_has_at_most_five_courses(wall: Wall) { claim wall.rounds.size <= 5 }
