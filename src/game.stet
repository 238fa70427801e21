// A match and who plays it. A person is always Red, and Blue is a friend or the computer.
import random
import ./analysis { can_win }
import ./course { Brick, Width, can_lay, is_full }
import ./lead { lead_lasts, never_slipped, was_ahead }
import ./opponent { Strength, choose_brick, is_guessing }
import ./wall { Player, Wall, gains_brick, has_won, random_footing }

// `computer` is none if two people play.
pub data Settings { computer: Strength?, width: Width, starter: Player }

pub type Game { pub readonly computer: Strength?, pub readonly wall: Wall, rng: random.Rng }
  // The master never slips.
  claim if @computer == some(:master) {
    every round in @wall.rounds { never_slipped(round, :blue, 0, round.course.bricks.size) }
  }

// If the master could have forced a win at any point in a course, then the master wins that course.
pub proof fn master_never_lets_a_win_slip(game: Game, index: Int, laid: Int) {
  require game.computer == some(:master), 0 <= index < game.wall.rounds.size

  spec round = game.wall.rounds[index]

  require 0 <= laid <= round.course.bricks.size, was_ahead(round, :blue, laid)

  claim round.winner() != some(:red)
  claim if is_full(round.course) { has_won(round, :blue) }

  lead_lasts(round, :blue, laid, round.course.bricks.size)
}

pub fn Game.new(settings: Settings, seed: u64) -> Game {
  claim never panics
  claim terminates
  claim result.computer == settings.computer
  claim result.wall.footing.bed.width == settings.width
  claim result.wall.rounds.size == 1 and result.wall.top().turn() == settings.starter
  claim result.wall.top().course.bricks.is_empty()

  var rng = random.new(seed)
  footing = random_footing(settings.width, edit rng)
  Game { computer: settings.computer, wall: Wall.new(footing, settings.starter), rng }
}

pub fn Game.is_computer(self, player: Player) -> Bool { player is :blue and @computer is not none }

pub fn Game.is_computers_turn(self) -> Bool {
  claim result
    == (not is_full(@wall.top().course) and @computer is not none and @wall.top().turn() is :blue)

  not @wall.top().course.is_finished() and @is_computer(@wall.top().turn())
}

pub fn Game.is_persons_turn(self) -> Bool {
  claim result
    == (not is_full(@wall.top().course) and (@computer is none or @wall.top().turn() is :red))

  not @wall.top().course.is_finished() and not @is_computer(@wall.top().turn())
}

// Lays a brick for the person whose turn it is.
pub fn Game.lay(edit self, brick: Brick) {
  require @is_persons_turn()
  spec before = (old self).wall.top()
  claim never panics
  claim terminates
  claim succeeds == can_lay(before.course.bed, before.course.bricks, brick)
  claim if fails { @wall == old @wall } else { gains_brick(old @wall, @wall, brick) }
  claim @computer == old @computer

  @wall.lay(brick)
}

pub fn Game.let_computer_lay(edit self) {
  require @is_computers_turn()
  spec before = (old self).wall.top()
  claim never panics
  claim terminates
  claim @wall.top().course.bricks.size == before.course.bricks.size + 1
  claim gains_brick(old @wall, @wall, @wall.top().course.bricks[before.course.bricks.size])
  claim @computer == old @computer

  // It plays at the match's strength, and keeps any win once it has stopped guessing.
  claim before choose_brick(given, _, _) { some(given) == old @computer }
  claim if @computer is some(level) and not is_guessing(level, before.course) {
    if can_win(before.course.bed, before.course.bricks) {
      not can_win(before.course.bed, @wall.top().course.bricks)
    }
  }

  strength = @computer else panic("it's the computer's turn, but two people are playing")
  brick = choose_brick(strength, @wall.top().course, edit @rng)
  @wall.lay(brick) catch _ { panic("the computer chose a brick that doesn't fit") }
}

pub fn Game.raise(edit self) {
  require @wall.can_raise()
  claim never panics
  claim terminates
  claim @wall.rounds[..@wall.rounds.size - 1] == old @wall.rounds
  claim @wall.top().course.bricks.is_empty()
  claim @computer == old @computer

  @wall.raise()
}
