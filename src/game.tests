import ./analysis { Analysis }
import ./plain_game { PlainGame }
import ./samples { SmallWidth }

test "the master wins each course in which it ever had a winning position" (
  width: SmallWidth,
  starter: Player,
  seed: u16,
) {
  var game = Game.new(Settings { computer: :master, width, starter }, seed), rng = random.new(seed)
  loop {
    var plain = PlainGame.new(game.wall.top().course.bed), could_win = false
    while game.wall.top().winner() is none {
      course = game.wall.top().course
      expect game.is_computers_turn() == (game.wall.top().turn() == :blue)
      if game.is_computers_turn() {
        if plain.mover_wins(course.bricks) { could_win = true }
        game.let_computer_lay()
      } else {
        game.lay(rng.choice(course.moves()) else panic("an unfinished course has no moves"))
      }
    }

    expect (game.wall.top().winner() == :blue) == could_win
    expect not game.is_computers_turn() and not game.is_persons_turn()
    if not game.wall.can_raise() { break }
    game.raise()
  }
}

test "when two people play, the computer never has a turn" {
  game = Game.new(Settings { computer: none, width: 24, starter: each(Player.all) }, 1)
  expect game.is_persons_turn() and not game.is_computers_turn()
}

// One of the computer's turns. It laid the brick at `choice` among the `ways` that fit.
data Turn { ways: Int, choice: Int, is_slip: Bool }

// Plays a match against someone who lays bricks at random, and returns the computer's turns.
fn computers_turns(computer: Strength, width: Width, seed: u64) -> List<Turn> {
  var game = Game.new(Settings { computer, width, starter: :blue }, seed)
  var rng = random.new(seed), turns = List<Turn>()
  while game.wall.winner() is none {
    course = copy game.wall.top().course
    moves = course.moves()
    if game.is_computers_turn() {
      game.let_computer_lay()
      laid = game.wall.top().course.bricks[course.bricks.size]
      winning = Analysis.new(course.bed).winning_moves(course)
      choice = moves.find(laid) else panic("the computer's brick didn't fit")
      is_slip = not winning.is_empty() and not winning.has(laid)
      turns.push(Turn { ways: moves.size, choice, is_slip })
    } else if rng.choice(moves) is some(brick) {
      game.lay(brick)
    } else {
      game.raise()
    }
  }

  turns
}

// Returns the fewest bricks that fit at any of the computer's slips, in many matches.
fn fewest_ways_at_a_slip(computer: Strength) -> Int? {
  var turns = List<Turn>()
  for seed in 0..30 { turns += computers_turns(computer, 18, u64(seed)) }

  turns.filter(turn => turn.is_slip).map(turn => turn.ways).min()
}

test "in a match, each strength makes mistakes for just as long as it's meant to guess" {
  expect fewest_ways_at_a_slip(:apprentice) == 4
  expect fewest_ways_at_a_slip(:journeyman) == 10
  expect fewest_ways_at_a_slip(:master) is none
}

test "in a match, the computer's guesses fall all along the wall" {
  guesses = computers_turns(:apprentice, 36, u64(each(0..3))).filter(turn => turn.ways > 9)
  for third in 0..3 {
    expect guesses.any(turn => 3 * turn.choice / turn.ways == third)
  }
}

test "the footing is drawn without regard to who starts, and the starter can usually force a win" {
  set_time_limit(120s)
  width: Width = each(18, 24, 36)
  var winnable = 0
  for seed in 0..350 {
    red = Game.new(Settings { computer: :master, width, starter: :red }, u64(seed))
    blue = Game.new(Settings { computer: :master, width, starter: :blue }, u64(seed))
    expect red.wall.footing == blue.wall.footing
    course = red.wall.top().course
    if Analysis.new(course.bed).is_winnable(course) { winnable += 1 }
  }

  // README.md says about six in seven, which would be 300.
  expect 280 <= winnable <= 320
}
