import ./plain_game { PlainGame }
import ./samples { SmallWidth }

test "the master wins each course in which it ever had a winning position" (
  width: SmallWidth,
  starter: Player,
  seed: u16,
) {
  var game = Game.new(Settings { computer: :master, width, starter }, seed), rng = random.new(seed)
  loop {
    var plain = PlainGame.new(game.wall.top().course.bed), could_win = false
    while game.wall.top().winner() is none {
      row = game.wall.top().course
      expect game.is_computers_turn() == (game.wall.top().turn() == :blue)
      if game.is_computers_turn() {
        if plain.mover_wins(row.bricks) { could_win = true }
        game.let_computer_lay()
      } else {
        game.lay(rng.choice(row.moves()) else panic("an unfinished course has no moves"))
      }
    }

    expect (game.wall.top().winner() == :blue) == could_win
    expect not game.is_computers_turn() and not game.is_persons_turn()
    if not game.wall.can_raise() { break }
    game.raise()
  }
}

test "when two people play, the computer never has a turn" {
  game = Game.new(Settings { computer: none, width: 24, starter: each(Player.all) }, 1)
  expect game.is_persons_turn() and not game.is_computers_turn()
}
