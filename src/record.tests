// A test's own record of a course, to compare the screen with. It's kept as the bricks are laid,
// and takes its answers from the plain game.
import ./course { Bed, Brick }
import ./plain_game { PlainGame }
import ./wall { Player }

// What the screen should call each player.
pub data Titles { red: Text = "Red", blue: Text = "Blue" }

// `level` counts courses from the bottom, and `layers` has who laid each brick.
pub data Record {
  titles: Titles,
  level: Int,
  bed: Bed,
  bricks: List<Brick>,
  layers: List<Player>,
  winner: Player? = none,
  plain: PlainGame,
}

pub fn Record.new(level: Int, bed: Bed, titles: Titles = Titles {}) -> Record {
  Record { titles, level, bed, bricks: [], layers: [], plain: PlainGame.new(bed) }
}

pub fn Record.add(edit self, brick: Brick, layer: Player) {
  @bricks.push(brick)
  @layers.push(layer)
  if @moves().is_empty() { @winner = layer }
}

pub fn Record.title_of(self, player: Player) -> Text {
  if player is :red { @titles.red } else { @titles.blue }
}

pub fn Record.moves(self) -> List<Brick> { @plain.moves(@bricks) }

pub fn Record.is_slip(edit self, at: Int) -> Bool {
  @plain.mover_wins(@bricks[..at]) and @plain.mover_wins(@bricks[..at + 1])
}

pub fn Record.slips(edit self) -> List<Int> {
  var found = List<Int>()
  for at in 0..@bricks.size {
    if @is_slip(at) { found.push(at) }
  }

  found
}
