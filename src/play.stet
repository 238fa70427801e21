// A match on the screen, with the brick that a person is about to lay.
import ./course { Brick, can_lay }
import ./game { Game }
import ./hand { Move }
import ./wall { gains_brick }

// `held` may not fit where it is.
pub type Play { pub readonly game: Game, pub readonly held: Brick }

spec fn is_ready(play: Play) -> Bool { hand.is_ready(play.game.wall.top().course, play.held) }

pub fn Play.new(take started: Game) -> Play {
  claim result.game == old started and is_ready(result)

  var play = Play { game: started, held: Brick { start: 0, end: 2 } }
  play.hold_nearest_fit()
  play
}

fn Play.hold_nearest_fit(edit self) { @held = hand.nearest_fit(@game.wall.top().course, @held) }

pub fn Play.move(edit self, move: Move) {
  claim @game == old @game and @held == hand.moved(@game.wall.top().course, old @held, move)

  @held = hand.moved(@game.wall.top().course, @held, move)
}

pub fn Play.lay(edit self) {
  require @game.is_persons_turn()
  spec course = (old self).game.wall.top().course
  claim never panics
  claim terminates
  claim if can_lay(course.bed, course.bricks, old @held) {
    gains_brick(old @game.wall, @game.wall, old @held) and is_ready(self)
  } else {
    @game.wall == old @game.wall and @held == old @held
  }

  // The screen is already saying why a refused brick doesn't fit.
  @game.lay(@held) catch _ { return }
  @hold_nearest_fit()
}

pub fn Play.let_computer_lay(edit self) {
  require @game.is_computers_turn()
  spec laid = (old self).game.wall.top().course.bricks.size
  claim never panics
  claim terminates
  claim @game.wall.top().course.bricks.size == laid + 1
  claim gains_brick(old @game.wall, @game.wall, @game.wall.top().course.bricks[laid])
  claim is_ready(self)

  @game.let_computer_lay()
  @hold_nearest_fit()
}

pub fn Play.raise(edit self) {
  require @game.wall.can_raise()
  claim never panics
  claim terminates
  claim @game.wall.rounds[..@game.wall.rounds.size - 1] == old @game.wall.rounds
  claim @game.wall.top().course.bricks.is_empty()
  claim is_ready(self)

  @game.raise()
  @hold_nearest_fit()
}
