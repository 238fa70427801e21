import ./samples { brick, course_of }

// On a wall this narrow, one long brick finishes a course, and so do two short ones.
fn narrow_wall(starter: Player) -> Wall { Wall.new(course_of(4, []), starter) }

test "whoever lays the last brick wins the course, and the other starts the next" {
  var wall = narrow_wall(:red)
  wall.lay(brick(0, 2))
  expect wall.top().turn() == :blue and wall.top().winner() is none and not wall.can_raise()
  wall.lay(brick(2, 4))
  expect wall.top().winner() == :blue and (wall.score(:red), wall.score(:blue)) == (0, 1)
  wall.raise()
  expect wall.top().turn() == :red
  expect wall.lay(brick(0, 2)) fails :above_joint(2)
  expect wall.top().turn() == :red
}

test "the first to win three courses wins the wall" {
  var wall = narrow_wall(:blue)
  for _ in 0..4 {
    wall.lay(brick(0, 4))
    expect wall.winner() is none
    wall.raise()
  }

  wall.lay(brick(0, 4))
  expect (wall.score(:red), wall.score(:blue)) == (2, 3)
  expect wall.winner() == :blue and not wall.can_raise()
}

test "any match ends within five courses" (width: Width, starter: Player, seed: u32) {
  var rng = random.new(seed)
  footing = random_footing(width, edit rng)
  expect footing.is_finished() and footing.bed.width == width
  var wall = Wall.new(footing, starter), turn = starter, wins = List<Player>()
  loop {
    while rng.choice(wall.top().course.moves()) is some(next) {
      expect wall.top().turn() == turn
      wall.lay(next)
      turn = turn.other()
    }

    wins.push(turn.other())
    if not wall.can_raise() { break }
    wall.raise()
  }

  expect wins.size <= max_courses and wall.winner() == wins.last()
  expect wins.count(player => player == wall.winner()) == 3
  for player in Player.all {
    expect wall.score(player) == wins.count(winner => winner == player)
  }
}
