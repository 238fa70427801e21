// These tests type random keys at a practice, and compare the screen with the plain version of it.
import ./driver { Driver, escape, left, right, shift_tab }
import ./menu { Menu, Rival, WallSize }
import ./plain_practice { PlainPractice }

// Plays until the first course is finished, and opens its review.
fn review_of_first_course(choices: Menu, seed: u64) -> Driver {
  var screen = Driver.start(choices, seed)
  _ = screen.finish_course("\t\r")
  _ = screen.press("r" + left.repeat(18))
  screen
}

fn practice_at_random(edit screen: Driver, first: Int, edit rng: random.Rng) {
  keys = ["\r", "\r", "\r", "w", "w", "u", "v", "\t", shift_tab, "h", "2", "n", "p"]
  var model = PlainPractice.new(screen.play().game.wall.top(), first)
  model.expect_screen(screen.look("p"))
  for _ in 0..60 {
    if model.laid_the_latest() and not model.is_over() and rng.chance(0.6) {
      _ = screen.wait(1s)
      model.expect_reply(screen.practice().round.course.bricks[model.bricks.size])
      model.expect_screen(screen.look())
    } else {
      key = keys[rng.below(keys.size)]
      model.press(key)
      model.expect_screen(screen.look(key))
    }

    expect screen.practice().round.course.bricks == model.bricks
      and screen.practice().held == model.held
  }
}

test "whatever is typed, a practice follows the rules, its help is true, and the match goes on as it would have" {
  set_time_limit(120s)
  var rng = random.new(each(0..16))
  choices = Menu {
    rival: Rival.all[rng.below(4)],
    size: WallSize.all[rng.below(3)],
    starter: Player.all[rng.below(2)],
  }

  seed = rng.next()
  var screen = review_of_first_course(choices, seed)
  var undisturbed = review_of_first_course(choices, seed)
  first = rng.below(screen.bricks_laid())
  _ = screen.press(right.repeat(first))
  practice_at_random(edit screen, first, edit rng)

  // The computer's next choices show that the practice used none of the match's random numbers.
  expect screen.press(escape + "y") == undisturbed.press(right.repeat(first))
  for key in ["\t", escape, "\r", "\r", "\r", "\r"] {
    expect screen.press(key) == undisturbed.press(key) and screen.wait(1s) == undisturbed.wait(1s)
  }
}

test "however I lay, take back and start afresh, each reply is one that the Master has yet to try" {
  var rng = random.new(each(0..8))
  var screen = review_of_first_course(Menu { rival: :friend }, rng.next())
  first = rng.below(3)
  var model = PlainPractice.new(screen.play().game.wall.top(), first)
  _ = screen.press(right.repeat(first) + "p")
  runs: List<List<Text>> = [["u"], ["u"], ["\r"], ["w", "\r"], ["\t", "\r"]]
  for _ in 0..200 {
    for key in runs[rng.below(runs.size)] {
      model.press(key)
      _ = screen.press(key)
    }

    if model.laid_the_latest() and not model.is_over() and rng.chance(0.8) {
      _ = screen.wait(1s)
      model.expect_reply(screen.practice().round.course.bricks[model.bricks.size])
    }

    expect screen.practice().round.course.bricks == model.bricks
  }
}
