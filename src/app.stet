// The state of the whole interface.
import ./game { Game }
import ./menu { Menu }
import ./play { Play }
import ./practice { Practice, has_tried_nothing, is_fresh }
import ./replay { Replay, is_of_wall }

pub type Screen = menu | play | review | lesson

// The ways to leave a match or a practice, each of which loses it.
pub type Exit = quit | new_match | leave_practice

// `play` is none until the first match starts, and `replay` until the first review. `question` is
// the exit that's waiting for a yes or a no, and `screen` is then the one to go back to. While
// there's a `practice`, it takes the review's place.
pub type App {
  pub readonly screen: Screen,
  pub readonly question: Exit? = none,
  pub readonly has_quit: Bool = false,
  pub menu: Menu,
  pub play: Play?,
  pub replay: Replay?,
  pub practice: Practice? = none,
  next_seed: u64,
}
  // There's no way to quit but a request, or the answer to its question.
  claim every method except [request, answer, leave] { @has_quit == old @has_quit }

pub fn App.new(seed: u64) -> App {
  App { screen: :menu, menu: Menu {}, play: none, replay: none, next_seed: seed }
}

spec fn has_something_to_lose(app: App) -> Bool {
  app.practice is not none or (app.play is some(current) and current.game.wall.is_under_way())
}

// The screen has the match that the menu describes, with no brick laid.
spec fn is_at_new_match(app: App) -> Bool {
  app.screen is :play
    and app.play is some(current)
    and current.game.computer == app.menu.rival.strength
    and current.game.wall.footing.bed.width == app.menu.size.width
    and current.game.wall.top().turn() == app.menu.starter
    and current.game.wall.rounds.size == 1
    and current.game.wall.top().course.bricks.is_empty()
}

spec fn has_gone_ahead(before: App, after: App, exit: Exit) -> Bool {
  after.menu == before.menu and match exit {
    :quit => after.has_quit
    :new_match => is_at_new_match(after) and after.has_quit == before.has_quit
    :leave_practice => identical(after, App { ..before, practice: none, question: after.question })
  }
}

pub fn App.is_match_under_way(self) -> Bool {
  @play is some(current) and current.game.wall.is_under_way()
}

// Asks first if there's a match or a practice to lose.
pub fn App.request(edit self, exit: Exit) {
  claim never panics
  claim terminates
  claim if has_something_to_lose(old self) {
    identical(self, App { ..old self, question: exit })
  } else {
    has_gone_ahead(old self, self, exit) and @question == old @question
  }

  // Whatever is asked for, a practice stays on the screen as it was, until there's an answer.
  claim if old @practice is not none {
    identical(@practice, old @practice) and @screen == old @screen and @has_quit == old @has_quit
  }

  if @is_match_under_way() or @practice is not none { @question = exit } else { @leave(exit) }
}

pub fn App.answer(edit self, is_yes: Bool) {
  claim never panics
  claim terminates
  claim if is_yes and old @question is some(exit) {
    has_gone_ahead(old self, self, exit) and @question is none
  } else {
    identical(self, App { ..old self, question: none })
  }

  if @question.take() is some(exit) and is_yes { @leave(exit) }
}

fn App.leave(edit self, exit: Exit) {
  match exit {
    :quit => @has_quit = true
    :new_match => @start_match()
    :leave_practice => @end_practice()
  }
}

fn App.start_match(edit self) {
  claim never panics
  claim terminates
  claim is_at_new_match(self)

  @play = Play.new(Game.new(@menu.settings(), @next_seed))
  @next_seed = @next_seed +% 1
  @screen = :play
}

pub fn App.open_menu(edit self) { @screen = :menu }

// Reviews the latest course that's finished, if there is one. A course in play is never shown,
// since its values would give the answer away.
pub fn App.open_review(edit self) {
  claim never panics
  claim terminates
  claim @play == old @play
  claim if @play is some(current) and current.game.wall.finished_count() > 0 {
    @screen is :review
      and @replay is some(place)
      and place.level == current.game.wall.finished_count() - 1
      and is_of_wall(place, current.game.wall)
  } else {
    @screen == old @screen
  }

  built = (@play else return).game.wall
  if built.finished_count() == 0 { return }
  @replay = Replay.new(built, built.finished_count() - 1)
  @screen = :review
}

// Takes up the course at the page that the review is on.
pub fn App.start_practice(edit self) {
  claim never panics
  claim terminates
  claim identical(self, App { ..old self, practice: @practice, next_seed: @next_seed })
  claim if @replay is some(place) {
    @practice is some(begun)
      and begun.origin == place
      and is_fresh(begun)
      and has_tried_nothing(begun)
  }

  @practice = Practice.new(@replay else return, @next_seed)
  @next_seed = @next_seed +% 1
}

pub fn App.end_practice(edit self) {
  claim identical(self, App { ..old self, practice: none })

  @practice = none
}

pub fn App.open_lesson(edit self) { @screen = :lesson }

pub fn App.close_lesson(edit self) { @screen = :review }

pub fn App.resume(edit self) { @screen = :play }
