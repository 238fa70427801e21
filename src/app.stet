// The state of the whole interface.
import ./game { Game }
import ./menu { Menu }
import ./play { Play }
import ./practice { Practice, has_tried_nothing, is_fresh }
import ./review_page { ReviewPage, is_of_wall }

// What's showing. Each screen holds the match, and whatever else it shows or goes back to. A
// practice goes back to the page of the review that it began from.
pub type Screen =
  | menu(Play?)  // holds none until the first match starts
  | play(Play)
  | review(Play, ReviewPage)
  | review_lesson(Play, ReviewPage)
  | practice(Play, Practice)
  | practice_lesson(Play, Practice)

// The ways to leave a match or a practice, each of which loses it.
pub type Exit = quit | new_match | leave_practice

// What's asked before an exit. Quitting is asked about in two ways, by what it would lose.
pub table Question | exit: Exit {
  quit_match       | :quit
  quit_practice    | :quit
  new_match        | :new_match
  leave_practice   | :leave_practice
}

// With nothing to lose, there's nothing to ask.
table question_before(exit: Exit, is_match_under_way: Bool, is_practicing: Bool) -> Question? {
  _               | false | false => none
  :quit           | true  | _     => :quit_match
  :quit           | _     | true  => :quit_practice
  :new_match      | _     | _     => :new_match
  :leave_practice | _     | _     => :leave_practice
}

// While a `question` is waiting for a yes or a no, `screen` is the one to go back to.
pub type App {
  pub screen: Screen = :menu(none),
  pub readonly question: Question? = none,
  pub readonly has_quit: Bool = false,
  pub menu: Menu = Menu {},
  next_seed: u64,
}
  // There's no way to quit but a request, or the answer to its question.
  claim every method except [request, answer, leave] { @has_quit == old @has_quit }

pub fn App.new(seed: u64) -> App { App { next_seed: seed } }

// Returns the match, whether it's showing or waiting behind another screen.
pub fn App.play(self) -> read Play? {
  match @screen {
    :menu(some(current)) | :play(current) => current
    :review(current, _) | :review_lesson(current, _) => current
    :practice(current, _) | :practice_lesson(current, _) => current
    :menu(none) => none
  }
}

// Returns the practice, whether it's showing or waiting behind the lesson.
pub fn App.practice(self) -> read Practice? {
  match @screen {
    :practice(_, begun) | :practice_lesson(_, begun) => begun
    :menu(_) | :play(_) | :review(_, _) | :review_lesson(_, _) => none
  }
}

spec fn has_something_to_lose(app: App) -> Bool {
  app.practice() is not none or (app.play() is some(current) and current.game.wall.is_under_way())
}

// The screen has the match that the menu describes, with no brick laid.
spec fn is_at_new_match(app: App) -> Bool {
  app.screen is :play(current)
    and current.game.computer == app.menu.rival.strength
    and current.game.wall.footing.bed.width == app.menu.size.width
    and current.game.wall.top().turn() == app.menu.starter
    and current.game.wall.rounds.size == 1
    and current.game.wall.top().course.bricks.is_empty()
}

// The match goes from screen to screen as it is.
spec fn keeps_match(before: App, after: App) -> Bool { identical(after.play(), before.play()) }

// Any practice is over, and its page of the review is showing. Nothing else has changed.
spec fn has_left_practice(before: App, after: App) -> Bool {
  identical(after, App { ..before, screen: after.screen })
    and keeps_match(before, after)
    and match before.practice() {
      some(left) => after.screen is :review(_, page) and page == left.origin
      none => identical(after.screen, before.screen)
    }
}

spec fn has_gone_ahead(before: App, after: App, exit: Exit) -> Bool {
  after.menu == before.menu and match exit {
    :quit => after.has_quit
    :new_match => is_at_new_match(after) and after.has_quit == before.has_quit
    :leave_practice => has_left_practice(App { ..before, question: after.question }, after)
  }
}

pub fn App.is_match_under_way(self) -> Bool {
  @play() is some(current) and current.game.wall.is_under_way()
}

// Asks first if there's a match or a practice to lose.
pub fn App.request(edit self, exit: Exit) {
  claim never panics
  claim terminates
  claim if has_something_to_lose(old self) {
    @question?.exit == exit and identical(self, App { ..old self, question: @question })
  } else {
    has_gone_ahead(old self, self, exit) and @question == old @question
  }

  match question_before(exit, @is_match_under_way(), @practice() is not none) {
    some(asked) => @question = asked
    none => @leave(exit)
  }
}

pub fn App.answer(edit self, is_yes: Bool) {
  claim never panics
  claim terminates
  claim if is_yes and old @question is some(asked) {
    has_gone_ahead(old self, self, asked.exit) and @question is none
  } else {
    identical(self, App { ..old self, question: none })
  }

  if @question.take() is some(asked) and is_yes { @leave(asked.exit) }
}

fn App.leave(edit self, exit: Exit) {
  match exit {
    :quit => @has_quit = true
    :new_match => @start_match()
    :leave_practice => @end_practice()
  }
}

fn App.start_match(edit self) {
  claim never panics
  claim terminates
  claim is_at_new_match(self)

  @screen = :play(Play.new(Game.new(@menu.settings(), @next_seed)))
  @next_seed = @next_seed +% 1
}

pub fn App.open_menu(edit self) {
  claim keeps_match(old self, self)

  @screen = :menu(@play())
}

// Goes back to the wall, if a match has started.
pub fn App.resume(edit self) {
  claim keeps_match(old self, self)

  @screen = :play(@play() else return)
}

// Reviews the latest course that's finished, if there is one. A course in play is never shown,
// since its values would give the answer away.
pub fn App.open_review(edit self) {
  claim never panics
  claim terminates
  claim keeps_match(old self, self)
  claim if @play() is some(current) and current.game.wall.finished_count() > 0 {
    @screen is :review(_, page)
      and page.level == current.game.wall.finished_count() - 1
      and is_of_wall(page, current.game.wall)
  } else {
    identical(@screen, old @screen)
  }

  current = @play() else return
  built = current.game.wall
  if built.finished_count() == 0 { return }
  @screen = :review(current, ReviewPage.new(built, built.finished_count() - 1))
}

// Takes up the course at the page that the review is on.
pub fn App.start_practice(edit self) {
  claim never panics
  claim terminates
  claim keeps_match(old self, self)
  claim identical(self, App { ..old self, screen: @screen, next_seed: @next_seed })
  claim if old @screen is :review(_, page) {
    @screen is :practice(_, begun)
      and begun.origin == page
      and is_fresh(begun)
      and has_tried_nothing(begun)
  } else {
    identical(self, old self)
  }

  :review(current, page) = @screen else return
  @screen = :practice(current, Practice.new(page, @next_seed))
  @next_seed = @next_seed +% 1
}

pub fn App.end_practice(edit self) {
  claim has_left_practice(old self, self)

  match @screen {
    :practice(current, left) => @screen = :review(current, left.origin)
    :practice_lesson(current, left) => @screen = :review(current, left.origin)
    else => {}
  }
}

pub fn App.open_lesson(edit self) {
  claim keeps_match(old self, self) and identical(@practice(), (old self).practice())

  match @screen {
    :review(current, page) => @screen = :review_lesson(current, page)
    :practice(current, begun) => @screen = :practice_lesson(current, begun)
    else => {}
  }
}

pub fn App.close_lesson(edit self) {
  claim keeps_match(old self, self) and identical(@practice(), (old self).practice())

  match @screen {
    :review_lesson(current, page) => @screen = :review(current, page)
    :practice_lesson(current, begun) => @screen = :practice(current, begun)
    else => {}
  }
}
