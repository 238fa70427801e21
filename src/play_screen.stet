// The screen where the wall is built.
import extra/term_ui as ui
import extra/tui { Style }
import ./app { App }
import ./course { Length }
import ./masonry { color_name, color_of }
import ./wall { Player, courses_to_win }
import ./widgets

pub fn show(edit app: App) {
  handle_keys(edit app)
  show_score(app)
  held = if app.is_players_turn() { some(app.held) } else { none }
  ui.canvas(height: :fixed(masonry.wall_rows), (edit frame) => {
    masonry.draw_wall(edit frame, app.wall, held)
  })

  ui.column(height: :fill, padding: (0, 1), () => {
    if app.wall.top().winner() is some(winner) { show_result(app, winner) } else { show_turn(app) }
  })

  show_keys(app)
}

fn handle_keys(edit app: App) {
  if app.is_players_turn() {
    if widgets.horizontal_step() is some(step) { app.slide(step) }
    if widgets.vertical_step() is some(step)
        and Length.of(app.held.length() + step) is some(length) {
      app.resize(length)
    }

    if ui.is_pressed(:char('2')) { app.resize(2) }
    if ui.is_pressed(:char('3')) { app.resize(3) }
    if ui.is_pressed(:char('4')) { app.resize(4) }
    if ui.is_pressed(:tab) { app.jump(is_forward: true) }
    if ui.is_pressed(:tab, mods: :shift) { app.jump(is_forward: false) }
    if widgets.is_confirmed() { app.lay() }
  } else if app.wall.can_raise() {
    if widgets.is_confirmed() { app.raise() }
  }
}

fn show_keys(app: App) {
  var keys = List<(Str, Str)>()
  if app.is_players_turn() {
    keys = [("←→", "slide"), ("↑↓", "length"), ("Tab", "next fit"), ("Enter", "lay")]
  } else if app.wall.can_raise() {
    keys = [("Enter", "raise the string")]
  }

  keys.push(("q", "quit"))
  widgets.key_bar(keys)
}

fn style_of(player: Player) -> Style { Style { color: color_of(player), bold: true } }

fn show_score(app: App) {
  ui.row(gap: 3, () => {
    ui.label("Last Brick on the Course", style: widgets.bold)
    ui.spacer()
    for player in Player.all {
      score = app.wall.score(player)
      stars = "★".repeat(score) + "·".repeat(courses_to_win - score)
      ui.label("{color_name(player)} {stars}", style: style_of(player))
    }
  })
}

fn show_turn(app: App) {
  round = app.wall.top()
  ways = round.course.moves().size.with_noun("way", "ways")
  ui.label(
    "Course {app.wall.rounds.size}: {color_name(round.turn())}'s turn, with {ways} to lay a brick.",
    style: style_of(round.turn()),
  )

  match round.course.refusal(app.held) {
    none => ui.label("This brick fits, from {app.held.start} to {app.held.end}.")
    some(:past_the_end) => ui.label("This brick would stick out.", style: masonry.warning)
    some(:overlap) => ui.label("This brick would overlap another.", style: masonry.warning)
    some(:above_joint(place)) => {
      ui.label("This brick would end above the joint at {place}.", style: masonry.warning)
    }
  }
}

fn show_result(app: App, winner: Player) {
  name = color_name(winner)
  headline = if app.wall.winner() is none {
    "{name} laid the last brick, and won course {app.wall.rounds.size}."
  } else {
    "{name} won the wall, by {app.wall.score(winner)} courses to {app.wall.score(winner.other())}!"
  }

  ui.label(headline, style: style_of(winner))
}
