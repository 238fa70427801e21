// The screen where the wall is built.
import extra/term_ui as ui
import ./app { App }
import ./game { Game }
import ./keyboard
import ./masonry
import ./names { name_of }
import ./play { Play }
import ./review { Review }
import ./styles { style_of }
import ./turn_panel
import ./wall { Player, courses_to_win }
import ./widgets

pub fn navigate(edit app: App) {
  if ui.is_pressed(:char('n')) { app.open_menu() }
  if ui.is_pressed(:char('r')) { app.open_review() }
}

pub fn show(edit current: Play) {
  handle_events(edit current)

  show_score(current.game)
  held = if current.game.is_persons_turn() { some(current.held) } else { none }
  ui.canvas(height: :fixed(masonry.wall_rows), (edit frame) => {
    masonry.draw_wall(edit frame, current.game.wall, held)
  })

  ui.column(height: :fill, padding: (0, 1), () => match current.game.wall.top().winner() {
    some(winner) => show_result(current.game, winner)
    none => show_turn(current)
  })

  show_keys(current.game)
}

fn handle_events(edit current: Play) {
  if current.game.is_persons_turn() {
    if keyboard.pressed_move(current.held) is some(move) { current.move(move) }
    if keyboard.is_confirmed() { current.lay() }
  } else if current.game.is_computers_turn() {
    if ui.after("thinking", turn_panel.thinking_time) { current.let_computer_lay() }
  } else if current.game.wall.can_raise() {
    if keyboard.is_confirmed() { current.raise() }
  }
}

fn show_keys(played: Game) {
  var keys = List<(Str, Str)>()
  if played.is_persons_turn() {
    keys = turn_panel.laying_keys
  } else if played.wall.can_raise() {
    keys = [("Enter", "raise the string")]
  }

  if played.wall.finished_count() > 0 { keys.push(("r", "review")) }
  keys.extend([("n", "new"), ("q", "quit")])
  widgets.key_bar(keys)
}

fn show_score(played: Game) {
  ui.row(gap: 3, () => {
    ui.label("Last Brick on the Course", style: styles.bold)
    ui.spacer()
    for player in Player.all {
      score = played.wall.score(player)
      stars = "★".repeat(score) + "·".repeat(courses_to_win - score)
      ui.label("{name_of(played, player)} {stars}", style: style_of(player))
    }
  })
}

fn show_turn(current: Play) {
  built = current.game.wall
  mover = names.in_match(current.game, built.top().turn())
  turn_panel.show("Course {built.rounds.size}", built.top(), mover, current.held)
}

fn show_result(played: Game, winner: Player) {
  name = name_of(played, winner)
  built = played.wall
  headline = if built.winner() is none {
    "{name} laid the last brick, and won course {built.rounds.size}."
  } else {
    "{name} won the wall, by {built.score(winner)} courses to {built.score(winner.other())}!"
  }

  ui.label(headline, style: style_of(winner))

  loser = name_of(played, winner.other())
  ui.label(match Review.new(built.top()).slips_by(winner.other()).last() {
    some(at) => "{loser} let the win slip at brick {at + 1}. Press r to see why."
    none => "{loser} never had a winning brick to lay. Press r to see why."
  })
}
