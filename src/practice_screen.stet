// The screen where a course from the review is played out.
import extra/term_ui as ui
import ./app { App }
import ./keyboard
import ./lead
import ./masonry { Strip }
import ./names
import ./practice { Hint, Practice }
import ./styles { style_of }
import ./turn_panel
import ./wall { Player }
import ./widgets

pub fn navigate(edit app: App) {
  // Esc asks first, since Alt or a slow arrow key can send one.
  if ui.is_pressed(:escape) { app.request(:leave_practice) }
  if ui.is_pressed(:char('r')) { app.end_practice() }
  if ui.is_pressed(:char('?')) { app.open_lesson() }
}

pub fn show(edit current: Practice) {
  handle_events(edit current)

  ui.column(height: :fill, gap: 1, () => {
    show_heading(current)
    ui.column(() => {
      show_course(current)
      ui.column(height: :fixed(2), () => if current.shows_values { show_values(current) })
    })

    ui.column(height: :fixed(1), () => show_warning(current))
    ui.column(() => match current.round.winner() {
      some(winner) => {
        ui.label("{name_of(current, winner)} laid the last brick.", style: style_of(winner))
      }
      none => show_turn(current)
    })
  })

  show_keys(current)
}

fn handle_events(edit current: Practice) {
  // Any key clears the hint, and then goes on to do what it usually does.
  ui.intercept_keys(event => {
    if event is :key(_, _) { current.clear_hint() }
    false
  })

  if ui.is_pressed(:char('u')) { current.take_back() }
  if ui.is_pressed(:char('v')) { current.toggle_values() }
  if current.is_persons_turn() {
    if keyboard.pressed_move(current.held) is some(move) { current.move(move) }
    if ui.is_pressed(:char('w')) { current.give_hint() }
    if keyboard.is_confirmed() { current.lay() }
  } else if current.is_masters_turn() {
    if ui.after("reply", turn_panel.thinking_time) { current.let_master_lay() }
  } else {
    if keyboard.is_confirmed() { current.restart() }
  }
}

fn name_of(current: Practice, player: Player) -> Str { names.in_practice(current, player).title() }

fn show_heading(current: Practice) {
  ui.row(gap: 3, () => {
    ui.label(
      "Practice of course {current.origin.level + 1}, from brick {current.origin.at + 1}",
      style: styles.bold,
    )
    ui.spacer()
    for player in Player.all {
      ui.label("{name_of(current, player)} ({names.color_name(player)})", style: style_of(player))
    }
  })
}

fn show_course(current: Practice) {
  held = if current.is_persons_turn() { some(current.held) } else { none }
  ui.canvas(height: :fixed(masonry.practice_rows), (edit frame) => {
    masonry.draw_practice(edit frame, current.round, held)
  })
}

fn show_values(current: Practice) {
  course = current.round.course
  ui.canvas(height: :fixed(1), (edit frame) => {
    Strip { width: course.bed.width, row: 0 }.values(edit frame, course, current.values())
  })

  leader = lead.leader(current.values(), current.round)
  outlook = if course.is_finished() { "won" } else { "can win" }
  ui.row(gap: 2, () => {
    ui.label(widgets.sum_text(current.values(), course))
    ui.label("{name_of(current, leader)} {outlook}", style: style_of(leader))
  })
}

// A position that can't be won has no win to let slip, so this takes one row at most.
fn show_warning(current: Practice) {
  if current.began_lost() {
    ui.label("This position can't be won against the Master.", style: styles.warning)
  }

  if current.slip() is some(at) {
    ui.label("You let the win slip at brick {at + 1}.", style: styles.warning)
  }
}

fn show_turn(current: Practice) {
  round = current.round
  mover = names.in_practice(current, round.turn())
  turn_panel.show("Brick {round.course.bricks.size + 1}", round, mover, current.held)
  if mover is :you { show_help(current) }
}

fn show_help(current: Practice) {
  if current.shows_values and current.preview() is some((cut, balance)) {
    ui.label(
      "This brick would cut its gap to {cut.left} ⊕ {cut.right}, and leave a balance of {balance}."
    )
  }

  if current.hint is some(hint) { ui.label(hint_text(hint), style: styles.bold) }
}

fn hint_text(hint: Hint) -> Text {
  if hint.winning == 0 { return "No brick wins here." }
  if hint.ways == 1 {
    "No other brick fits."
  } else {
    "{hint.winning} of {hint.ways} bricks would win."
  }
}

fn show_keys(current: Practice) {
  if current.is_persons_turn() {
    widgets.key_bar(turn_panel.laying_keys + [("w", "winning brick")])
  } else if not current.is_masters_turn() {
    widgets.key_bar([("Enter", "start again")])
  }

  widgets.key_bar([
    ("u", "take back"),
    ("v", "values"),
    ("?", "what the numbers mean"),
    ("r", "back"),
    ("q", "quit"),
  ])
}
