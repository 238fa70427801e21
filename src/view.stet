// What the screen shows, and what each key does.
import extra/term_ui as ui
import ./app { App }

// This runs again after every key or timer, so change the state only inside a handler, such as
// `if ui.is_pressed(…)` or `if ui.after(…)`.
pub fn show(edit app: App) {
  ui.label("Last Brick on the Course")
  ui.label("Holding {app.held.start}-{app.held.end}")
  ui.label("Laid " + app.row.bricks.map(brick => "{brick.start}-{brick.end}").join(" "))
  if ui.is_pressed(:left) { app.slide(-1) }
  if ui.is_pressed(:right) { app.slide(1) }
  if ui.is_pressed(:char('2')) { app.resize(2) }
  if ui.is_pressed(:char('3')) { app.resize(3) }
  if ui.is_pressed(:char('4')) { app.resize(4) }
  if ui.is_pressed(:enter, help: "lay") { app.lay() }
  if ui.is_pressed(:char('q'), help: "quit") { ui.quit() }
  ui.key_help()
}
