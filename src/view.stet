// Chooses a screen, and has the keys that work on all of them.
import extra/term_ui as ui
import ./app { App }
import ./lesson_screen
import ./menu_screen
import ./play_screen
import ./practice_screen
import ./question_screen
import ./review_screen

const page_columns = 78
const page_rows = 22

// This runs again after every key or timer, so change the state only inside a handler, such as
// `if ui.is_pressed(…)` or `if ui.after(…)`.
pub fn show(edit app: App) {
  // No screen ends the program by itself. Only the App does, which asks first.
  claim (ui.quit called) == app.has_quit

  ui.with_size((columns, rows) => {
    is_small = columns < page_columns or rows < page_rows

    // A question takes the screen's place, so that the screen's keys and the computer's timer stop.
    if app.question is some(exit) {
      question_screen.show(edit app, exit, is_small)
      return
    }

    if ui.is_pressed(:char('q')) { app.request(:quit) }
    if is_small {
      ui.text(
        "The wall needs {page_columns} columns and {page_rows} rows. Enlarge the window, or press q to quit."
      )
      return
    }

    margins = ((columns - page_columns) / 2, (rows - page_rows) / 2)
    ui.column(height: :fill, padding: margins, () => show_page(edit app))
  })

  if app.has_quit { ui.quit() }
}

fn show_page(edit app: App) {
  match app.screen {
    :menu => menu_screen.show(edit app)
    :lesson => lesson_screen.show(edit app)
    :review if app.practice is not none => practice_screen.show(edit app)
    :review => review_screen.show(edit app)
    :play => play_screen.show(edit app)
  }
}
