// Chooses a screen, and has the keys that work on all of them.
import extra/term_ui as ui
import ./app { App, Screen }
import ./lesson_screen
import ./menu_screen
import ./play_screen
import ./practice_screen
import ./question_screen
import ./review_page { ReviewPage }
import ./review_screen

const screen_columns = 78
const screen_rows = 22

// This runs again after every key or timer, so change the state only inside a handler, such as
// `if ui.is_pressed(…)` or `if ui.after(…)`.
pub fn show(edit app: App) {
  // No screen ends the program by itself. Only the App does, which asks first.
  claim (ui.quit called) == app.has_quit

  ui.with_size((columns, rows) => {
    is_small = columns < screen_columns or rows < screen_rows

    // A question takes the screen's place, so that the screen's keys and the computer's timer stop.
    if app.question is some(asked) {
      question_screen.show(edit app, asked, is_small)
      return
    }

    if ui.is_pressed(:char('q')) { app.request(:quit) }
    if is_small {
      ui.text(
        "The wall needs {screen_columns} columns and {screen_rows} rows. Enlarge the window, or press q to quit."
      )
      return
    }

    margins = ((columns - screen_columns) / 2, (rows - screen_rows) / 2)
    ui.column(height: :fill, padding: margins, () => show_screen(edit app))
  })

  if app.has_quit { ui.quit() }
}

// The review's page that's showing, or that a practice or the lesson goes back to.
spec fn open_page(screen: Screen) -> ReviewPage? {
  match screen {
    :review(_, page) | :review_lesson(_, page) => page
    :practice(_, begun) | :practice_lesson(_, begun) => begun.origin
    :menu(_) | :play(_) => none
  }
}

// A screen's `show` is given just the state that it may change, and its `navigate` has the keys
// that lead to other screens.
fn show_screen(edit app: App) {
  // Nothing that's done in a practice changes the match or its review.
  claim if old app.screen is :practice(_, _) {
    identical(app.play(), (old app).play()) and open_page(app.screen) == open_page(old app.screen)
  }

  match edit app.screen {
    :menu(waiting) => {
      menu_screen.show(edit app.menu, has_match: waiting is not none)
      menu_screen.navigate(edit app)
    }
    :play(current) => {
      play_screen.show(edit current)
      play_screen.navigate(edit app)
    }
    :review(current, page) => {
      review_screen.show(current.game, edit page)
      review_screen.navigate(edit app)
    }
    :practice(_, begun) => {
      practice_screen.show(edit begun)
      practice_screen.navigate(edit app)
    }
    :review_lesson(_, _) | :practice_lesson(_, _) => {
      lesson_screen.show()
      lesson_screen.navigate(edit app)
    }
  }
}
