// Asks before a match that's under way is lost.
import extra/term_ui as ui
import ./app { App, Exit }
import ./widgets

table wording(exit: Exit) -> Str {
  :quit      => "Quit and lose this match?"
  :new_match => "Start a new match and lose this one?"
}

pub fn show(edit app: App, exit: Exit) {
  ui.intercept_keys(event => {
    match event {
      :key(:char('c'), :ctrl) => return false  // This has to go on, to end the program.
      :key(:char('y'), :plain) => app.answer(is_yes: true)
      :key(_, _) => app.answer(is_yes: false)
      else => return false
    }

    true
  })

  ui.dialog("question", "", gap: 1, () => {
    ui.label(wording(exit), style: widgets.bold)
    widgets.key_bar([("y", "yes"), ("Any other key", "no")])
  })
}
