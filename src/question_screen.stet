// Asks before a match that's under way, or a practice, is lost.
import extra/term_ui as ui
import extra/tui { Run }
import ./app { App, Exit }
import ./widgets

const answers: List<(Str, Str)> = [("y", "yes"), ("Any other key", "no")]

table wording(exit: Exit, is_match_under_way: Bool) -> Str {
  :quit           | true  => "Quit and lose this match?"
  :quit           | false => "Quit and lose this practice?"
  :new_match      | _     => "Start a new match and lose this one?"
  :leave_practice | _     => "Leave this practice?"
}

pub fn show(edit app: App, exit: Exit, is_small: Bool) {
  ui.intercept_keys(event => {
    match event {
      :key(:char('c'), :ctrl) => return false  // This has to go on, to end the program.
      :key(:char('y'), :plain) => app.answer(is_yes: true)
      :key(_, _) => app.answer(is_yes: false)
      else => return false
    }

    true
  })

  question = wording(exit, app.is_match_under_way())
  if is_small {
    show_wrapped(question)
  } else {
    ui.dialog("question", "", gap: 1, () => {
      ui.label(question, style: widgets.bold)
      widgets.key_bar(answers)
    })
  }
}

// The keys are shown only if the question leaves a row for them.
fn show_wrapped(question: Str) {
  ui.with_size((columns, rows) => {
    ui.text(question, style: widgets.bold)
    if tui.wrap([Run { text: question }], columns).size < rows { widgets.key_bar(answers) }
  })
}
