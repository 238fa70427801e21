// Asks before a match that's under way, or a practice, is lost.
import extra/term_ui as ui
import extra/tui { Run }
import ./app { App, Question }
import ./styles
import ./widgets

const answers: List<(Str, Str)> = [("y", "yes"), ("Any other key", "no")]

table wording(asked: Question) -> Str {
  :quit_match     => "Quit and lose this match?"
  :quit_practice  => "Quit and lose this practice?"
  :new_match      => "Start a new match and lose this one?"
  :leave_practice => "Leave this practice?"
}

pub fn show(edit app: App, asked: Question, is_small: Bool) {
  ui.intercept_keys(event => {
    match event {
      :key(:char('c'), :ctrl) => return false  // This has to go on, to end the program.
      :key(:char('y'), :plain) => app.answer(is_yes: true)
      :key(_, _) => app.answer(is_yes: false)
      else => return false
    }

    true
  })

  question = wording(asked)
  if is_small {
    show_wrapped(question)
  } else {
    ui.dialog("question", "", gap: 1, () => {
      ui.label(question, style: styles.bold)
      widgets.key_bar(answers)
    })
  }
}

// The keys are shown only if the question leaves a row for them.
fn show_wrapped(question: Str) {
  ui.with_size((columns, rows) => {
    ui.text(question, style: styles.bold)
    if tui.wrap([Run { text: question }], columns).size < rows { widgets.key_bar(answers) }
  })
}
