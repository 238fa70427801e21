// Small pieces that several screens draw.
import extra/term_ui as ui
import extra/tui { Run }
import ./analysis { Analysis }
import ./course { Course }
import ./styles

// Shows each key beside what it does.
pub fn key_bar(keys: [(Str, Str)]) {
  var runs = List<Run>()
  for (key, action) in keys {
    runs.push(Run { text: key, style: styles.bold })
    runs.push(Run { text: " {action}  ", style: styles.faint })
  }

  ui.styled_text(runs, wraps: false)
}

// Returns how the gaps' values make the balance, as in "3 ⊕ 1 = 2".
pub fn sum_text(values: Analysis, course: Course) -> Text {
  proved require course.bed == values.bed

  terms = course.gaps().map(gap => values.value(gap)).filter(value => value != 0)
  balance = "{values.balance(course)}"
  if terms.size < 2 {
    "balance {balance}"
  } else {
    terms.map(value => "{value}").join(" ⊕ ") + " = " + balance
  }
}
