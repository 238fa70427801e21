// What the wall and a practice both show during a turn.
import extra/term_ui as ui
import ./course { Brick, Course }
import ./styles

// The computer needs far less, but a person has to see their own brick land first.
pub const thinking_time = 700ms

pub const laying_keys: List<(Str, Str)> = [
  ("←→", "slide"),
  ("↑↓", "length"),
  ("Tab", "next fit"),
  ("Enter", "lay"),
]

// Says that the held brick fits, or why it doesn't.
pub fn show_fit(row: Course, held: Brick) {
  match row.refusal(held) {
    none => ui.label("This brick fits, from {held.start} to {held.end}.")
    some(:past_the_end) => ui.label("This brick would stick out.", style: styles.warning)
    some(:overlap) => ui.label("This brick would overlap another.", style: styles.warning)
    some(:above_joint(place)) => {
      ui.label("This brick would end above the joint at {place}.", style: styles.warning)
    }
  }
}

pub fn show_thinking(name: Str) {
  ui.label("{name} is sizing up the gaps…", style: styles.faint)
}
