// What the wall and a practice both show during a turn.
import extra/term_ui as ui
import ./course { Brick, Course }
import ./names { Bricklayer }
import ./styles { style_of }
import ./wall { Round }

// The computer needs far less, but a person has to see their own brick land first.
pub const thinking_time = 700ms

pub const laying_keys: List<(Str, Str)> = [
  ("←→", "slide"),
  ("↑↓", "length"),
  ("Tab", "next fit"),
  ("Enter", "lay"),
]

// Says whose turn it is, after the heading, and then that the computer is thinking or whether the
// held brick fits.
pub fn show(heading: Str, round: Round, mover: Bricklayer, held: Brick) {
  ways = round.course.moves().size.with_noun("way", "ways")
  ui.label(
    "{heading}: {mover.possessive()} turn, with {ways} to lay a brick.",
    style: style_of(round.turn()),
  )

  if mover is :computer(_) {
    ui.label("{mover.title()} is sizing up the gaps…", style: styles.faint)
  } else {
    show_fit(round.course, held)
  }
}

// Says that the held brick fits, or why it doesn't.
fn show_fit(course: Course, held: Brick) {
  match course.refusal(held) {
    none => ui.label("This brick fits, from {held.start} to {held.end}.")
    some(:past_the_end) => ui.label("This brick would stick out.", style: styles.warning)
    some(:overlap) => ui.label("This brick would overlap another.", style: styles.warning)
    some(:above_joint(place)) => {
      ui.label("This brick would end above the joint at {place}.", style: styles.warning)
    }
  }
}
