// Pieces that several screens share.
import extra/term_ui as ui
import extra/tui { Run, Style }
import ./analysis { Analysis }
import ./course { Brick, Course, Length }
import ./game { Game }
import ./hand { Move }
import ./masonry
import ./step { Step }
import ./wall { Player }

pub const bold = Style { bold: true }

// The computer needs far less, but a person has to see their own brick land first.
pub const thinking_time = 700ms

pub const laying_keys: List<(Str, Str)> = [
  ("←→", "slide"),
  ("↑↓", "length"),
  ("Tab", "next fit"),
  ("Enter", "lay"),
]

pub fn style_of(player: Player) -> Style { Style { color: masonry.color_of(player), bold: true } }

// Returns what to call a player.
pub fn name_of(played: Game, player: Player) -> Str {
  strength = played.computer else return masonry.color_name(player)
  if player is :red { "You" } else { strength.title }
}

// Shows each key beside what it does.
pub fn key_bar(keys: [(Str, Str)]) {
  var runs = List<Run>()
  for (key, action) in keys {
    runs.push(Run { text: key, style: bold })
    runs.push(Run { text: " {action}  ", style: masonry.faint })
  }

  ui.styled_text(runs, wraps: false)
}

pub fn is_confirmed() -> Bool { ui.is_pressed(:enter) or ui.is_pressed(:char(' ')) }

// Returns -1 for a key that means left, and 1 for one that means right.
pub fn horizontal_step() -> Step? {
  if ui.is_pressed(:left) or ui.is_pressed(:char('h')) { return -1 }
  if ui.is_pressed(:right) or ui.is_pressed(:char('l')) { return 1 }
  none
}

// Returns 1 for a key that means up, and -1 for one that means down.
pub fn vertical_step() -> Step? {
  if ui.is_pressed(:up) or ui.is_pressed(:char('k')) { return 1 }
  if ui.is_pressed(:down) or ui.is_pressed(:char('j')) { return -1 }
  none
}

// Returns what a key asks of the held brick.
pub fn pressed_move(held: Brick) -> Move? {
  if horizontal_step() is some(step) { return :slide(step) }
  if vertical_step() is some(step) and Length.of(held.length() + step) is some(length) {
    return :resize(length)
  }

  if ui.is_pressed(:char('2')) { return :resize(2) }
  if ui.is_pressed(:char('3')) { return :resize(3) }
  if ui.is_pressed(:char('4')) { return :resize(4) }
  if ui.is_pressed(:tab) { return :next_fit }
  if ui.is_pressed(:tab, mods: :shift) { return :previous_fit }
  none
}

// Says that the held brick fits, or why it doesn't.
pub fn show_fit(row: Course, held: Brick) {
  match row.refusal(held) {
    none => ui.label("This brick fits, from {held.start} to {held.end}.")
    some(:past_the_end) => ui.label("This brick would stick out.", style: masonry.warning)
    some(:overlap) => ui.label("This brick would overlap another.", style: masonry.warning)
    some(:above_joint(place)) => {
      ui.label("This brick would end above the joint at {place}.", style: masonry.warning)
    }
  }
}

pub fn show_thinking(name: Str) {
  ui.label("{name} is sizing up the gaps…", style: masonry.faint)
}

// Returns how the gaps' values make the balance, as in "3 ⊕ 1 = 2".
pub fn sum_text(values: Analysis, row: Course) -> Text {
  proved require row.bed == values.bed

  terms = row.gaps().map(gap => values.value(gap)).filter(value => value != 0)
  balance = "{values.balance(row)}"
  if terms.size < 2 {
    "balance {balance}"
  } else {
    terms.map(value => "{value}").join(" ⊕ ") + " = " + balance
  }
}
