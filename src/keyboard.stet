// Reads the keys that mean the same on several screens.
import extra/term_ui as ui
import ./course { Brick, Length }
import ./hand { Move }
import ./step { Step }

pub fn is_confirmed() -> Bool { ui.is_pressed(:enter) or ui.is_pressed(:char(' ')) }

// Returns -1 for a key that means left, and 1 for one that means right.
pub fn horizontal_step() -> Step? {
  if ui.is_pressed(:left) or ui.is_pressed(:char('h')) { return -1 }
  if ui.is_pressed(:right) or ui.is_pressed(:char('l')) { return 1 }
  none
}

// Returns 1 for a key that means up, and -1 for one that means down.
pub fn vertical_step() -> Step? {
  if ui.is_pressed(:up) or ui.is_pressed(:char('k')) { return 1 }
  if ui.is_pressed(:down) or ui.is_pressed(:char('j')) { return -1 }
  none
}

// Returns what a key asks of the held brick.
pub fn pressed_move(held: Brick) -> Move? {
  if horizontal_step() is some(step) { return :slide(step) }
  if vertical_step() is some(step) and Length.of(held.length() + step) is some(length) {
    return :resize(length)
  }

  if ui.is_pressed(:char('2')) { return :resize(2) }
  if ui.is_pressed(:char('3')) { return :resize(3) }
  if ui.is_pressed(:char('4')) { return :resize(4) }
  if ui.is_pressed(:tab) { return :next_fit }
  if ui.is_pressed(:tab, mods: :shift) { return :previous_fit }
  none
}
