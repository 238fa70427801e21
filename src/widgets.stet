// Pieces that several screens share.
import extra/term_ui as ui
import extra/tui { Run, Style }
import ./game { Game }
import ./masonry
import ./step { Step }
import ./wall { Player }

pub const bold = Style { bold: true }

pub fn style_of(player: Player) -> Style { Style { color: masonry.color_of(player), bold: true } }

// Returns what to call a player.
pub fn name_of(played: Game, player: Player) -> Str {
  strength = played.computer else return masonry.color_name(player)
  if player is :red { "You" } else { strength.title }
}

// Shows each key beside what it does.
pub fn key_bar(keys: [(Str, Str)]) {
  var runs = List<Run>()
  for (key, action) in keys {
    runs.push(Run { text: key, style: bold })
    runs.push(Run { text: " {action}  ", style: masonry.faint })
  }

  ui.styled_text(runs, wraps: false)
}

pub fn is_confirmed() -> Bool { ui.is_pressed(:enter) or ui.is_pressed(:char(' ')) }

// Returns -1 for a key that means left, and 1 for one that means right.
pub fn horizontal_step() -> Step? {
  if ui.is_pressed(:left) or ui.is_pressed(:char('h')) { return -1 }
  if ui.is_pressed(:right) or ui.is_pressed(:char('l')) { return 1 }
  none
}

// Returns 1 for a key that means up, and -1 for one that means down.
pub fn vertical_step() -> Step? {
  if ui.is_pressed(:up) or ui.is_pressed(:char('k')) { return 1 }
  if ui.is_pressed(:down) or ui.is_pressed(:char('j')) { return -1 }
  none
}
