// The styles of text, and the players' colors.
import extra/tui { Color, Style }
import ./wall { Player }

pub const bold = Style { bold: true }
pub const faint = Style { color: :numbered(245) }
pub const warning = Style { color: :numbered(214), bold: true }
pub const good = Style { color: :numbered(71), bold: true }

pub table color_of(player: Player) -> Color {
  :red  => :numbered(167)
  :blue => :numbered(68)
}

pub fn style_of(player: Player) -> Style { Style { color: color_of(player), bold: true } }
