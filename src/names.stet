// What the screens call each player.
import ./game { Game }
import ./opponent { Strength }
import ./practice { Practice }
import ./wall { Player }

pub table color_name(player: Player) -> Str {
  :red  => "Red"
  :blue => "Blue"
}

// Who plays a side. A person who plays the computer is "you", but two friends share the screen, so
// they go by their colors.
pub type Bricklayer = you | friend(Player) | computer(Strength)

pub fn in_match(played: Game, player: Player) -> Bricklayer {
  strength = played.computer else return :friend(player)
  if played.is_computer(player) { :computer(strength) } else { :you }
}

pub fn in_practice(current: Practice, player: Player) -> Bricklayer {
  if player == current.person() { :you } else { :computer(:master) }
}

pub fn Bricklayer.title(self) -> Str {
  match self {
    :you => "You"
    :friend(player) => color_name(player)
    :computer(strength) => strength.title
  }
}

pub fn Bricklayer.possessive(self) -> Text {
  if self is :you { "Your" } else { "{@title()}'s" }
}

// Returns what to call a player in a match.
pub fn name_of(played: Game, player: Player) -> Str { in_match(played, player).title() }
