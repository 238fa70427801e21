// What the screens call each player.
import ./game { Game }
import ./wall { Player }

pub table color_name(player: Player) -> Str {
  :red  => "Red"
  :blue => "Blue"
}

// Returns what to call a player.
pub fn name_of(played: Game, player: Player) -> Str {
  strength = played.computer else return color_name(player)
  if player is :red { "You" } else { strength.title }
}
