// The state of the whole interface.
import ./game { Game }
import ./menu { Menu }
import ./play { Play }

pub type Screen = menu | play

// `play` is none until the first match starts.
pub type App { pub readonly screen: Screen, pub menu: Menu, pub play: Play?, next_seed: u64 }

pub fn App.new(seed: u64) -> App {
  App { screen: :menu, menu: Menu {}, play: none, next_seed: seed }
}

pub fn App.start_match(edit self) {
  @play = Play.new(Game.new(@menu.settings(), @next_seed))
  @next_seed = @next_seed +% 1
  @screen = :play
}

pub fn App.open_menu(edit self) { @screen = :menu }

pub fn App.resume(edit self) { @screen = :play }
