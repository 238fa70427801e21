// The choices to make before a match.
import ./course { Width }
import ./game { Settings }
import ./opponent { Strength }
import ./step { Step }
import ./wall { Player }

pub table Rival | strength: Strength? | about: Str {
  apprentice    | :apprentice         | "The computer guesses until the course is nearly done."
  journeyman    | :journeyman         | "The computer guesses at first, and then plays perfectly."
  master        | :master             | "The computer wins every course that can be won."
  friend        | none                | "Two people take turns at this keyboard."
}

pub fn Rival.title(self) -> Str { @strength?.title else "A friend" }

// Each of these widths divides the 72 columns that a wall is drawn in.
pub table WallSize | title: Str | width: Width {
  garden           | "Garden"   | 18
  house            | "House"    | 24
  castle           | "Castle"   | 36
}

pub table Line | title: Str {
  rival        | "Opponent"
  size         | "Wall"
  starter      | "First brick"
}

// `line` is the one that the arrows change.
pub data Menu {
  line: Line = :rival,
  rival: Rival = :apprentice,
  size: WallSize = :garden,
  starter: Player = :red,
}

// Returns the choice that's `step` along from the one at `at`, and wraps around.
fn cycled<T: Copy>(choices: [T], at: Int, step: Step) -> T {
  require 0 <= at < choices.size

  choices[(at + step).floor_mod(choices.size)]
}

pub fn Menu.change_line(edit self, step: Step) { @line = cycled(Line.all, Int(@line), step) }

pub fn Menu.change_choice(edit self, step: Step) {
  match @line {
    :rival => @rival = cycled(Rival.all, Int(@rival), step)
    :size => @size = cycled(WallSize.all, Int(@size), step)
    :starter => @starter = cycled(Player.all, Int(@starter), step)
  }
}

pub fn Menu.settings(self) -> Settings {
  Settings { computer: @rival.strength, width: @size.width, starter: @starter }
}
