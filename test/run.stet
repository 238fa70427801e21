// Plays a course against the built program, PROGRAM, on a terminal of its own, opens the
// review, and practices from there.
import exec
import net
import settings
import tasks
import extra/tui

// Plays the program's output on `screen`, which is a terminal emulator, until `is_ready` accepts
// what that shows. Returns what it shows then.
fn wait_for(terminal: net.Conn, edit screen: tui.Pane, is_ready: fn(Str) -> Bool) -> Text {
  while not is_ready(screen.frame(0).text()) {
    output = tasks.limit_waits(10s, () => terminal.next()) catch _ { none }
    _ = screen.push(output else panic("it stopped at {screen.frame(0).text()}"))
  }

  screen.frame(0).text()
}

// Returns the line that asks for a brick or gives the course's result. It differs at each turn,
// since it counts the ways that are left.
fn prompt(shown: Str) -> Text? {
  shown.lines()
    .first_where(
      line => (line.contains("Your turn") and line.contains("a brick."))
        or line.contains("and won course 1.")
    )
    .map(line => "{line}")
}

fn main() {
  program = settings.program("PROGRAM") else panic("PROGRAM isn't set")
  options = exec.Start {
    input: :terminal,
    output: :terminal,
    rows: 24,
    columns: 80,
    input_permit: exec.any_input(),
  }

  :started(child) = exec.start(program, options) else panic("it didn't start")
  terminal = Exec.stream(child, :input) else panic("it has no terminal")
  var screen = tui.Pane.new(80, 24, 0)
  _ = wait_for(terminal, edit screen, shown => shown.contains("Opponent"))

  // Choose the master and the widest wall, and lay whichever brick is offered at each turn.
  terminal.add("lljh\r".bytes)
  var last: Text? = none
  loop {
    current = wait_for(terminal, edit screen, shown => prompt(shown) is some(line) and last != line)
    if current.contains("and won course 1.") { break }
    last = prompt(current)
    terminal.add("\r".bytes)
  }

  terminal.add("r".bytes)
  _ = wait_for(
    terminal,
    edit screen,
    shown => shown.contains("Before brick") and shown.contains("34  36"),
  )

  // Practice from the first brick, until the Master has replied, and take both bricks back.
  terminal.add(("h".repeat(18) + "pvw\r").bytes)
  _ = wait_for(terminal, edit screen, shown => shown.contains("Brick 3: Your turn"))
  terminal.add("u".bytes)
  _ = wait_for(
    terminal,
    edit screen,
    shown => shown.contains("Brick 1: Your turn") and shown.contains("can win"),
  )

  // Decline to leave the practice, and then quit from it.
  terminal.add("\x1b".bytes)
  _ = wait_for(terminal, edit screen, shown => shown.contains("Leave this practice?"))
  terminal.add("n".bytes)
  _ = wait_for(terminal, edit screen, shown => shown.contains("Brick 1: Your turn"))
  terminal.add("q".bytes)
  _ = wait_for(terminal, edit screen, shown => shown.contains("Quit and lose this match?"))
  terminal.add("y".bytes)

  // Read to the end, since it can't end while the terminal's buffer is full.
  while tasks.limit_waits(10s, () => terminal.next()) is not none {}
  if not exec.wait_for_end(child) is :exited(0) { panic("it didn't end cleanly") }
}
