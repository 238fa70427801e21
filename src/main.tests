// These tests run the real main on a fake terminal. Time is simulated, so waiting takes no time.
import sockets { FakeSignals }
import system { FakeEnv, FakeLog, FakeStdin, FakeStdout }
import unix { FakeTerminal }
import ./driver { keys_to_finish_wall }

with Env = FakeEnv.new(),
  Log = FakeLog.new(),
  Signals = FakeSignals.new(),
  Stdin = FakeStdin { input: [], stays_open: true },
  Stdout, Console = FakeStdout.new(),
  Terminal = FakeTerminal.new()

test "q quits, and the terminal is put back" {
  // If the q were lost, the program would rightly keep running.
  run_as_written()
  Stdin.after(1s, "\r")
  Stdin.after(2s, "q")
  expect main() == 0 and Terminal.mode is :normal
  expect Stdout.out.contains("Brick")
}

test "Ctrl-C isn't a success" {
  run_as_written()
  Stdin.after(1s, "\x03")
  expect main() == 130
}

test "the terminal is put back after SIGTERM" {
  run_as_written()  // If the signal were lost, the program would rightly keep running.
  Signals.after(1s, :term)
  _ = main()
  expect Terminal.mode is :normal and Signals.exit_signal == :term
}

test "it says so if there's no terminal" {
  Terminal.attached = false
  expect main() == 1 and Log.lines.any(line => line.contains("can't use the terminal"))
}

// Starts a match, and returns all that the program drew.
fn first_wall() -> List<u8> {
  start = Stdout.out.size
  Stdin.after(1s, "\r")
  Stdin.after(2s, "q")
  expect main() == 0
  copy Stdout.out[start..]
}

test "each run starts on a different footing" {
  run_as_written()
  expect first_wall() != first_wall()
}

test "a key that comes right behind Esc isn't lost" {
  run_as_written()
  Stdin.after(1s, "\x1bq")
  Stdin.after(2s, "\x03")
  expect main() == 0
}

test "in a match, q and then y quits" {
  run_as_written()
  Stdin.after(1s, "\r\rq")
  Stdin.after(3s, "y")
  expect main() == 0 and Terminal.mode is :normal
  expect Stdout.out.contains("Quit and lose this match?")
}

fn resize_after(time: Duration, columns: Int, rows: Int) {
  Terminal.after(time, columns, rows)
  Signals.after(time, :winch)
}

test "y or Ctrl-C ends the program at a question, which stays in a window of any size" {
  run_as_written()
  (key, code) = each(("y", 0), ("\x03", 130))
  Stdin.after(1s, "\r\r")
  resize_after(2s, 60, 20)
  Stdin.after(3s, "q")
  if each(false, true) { resize_after(4s, 78, 22) }
  Stdin.after(5s, key)
  expect main() == code and Terminal.mode is :normal
  (_, since_small) = Stdout.out.cut_bytes("Enlarge")
  expect since_small is some(drawn) and drawn.contains("Quit and lose this match?")
}

test "a signal ends the program at a question" {
  run_as_written()
  Stdin.after(1s, "\r\rq")
  Signals.after(2s, :term)
  _ = main()
  expect Terminal.mode is :normal and Signals.exit_signal == :term
  expect Stdout.out.contains("Quit and lose this match?")
}

test "a practice outlasts Alt-w, and an arrow key whose bytes come 60 ms apart" {
  run_as_written()
  Stdin.after(1s, "h\r" + keys_to_finish_wall(18) + "rp")
  Stdin.after(2s, "\x1bw")
  Stdin.after(3s, "\x1b")
  Stdin.after(3s + 60ms, "[")
  Stdin.after(3s + 120ms, "C")
  Stdin.after(4s, "q")
  Stdin.after(5s, "y")
  expect main() == 0 and Stdout.out.contains("Quit and lose this practice?")
}
