// These tests run the real main on a fake terminal. Time is simulated, so waiting takes no time.
import sockets { FakeSignals }
import system { FakeEnv, FakeLog, FakeStdin, FakeStdout }
import unix { FakeTerminal }
import extra/tui

with Env = FakeEnv.new(),
  Log = FakeLog.new(),
  Signals = FakeSignals.new(),
  Stdin = FakeStdin { input: [], stays_open: true },
  Stdout, Console = FakeStdout.new(),
  Terminal = FakeTerminal.new()

// What was on the terminal just before the program left the full screen.
fn last_screen() -> Text {
  var pane = tui.Pane.new(80, 24, 0)
  _ = pane.push(Stdout.out.cut_bytes("\x1b[?1049l").0)
  pane.frame(0).text()
}

test "q quits, and the terminal is put back" {
  // If the q were lost, the program would rightly keep running.
  run_as_written()
  Stdin.after(2s, "q")
  expect main() == 0 and Terminal.mode is :normal
  expect Stdout.out.contains("Outlook")
}

test "Ctrl-C isn't a success" {
  run_as_written()
  Stdin.after(1s, "\x03")
  expect main() == 130
}

test "the terminal is put back after SIGTERM" {
  run_as_written()  // If the signal were lost, the program would rightly keep running.
  Signals.after(1s, :term)
  _ = main()
  expect Terminal.mode is :normal and Signals.exit_signal == :term
}

test "it says so if there's no terminal" {
  Terminal.attached = false
  expect main() == 1 and Log.lines.any(line => line.contains("can't use the terminal"))
}

test "the options choose the exercise, the staff and the pace" {
  run_as_written()
  Env.arguments = ["--exercise", "7", "--staff", "2", "--pace", "1s"]
  Stdin.after(3500ms, "q")
  expect main() == 0
  for part in ["#7", "1 of 2 staff", "06:03 running"] { expect last_screen().contains(part) }
}

test "a look at the flight list stops the minute, and doesn't restart it" {
  run_as_written()
  (time, clock) = each((900ms, "06:00"), (1100ms, "06:01"), (5900ms, "06:01"), (6100ms, "06:02"))
  Stdin.after(4s, "f")
  Stdin.after(24s, "f")
  Stdin.after(24s + time, "q")
  expect main() == 0 and last_screen().contains("{clock} running")
}

test "an option that's out of range is refused" {
  Env.arguments = [each("--staff=0", "--staff=7", "--pace=0s", "--exercise=-1")]
  expect main() == 2
}
