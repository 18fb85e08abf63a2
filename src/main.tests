// These tests run the real main on a fake terminal. Time is simulated, so waiting takes no time.
import sockets { FakeSignals }
import system { FakeEnv, FakeLog, FakeStdin, FakeStdout }
import unix { FakeTerminal }
import extra/tui
import /test/keys { ctrl_c, enter }

with Env = FakeEnv.new(),
  Log = FakeLog.new(),
  Signals = FakeSignals.new(),
  Stdin = FakeStdin { input: [], stays_open: true },
  Stdout, Console = FakeStdout.new(),
  Terminal = FakeTerminal.new()

test "q and y quit a case, and the terminal is put back" {
  // If a key were lost, the program would rightly keep running.
  run_as_written()
  Stdin.after(1s, enter)
  Stdin.after(2s, "qy")
  expect main() == 0 and Terminal.mode is :normal
  expect Stdout.out.contains("Case file")
}

test "Ctrl-C never asks, and isn't a success" {
  run_as_written()
  Stdin.after(1s, each(ctrl_c, "{enter}{ctrl_c}", "{enter}q{ctrl_c}"))
  expect main() == 130
}

test "the terminal is put back after SIGTERM" {
  run_as_written()  // If the signal were lost, the program would rightly keep running.
  if each(false, true) { Stdin.after(500ms, each(enter, "{enter}q")) }
  Signals.after(1s, :term)
  _ = main()
  expect Terminal.mode is :normal and Signals.exit_signal == :term
}

// Returns what was on the screen just before the terminal was put back.
fn last_screen() -> Text {
  var screen = tui.Pane.new(80, 24, 0)
  _ = screen.push(Stdout.out.cut_bytes("\x1b[?1049l").0)
  screen.frame(0).text()
}

test "a small window opens no case, and q or Ctrl-C leaves it at once" {
  run_as_written()
  Terminal.columns = 60
  Terminal.rows = 18
  (key, exit_code) = each(("q", 0), (ctrl_c, 130))
  Stdin.after(1s, enter)
  Stdin.after(2s, key)
  expect main() == exit_code and Terminal.mode is :normal
  expect last_screen().trim() == "Needs a window of 80 by 24. This one is 60 by 18."
}

test "a window of one cell can grow to show the title screen" {
  run_as_written()
  Terminal.columns = 1
  Terminal.rows = 1
  Terminal.after(1s, 80, 24)
  Signals.after(1s, :winch)
  Stdin.after(2s, "q")
  expect main() == 0 and last_screen().contains("It won't keep still.") and Log.lines.is_empty()
}

test "it says so if there's no terminal" {
  Terminal.attached = false
  expect main() == 1 and Log.lines.any(line => line.contains("can't use the terminal"))
}

test "the command line picks the case" {
  run_as_written()
  Env.arguments = ["--level", "chief", "--case", "77"]
  Stdin.after(1s, enter)
  Stdin.after(2s, "qy")
  expect main() == 0 and Stdout.out.contains("Chief case 77")
}

test "a level or a number that can't be one is refused" {
  run_as_written()
  Env.arguments = if each(true, false) { ["--level", "pilot"] } else { ["--case", "-1"] }
  expect main() == 2
}
