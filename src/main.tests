// These tests run the real main on a fake terminal. Time is simulated, so waiting takes no time.
import sockets { FakeSignals }
import system { FakeEnv, FakeLog, FakeStdin, FakeStdout }
import unix { FakeTerminal }

with Env = FakeEnv.new(),
  Log = FakeLog.new(),
  Signals = FakeSignals.new(),
  Stdin = FakeStdin { input: [], stays_open: true },
  Stdout, Console = FakeStdout.new(),
  Terminal = FakeTerminal.new()

test "q and y quit a case, and the terminal is put back" {
  // If a key were lost, the program would rightly keep running.
  run_as_written()
  Stdin.after(1s, "\r")
  Stdin.after(2s, "qy")
  expect main() == 0 and Terminal.mode is :normal
  expect Stdout.out.contains("Case file")
}

test "Ctrl-C never asks, and isn't a success" {
  run_as_written()
  Stdin.after(1s, each("", "\r", "\rq") + "\x03")
  expect main() == 130
}

test "the terminal is put back after SIGTERM" {
  run_as_written()  // If the signal were lost, the program would rightly keep running.
  if each(false, true) { Stdin.after(500ms, each("\r", "\rq")) }
  Signals.after(1s, :term)
  _ = main()
  expect Terminal.mode is :normal and Signals.exit_signal == :term
}

test "it says so if there's no terminal" {
  Terminal.attached = false
  expect main() == 1 and Log.lines.any(line => line.contains("can't use the terminal"))
}

test "the command line picks the case" {
  run_as_written()
  Env.arguments = ["--level", "chief", "--case", "77"]
  Stdin.after(1s, "\r")
  Stdin.after(2s, "qy")
  expect main() == 0 and Stdout.out.contains("Chief case 77")
}

test "a level or a number that can't be one is refused" {
  run_as_written()
  Env.arguments = if each(true, false) { ["--level", "pilot"] } else { ["--case", "-1"] }
  expect main() == 2
}
