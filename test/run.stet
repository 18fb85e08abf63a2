// Wins a case in the built program, PROGRAM, on a terminal of its own. The case was solved by hand
// from the screen, so this also fails if a change makes a number deal a different case.
import exec
import net
import tasks
import extra/tui
import ./keys { end, enter, esc, space }

// What to type, and what the screen then shows.
const steps: List<(Text, Text)> = [
  ("", "open case 2027"),
  (enter, "Mrs Okafor's battered suitcase"),
  ("{enter}4{end}{enter}", "Dunna → Fenn  18:33  +2 +43"),
  ("f{space}t", "Trail ends at"),
  ("q", "Quit Agent case 2027?"),
  ("{enter}t0s{enter}", "Choose one of these orders."),
  ("w{enter}", "The ship sails in 3 hours"),

  // Esc skips the replay, and each n is too soon to put the case away.
  ("{enter}s5{enter}{esc}nn", "Found at the first search!"),
  ("", "0 of its 8 legs, and 1 that it didn't fly."),  // Its booked first leg left it behind.
]

// Plays the program's output on `screen`, which is a terminal emulator, until that shows `text`.
fn wait_for(terminal: net.Conn, edit screen: tui.Pane, text: Str) {
  while not screen.frame(0).text().contains(text) {
    output = tasks.limit_waits(10s, () => terminal.next()) catch _ { none }
    _ = screen.push(output else panic("it didn't show {text}, but {screen.frame(0).text()}"))
  }
}

fn main() {
  program = Env.get("PROGRAM") else panic("PROGRAM isn't set")
  options = exec.Start {
    input: :terminal,
    output: :terminal,
    rows: 24,
    columns: 80,
    input_permit: exec.any_input(),
  }

  :started(child) =
    exec.start("{program} --level agent --case 2027", options) else panic("it didn't start")
  terminal = Exec.stream(child, :input) else panic("it has no terminal")
  var screen = tui.Pane.new(80, 24, 0)
  for (keys, expected) in steps {
    terminal.add(keys.bytes)
    wait_for(terminal, edit screen, expected)
  }

  _ = tasks.sleep(3s)  // Until the ending has been up for a second, q would ask.
  terminal.add("q".bytes)

  // Read to the end, since it can't end while the terminal's buffer is full.
  while tasks.limit_waits(10s, () => terminal.next()) is not none {}
  if not exec.wait_for_end(child) is :exited(0) { panic("it didn't end cleanly") }
}
