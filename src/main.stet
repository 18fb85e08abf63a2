// suitcase [--level LEVEL] [--case NUMBER]
//
// Plays The Wandering Suitcase on the terminal.
import cli
import io
import screen_io { ScreenIo }
import terminal
import extra/term_ui as ui
import ./app { App }
import ./events
import ./levels { Level }

// Search an island airline's load sheets for a lost bag.
data Options {
  level: Level = :trainee,  // the level to offer first
  number: Size?,            // play this case, and not a random one
}

Options is cli.Cli { level as "--level", number as "--case NUMBER" }

// How long the program has to finish after a signal such as SIGTERM.
const time_to_stop = 5s

// Takes over the terminal, runs the view until it ends, and then puts the terminal back.
fn run_on_screen(edit app: App) -> ui.Ending {
  (ending, received) = terminal.full_screen(time_to_stop, screen => with ScreenIo = screen.io() {
    ui.run(
      edit app,
      ui.Options { uses_mouse: false, uses_alt: false },
      (edit draft, edit provider) => with ui.View = edit provider {
        events.handle_and_draw(edit draft)
      },
    )
  })

  // If a signal stopped the program, it exits by that signal once main has returned.
  if received is some(signal) { Signals.exit_with_signal(signal) }
  ending
}

fn main() -> u8 {
  options = cli.read<Options>("suitcase") catch e { return cli.report(e) }
  var app = App.new(options.level, options.number, Random.below(Int.max_value()))
  ending = run_on_screen(edit app) catch e {
    return io.report(1, "suitcase: can't use the terminal: {e}")
  }

  match ending {
    :quit => 0
    :interrupted => 130  // as a shell reports Ctrl-C
  }
}
