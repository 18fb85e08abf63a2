// Passes the terminal's keys and timers to the App, and then has the view draw it.
import extra/term_ui as ui
import extra/tui { Event }
import ./airline { Airline }
import ./app { App }
import ./view
import ./view/window

const time_per_replayed_minute = 40ms

// term_ui calls this several times for each key, timer or resize, and paints the last as a frame.
pub fn handle_and_draw(edit app: App) {
  claim never uses App.open except [App.press]

  // No page looks ahead by flying the planes on a copy of the case.
  claim never uses Airline.run_for except [App.press]

  // Nothing presses a key or quits, except as `take_key` claims.
  claim never uses App.press except [take_key]
  claim never uses ui.quit except [take_key]

  // Nothing times the ending, except as `time_ending` claims.
  claim never uses App.run_stopwatch except [time_ending]

  ui.with_size((columns, rows) => {
    has_room = window.has_room(columns, rows)
    time_ending(edit app, has_room)
    ui.intercept_keys(event => take_key(edit app, event, has_room))

    // A replay waits while it's covered, so that it can't lead to an ending that isn't seen.
    is_replaying = app.play?.page is some(:passing(_, _)) and not is_covered(app, has_room)
    if is_replaying and ui.every("replay", time_per_replayed_minute) { app.tick() }

    view.show(app, columns, rows)
  })
}

fn is_covered(app: App, has_room: Bool) -> Bool { app.is_asking or not has_room }

// Runs the App's stopwatch while the ending is in view, as the top of app.stet explains. This has
// to come before the keys.
fn time_ending(edit app: App, has_room: Bool) {
  claim if app.stopwatch.last_reading is not none {
    app.play?.page is some(:ending) and has_room and not app.is_asking
  }

  // Keys that arrive together are all handled before a frame is drawn, however long that takes. A
  // timer only fires after that frame, so it's a timer that starts the stopwatch.
  is_in_view = app.is_at_ending()
    and not is_covered(app, has_room)
    and (app.stopwatch.is_running() or ui.every("ending drawn", 1ms))
  app.run_stopwatch(ui.elapsed(), is_in_view)
}

// Returns false if the widgets and the event loop should see this event too.
fn take_key(edit app: App, event: Event, has_room: Bool) -> Bool {
  // The App only gets the key that was typed, and never gets it twice.
  claim before App.press(_, pressed, is_shown) {
    event == :key(pressed, :plain) and is_shown == has_room
  }

  claim App.press.calls.size <= 1
  claim if not app.has_quit { ui.quit never called }

  :key(key, mods) = event else return false
  if mods is not :plain {
    app.play_on()
    return false
  }

  was_covered = is_covered(app, has_room)
  app.press(key, has_room)
  if app.has_quit { ui.quit() }

  // A page of text scrolls by itself, so it has to see these too.
  was_covered or key is not :up | :down | :page_up | :page_down | :home | :end
}
