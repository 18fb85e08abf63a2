// What the screen shows. Keys go to the App, and the pages in view/ only read it.
import extra/term_ui as ui
import extra/tui { Event }
import ./airline { Airline }
import ./app { App }
import ./play { Play }
import ./view/chart
import ./view/ending
import ./view/flights
import ./view/header
import ./view/ink
import ./view/notes
import ./view/orders
import ./view/papers
import ./view/question
import ./view/sheet
import ./view/title
import ./view/window

const time_per_replayed_minute = 40ms

pub fn show(edit app: App) {
  claim never uses App.open except [App.press]

  // No page looks ahead by flying the planes on a copy of the case.
  claim never uses Airline.run_for except [App.press]

  // Nothing presses a key or quits, except as `take_key` claims.
  claim never uses App.press except [take_key]
  claim never uses ui.quit except [take_key]

  // Nothing times the ending, except as `watch_ending` claims.
  claim never uses App.time_ending except [watch_ending]
  claim never uses Play.add_ending_time except [watch_ending]

  ui.with_size((columns, rows) => {
    has_room = window.has_room(columns, rows)
    watch_ending(edit app, has_room)
    ui.intercept_keys(event => take_key(edit app, event, has_room))

    // A replay waits while it's covered, so that it can't lead to an ending that isn't seen.
    is_replaying = app.play?.page is some(:passing(_, _)) and not is_covered(app, has_room)
    if is_replaying and ui.every("replay", time_per_replayed_minute) { app.tick() }

    // A page that isn't drawn forgets how far it was scrolled, so it's given no rows instead.
    ui.column(height: if has_room { :fill } else { :fixed(0) }, () => {
      if app.play is some(play) { draw(play) } else { title.page(app.level, app.number) }
    })

    if app.play is some(play) and app.is_asking {
      if has_room { question.dialog(play.case) } else { question.unframed(play.case) }
    } else if not has_room {
      window.notice(columns, rows)
    } else if app.play is some(play) {
      draw_dialog(play)
    }
  })
}

fn is_covered(app: App, has_room: Bool) -> Bool { app.is_asking or not has_room }

// Runs the ending's clock while it's on the screen. This has to come before the keys.
fn watch_ending(edit app: App, has_room: Bool) {
  claim if app.ending_timed_at is not none {
    app.play?.page is some(:ending) and has_room and not app.is_asking
  }

  // Keys that arrive together are all handled before a frame is drawn, however long that takes. A
  // timer only fires after that frame, so it's a timer that starts the clock.
  is_in_view = app.play?.page is some(:ending)
    and not is_covered(app, has_room)
    and (app.ending_timed_at is not none or ui.every("ending drawn", 1ms))
  app.time_ending(ui.elapsed(), is_in_view)
}

// Returns false if the widgets and the event loop should see this event too.
fn take_key(edit app: App, event: Event, has_room: Bool) -> Bool {
  // The App only gets the key that was typed, and never gets it twice.
  claim before App.press(_, pressed, is_shown) {
    event == :key(pressed, :plain) and is_shown == has_room
  }

  claim App.press.calls.size <= 1
  claim if not app.has_quit { ui.quit never called }

  :key(key, mods) = event else return false
  if mods is not :plain {
    app.play_on()
    return false
  }

  was_covered = is_covered(app, has_room)
  app.press(key, has_room)
  if app.has_quit { ui.quit() }

  // A page of text scrolls by itself, so it has to see these too.
  was_covered or key is not :up | :down | :page_up | :page_down | :home | :end
}

fn draw(play: Play) {
  header.show(play.case, play.shown_time())
  match play.page {
    :case_file => {
      has_to_scroll = papers.case_file(play.case)
      paper_keys(has_to_scroll, ("h", "handbook: how to play"))
    }
    :handbook => {
      has_to_scroll = papers.handbook()
      paper_keys(has_to_scroll, ("c", "case file"))
    }
    :desk | :ordering(_) | :report => desk_page(play)
    :notebook(row) => {
      notes.page(play.desk, play.case.game.records(), row)
      keys_or_dead_end(play, [
        ("↑↓", "choose"),
        ("Enter", "go"),
        ("Space", "rub out"),
        ("b", "pencil"),
        ("f", "follow"),
        ("Esc", "desk"),
        ("q", "quit"),
      ])
    }
    :passing(order, _) => {
      searched = if order is :search(island) { island } else { none }
      title = if searched is some(island) {
        "{island.title} is searching its shed"
      } else {
        "Waiting"
      }

      chart.of_traffic(title, play.case.game.records().legs, play.shown_time(), searched)
      ink.key_line([("Enter", "skip")])
    }
    :ending => {
      ending.page(play.case, play.tally)
      ink.key_line([
        ("n", "new case"),
        ("↑↓", "scroll"),
        ("Esc", "look over the records"),
        ("q", "quit"),
      ])
    }
  }
}

fn paper_keys(has_to_scroll: Bool, other_paper: (Str, Str)) {
  var keys: List<(Str, Str)> = [("Enter", "to the records")]
  if has_to_scroll { keys.push(("↑↓", "scroll")) }
  ink.key_line(keys + [other_paper, ("q", "quit")])
}

fn draw_dialog(play: Play) {
  if play.page is :ordering(chosen) { orders.dialog(play.case.game, chosen) }
  if play.page is :report { orders.report_dialog(play.case.game) }
}

fn desk_page(play: Play) {
  known = play.case.game.records()
  flights.filters(play.desk, known)
  ui.row(height: :fill, () => {
    flights.list(play.desk, known)
    ui.column(width: :fill, () => {
      sheet.panel(play.desk, known)
      chart.of_leg(play.desk.selected_leg(known).map(at => known.legs[at]), play.desk.island)
    })
  })

  var keys: List<(Str, Str)> = [("Enter", "open"), ("Space", "mark"), ("n", "now")]
  if play.case.game.status() is :searching {
    keys += [("s", "search"), ("w", "wait")]
  } else {
    keys.push(("s", "ending"))
  }

  keys_or_dead_end(play, keys + [("c", "case"), ("h", "handbook"), ("q", "quit")])
}

fn keys_or_dead_end(play: Play, keys: [(Str, Str)]) {
  dead_end = play.dead_end else return ink.key_line(keys)
  message = match dead_end {
    :no_departure(island) => "No later plane leaves {island.title}."
    :all_passed_over(island) => "No later plane could have taken it from {island.title}."
  }

  ui.label(" {message}", style: ink.bad)
}
