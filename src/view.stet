// What the screen shows. Keys go to the App, and the pages in view/ only read it.
import extra/term_ui as ui
import extra/tui { Event }
import ./airline { Airline }
import ./app { App }
import ./play { Play }
import ./view/chart
import ./view/ending
import ./view/flights
import ./view/header
import ./view/ink
import ./view/orders
import ./view/papers
import ./view/question
import ./view/sheet
import ./view/title

const time_per_replayed_minute = 40ms

pub fn show(edit app: App) {
  claim never uses App.open except [App.press]

  // No page looks ahead by flying the planes on a copy of the case.
  claim never uses Airline.run_for except [App.press]

  // Only the App decides to quit.
  claim never uses ui.quit except [take_key]

  ui.intercept_keys(event => take_key(edit app, event))

  // A replay waits while it's covered, so that it can't lead to an ending that isn't seen.
  is_replaying = app.play?.page is some(:passing(_, _)) and not app.is_asking
  if is_replaying and ui.every("replay", time_per_replayed_minute) { app.tick() }

  play = app.play else return title.page(app.level, app.number)
  draw(play)
  if app.is_asking { question.dialog(play.case) }
}

// Returns false if the widgets and the event loop should see this event too.
fn take_key(edit app: App, event: Event) -> Bool {
  // The App only gets the key that was typed, and never gets it twice.
  claim before App.press(_, pressed) { event == :key(pressed, :plain) }
  claim App.press.calls.size <= 1
  claim if not app.has_quit { ui.quit never called }

  :key(key, mods) = event else return false
  if mods is not :plain {
    app.play_on()
    return false
  }

  was_covered = app.is_asking
  app.press(key)
  if app.has_quit { ui.quit() }

  // A page of text scrolls by itself, so it has to see these too.
  was_covered or key is not :up | :down | :page_up | :page_down | :home | :end
}

fn draw(play: Play) {
  header.show(play.case, play.shown_time())
  match play.page {
    :case_file => {
      has_to_scroll = papers.case_file(play.case)
      var keys: List<(Str, Str)> = [("Enter", "to the records")]
      if has_to_scroll { keys.push(("↑↓", "scroll")) }
      ink.key_line(keys + [("h", "handbook: how to play"), ("q", "quit")])
    }
    :handbook => {
      papers.handbook()
      ink.key_line([("Enter", "to the records"), ("c", "case file"), ("q", "quit")])
    }
    :desk => desk_page(play)
    :ordering(chosen) => {
      desk_page(play)
      orders.dialog(play.case.game, chosen)
    }
    :passing(order, _) => {
      searched = if order is :search(island) { island } else { none }
      title = if searched is some(island) {
        "{island.title} is searching its shed"
      } else {
        "Waiting"
      }

      chart.of_traffic(title, play.case.game.records().legs, play.shown_time(), searched)
      ink.key_line([("Enter", "skip")])
    }
    :report => {
      desk_page(play)
      orders.report_dialog(play.case.game)
    }
    :ending => {
      ending.page(play.case)
      ink.key_line([
        ("n", "new case"),
        ("↑↓", "scroll"),
        ("Esc", "look over the records"),
        ("q", "quit"),
      ])
    }
  }
}

fn desk_page(play: Play) {
  known = play.case.game.records()
  flights.filters(play.desk, known)
  ui.row(height: :fill, () => {
    flights.list(play.desk, known)
    ui.column(width: :fill, () => {
      sheet.panel(play.desk, known)
      chart.of_leg(play.desk.selected_leg(known).map(at => known.legs[at]), play.desk.island)
    })
  })

  var keys: List<(Str, Str)> = [("Enter", "open"), ("Space", "mark"), ("n", "now")]
  if play.case.game.status() is :searching {
    keys += [("s", "search"), ("w", "wait")]
  } else {
    keys.push(("s", "ending"))
  }

  ink.key_line(keys + [("c", "case"), ("h", "handbook"), ("q", "quit")])
}
