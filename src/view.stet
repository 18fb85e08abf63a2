// What the screen shows. Keys go to the App, and the pages in view/ only read it.
import extra/term_ui as ui
import ./airline { Airline }
import ./app { App }
import ./play { Play }
import ./view/chart
import ./view/ending
import ./view/flights
import ./view/header
import ./view/ink
import ./view/orders
import ./view/papers
import ./view/sheet
import ./view/title

const time_per_replayed_minute = 40ms

pub fn show(edit app: App) {
  claim never uses App.open except [App.press]

  // No page looks ahead by flying the planes on a copy of the case.
  claim never uses Airline.run_for except [App.press]

  ui.intercept_keys(event => {
    // The App only gets the key that was typed, and never gets it twice.
    claim before App.press(_, pressed) { event == :key(pressed, :plain) }
    claim App.press.calls.size <= 1

    :key(key, :plain) = event else return false
    if key == :char('q') { ui.quit() } else { app.press(key) }

    // A page of text scrolls by itself, so it has to see these too.
    key is not :up | :down | :page_up | :page_down | :home | :end
  })

  if app.play?.page is some(:passing(_, _)) and ui.every("replay", time_per_replayed_minute) {
    app.tick()
  }

  if app.play is some(play) { draw(play) } else { title.page(app.level, app.number) }
}

fn draw(play: Play) {
  header.show(play.case, play.shown_time())
  match play.page {
    :case_file => {
      has_to_scroll = papers.case_file(play.case)
      var keys: List<(Str, Str)> = [("Enter", "to the records")]
      if has_to_scroll { keys.push(("↑↓", "scroll")) }
      ink.key_line(keys + [("h", "handbook: how to play"), ("q", "quit")])
    }
    :handbook => {
      papers.handbook()
      ink.key_line([("Enter", "to the records"), ("c", "case file"), ("q", "quit")])
    }
    :desk => desk_page(play)
    :ordering(chosen) => {
      desk_page(play)
      orders.dialog(play.case.game, chosen)
    }
    :passing(order, _) => {
      searched = if order is :search(island) { island } else { none }
      title = if searched is some(island) {
        "{island.title} is searching its shed"
      } else {
        "Waiting"
      }

      chart.of_traffic(title, play.case.game.records().legs, play.shown_time(), searched)
      ink.key_line([("Enter", "skip")])
    }
    :report => {
      desk_page(play)
      orders.report_dialog(play.case.game)
    }
    :ending => {
      ending.page(play.case)
      ink.key_line([
        ("n", "new case"),
        ("↑↓", "scroll"),
        ("Esc", "look over the records"),
        ("q", "quit"),
      ])
    }
  }
}

fn desk_page(play: Play) {
  known = play.case.game.records()
  flights.filters(play.desk, known)
  ui.row(height: :fill, () => {
    flights.list(play.desk, known)
    ui.column(width: :fill, () => {
      sheet.panel(play.desk, known)
      chart.of_leg(play.desk.selected_leg(known).map(at => known.legs[at]), play.desk.island)
    })
  })

  var keys: List<(Str, Str)> = [("Enter", "open"), ("Space", "mark"), ("n", "now")]
  if play.case.game.status() is :searching {
    keys += [("s", "search"), ("w", "wait")]
  } else {
    keys.push(("s", "ending"))
  }

  ink.key_line(keys + [("c", "case"), ("h", "handbook"), ("q", "quit")])
}
