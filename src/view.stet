// What the screen shows.
import extra/term_ui as ui
import ./app { App }
import ./view/chart
import ./view/ending
import ./view/flights
import ./view/header
import ./view/ink
import ./view/orders
import ./view/papers
import ./view/sheet

const time_per_replayed_minute = 40ms

pub fn show(edit app: App) {
  ui.intercept_keys(event => {
    :key(key, :plain) = event else return false
    if key == :char('q') { ui.quit() } else { app.press(key) }

    // A page of text scrolls by itself, so it has to see these too.
    key is not :up | :down | :page_up | :page_down | :home | :end
  })

  if app.page is :passing(_, _) and ui.every("replay", time_per_replayed_minute) { app.tick() }
  draw(app)
}

fn draw(app: App) {
  header.show(app.case, app.shown_time())
  match app.page {
    :case_file => {
      papers.case_file(app.case)
      ink.key_line([("Enter", "to the records"), ("h", "handbook: how to play"), ("q", "quit")])
    }
    :handbook => {
      papers.handbook()
      ink.key_line([("Enter", "to the records"), ("c", "case file"), ("q", "quit")])
    }
    :desk => desk_page(app)
    :ordering(order) => {
      desk_page(app)
      orders.dialog(app.case.game, order)
    }
    :passing(order, _) => {
      searched = if order is :search(island) { island } else { none }
      title = if searched is some(island) {
        "{island.title} is searching its shed"
      } else {
        "Waiting"
      }

      chart.of_traffic(title, app.case.game.records().legs, app.shown_time(), searched)
      ink.key_line([("Enter", "skip")])
    }
    :report => {
      desk_page(app)
      orders.report_dialog(app.case.game)
    }
    :ending => {
      ending.page(app.case)
      ink.key_line([("↑↓", "scroll"), ("Esc", "look over the records"), ("q", "quit")])
    }
  }
}

fn desk_page(app: App) {
  known = app.case.game.records()
  flights.filters(app.desk, known)
  ui.row(height: :fill, () => {
    flights.list(app.desk, known)
    ui.column(width: :fill, () => {
      sheet.panel(app.desk, known)
      chart.of_leg(app.desk.selected_leg(known).map(at => known.legs[at]), app.desk.island)
    })
  })

  search = if app.case.game.status() is :searching { "search" } else { "ending" }
  ink.key_line([
    ("Enter", "open"),
    ("Space", "mark"),
    ("n", "now"),
    ("s", search),
    ("c", "case"),
    ("h", "handbook"),
    ("q", "quit"),
  ])
}
