// What the screen shows.
import extra/term_ui as ui
import ./app { App }
import ./view/ending
import ./view/flights
import ./view/header
import ./view/ink
import ./view/orders
import ./view/papers
import ./view/sheet

pub fn show(edit app: App) {
  ui.intercept_keys(event => {
    :key(key, :plain) = event else return false
    if key == :char('q') { ui.quit() } else { app.press(key) }

    // A page of text scrolls by itself, so it has to see these too.
    key is not :up | :down | :page_up | :page_down | :home | :end
  })

  draw(app)
}

fn draw(app: App) {
  header.show(app.case)
  match app.page {
    :case_file => {
      papers.case_file(app.case)
      ink.key_line([("Enter", "to the records"), ("h", "handbook: how to play"), ("q", "quit")])
    }
    :handbook => {
      papers.handbook()
      ink.key_line([("Enter", "to the records"), ("c", "case file"), ("q", "quit")])
    }
    :desk => desk_page(app)
    :ordering(order) => {
      desk_page(app)
      orders.dialog(app.case.game, order)
    }
    :report => {
      desk_page(app)
      orders.report_dialog(app.case.game)
    }
    :ending => {
      ending.page(app.case)
      ink.key_line([("↑↓", "scroll"), ("Esc", "look over the records"), ("q", "quit")])
    }
  }
}

fn desk_page(app: App) {
  known = app.case.game.records()
  flights.filters(app.desk, known)
  ui.row(height: :fill, () => {
    flights.list(app.desk, known)
    ui.column(width: :fill, () => sheet.panel(app.desk, known))
  })

  search = if app.case.game.status() is :searching { "search" } else { "ending" }
  ink.key_line([
    ("Enter", "open"),
    ("Space", "mark"),
    ("n", "now"),
    ("s", search),
    ("c", "case"),
    ("h", "handbook"),
    ("q", "quit"),
  ])
}
