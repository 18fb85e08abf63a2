// What the screen shows.
import extra/term_ui as ui
import ./app { App }
import ./view/flights
import ./view/header
import ./view/ink
import ./view/orders
import ./view/sheet

pub fn show(edit app: App) {
  ui.intercept_keys(event => {
    :key(key, :plain) = event else return false
    if key == :char('q') { ui.quit() } else { app.press(key) }
    true
  })

  draw(app)
}

fn draw(app: App) {
  known = app.case.game.records()
  header.show(app.case)
  flights.filters(app.desk, known)
  ui.row(height: :fill, () => {
    flights.list(app.desk, known)
    ui.column(width: :fill, () => sheet.panel(app.desk, known))
  })

  ink.key_line([
    ("Enter", "open"),
    ("Space", "mark"),
    ("n", "now"),
    ("s", "search"),
    ("w", "wait"),
    ("q", "quit"),
  ])
  if app.page is :ordering(order) { orders.dialog(app.case.game, order) }
  if app.page is :report { orders.report_dialog(app.case.game) }
}
