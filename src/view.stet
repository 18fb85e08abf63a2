// What the screen shows.
import extra/term_ui as ui
import ./app { App }
import ./clock

pub fn show(edit app: App) {
  ui.panel("Flights", () => ui.scroll_list("legs", app.legs.size, i => {
    leg = app.legs[i]
    ui.label(
      "{clock.day_and_time_text(leg.departs)} {leg.flight} {leg.from.title} → {leg.to.title}"
    )
  }))

  if ui.is_pressed(:char('q'), help: "quit") { ui.quit() }
  ui.key_help()
}
