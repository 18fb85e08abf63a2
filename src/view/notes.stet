// The notebook's page: one bag's marked legs, and where they lead.
import extra/term_ui as ui
import /src/clock
import /src/desk { Desk }
import /src/notebook
import /src/records { Records }
import ./flights
import ./ink { run }
import ./papers

pub fn page(place: Desk, known: Records, chosen: Size) {
  ui.panel("Notebook", height: :fill, padding: (1, 0), () => {
    ink.line([
      run(flights.pencil_text(place, known), ink.suitcase),
      run(", booked on {papers.trip_text(place.pencil_bag(known))}"),
    ])
    ui.column(height: :fill, () => marked_legs(place, known, chosen))
    end = notebook.trail_end(place, known)
    ink.line([
      run("Trail ends ", ink.strong),
      run("at {end.island.title}, {clock.day_and_time_text(end.time)}"),
    ])
  })
}

fn marked_legs(place: Desk, known: Records, chosen: Size) {
  legs = place.marked_legs(known, place.pencil)
  if legs.is_empty() {
    return ui.label("No legs yet. At the desk, Space marks one for this bag.", style: ink.faint)
  }

  ui.label(flights.headings, style: ink.faint)
  flights.scrolling_rows(legs.size, chosen, row => flights.leg_row(place, known, legs[row]))
}
