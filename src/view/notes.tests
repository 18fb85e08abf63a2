import random
import extra/tui { Run }
import /src/helpers { whole_week }
import /src/levels { Level }
import /src/timetable { Load }
import ./sheet

// The notebook, the list and the sheet, one above another.
fn drawn(place: Desk, known: Records, row: Size) -> List<List<Run>> {
  var session = ui.Session.new((80, 60))
  frame = session.render((edit provider) => with ui.View = edit provider {
    page(place, known, row)
    flights.list(place, known)
    sheet.panel(place, known)
  })

  expect not frame.text().contains("…")
  frame.runs()
}

test "nothing that's drawn depends on a sheet that's closed" (seed: Int, level: Level) {
  set_time_limit(120s)
  known = whole_week(seed, level).records
  var rng = random.new(seed), place = Desk.new(clock.today), forged = copy known
  for at in 0..known.legs.size {
    place.go_to_leg(known, at)
    place.take_next_pencil(known)
    if rng.chance(0.2) { place.toggle_mark(known) }
    if rng.chance(0.5) {
      place.open_sheet(known)
    } else {
      forged.sheets[at] = Load { pieces: 20, kg: 300 }
    }
  }

  for row, at in place.marked_legs(known, place.pencil) {
    place.go_to_leg(known, at)
    expect drawn(place, known, row) == drawn(place, forged, row)
  }
}
