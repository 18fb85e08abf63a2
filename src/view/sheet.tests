import /src/clock
import /src/helpers { whole_week }
import /src/levels { Level }

fn opened_sheet(known: Records, leg: Leg) -> Text {
  var place = Desk.new(clock.today), session = ui.Session.new((32, height))
  place.go_to_time(known, leg.departs)
  place.open_sheet(known)
  session.render((edit provider) => with ui.View = edit provider { panel(place, known) }).text()
}

// Returns the weight in the row that has this title, if there is one.
fn kg_in_row(sheet: Str, title: Str) -> Int? {
  row = try sheet.replace("│", "").lines().first_where(line => line.starts_with(title))
  (try row.words().last()).to_int()
}

test "the room for strays is what the booked bags really leave" (seed: Int, level: Level) {
  week = whole_week(seed, level)
  known = week.records
  unflown = Records { ..known, sheets: [] }
  for at, leg in known.legs {
    room = leg.limit_kg - week.hold(at).sum(bag => if bag.is_stray { 0 } else { bag.kg })
    shown = kg_in_row(opened_sheet(known, leg), "Room for strays")

    // The player looks ahead by this figure, so every leg today has to have it.
    if shown is not none or clock.day_of(leg.departs) == clock.today { expect shown == room }
    expect kg_in_row(opened_sheet(unflown, leg), "Room for strays") == shown
  }
}
