import ./cases
import ./helpers { small_airline_at }

fn flights(desk: Desk, known: Records) -> List<Int> {
  desk.rows(known).map(at => known.legs[at].flight)
}

test "an island's filter shows its arrivals and departures" {
  known = small_airline_at(12).records
  var desk = Desk.new(:saturday)
  desk.choose_island(known, :dunna)
  expect flights(desk, known) == [303, 304, 304]
  desk.choose_island(known, none)
  expect desk.rows(known).size == 9
}

test "the dates go round, and between them show every leg once" {
  known = cases.deal(:agent, 1).game.records()
  var desk = Desk.new(:thursday), seen = List<Size>()
  for day in [Day.thursday, :friday, :saturday] {
    expect desk.day == day
      and desk.rows(known).all(at => clock.day_of(known.legs[at].departs) == day)
    seen += desk.rows(known)
    desk.turn_day(known, 1)
  }

  expect desk.day is none and desk.rows(known) == seen and seen.size == known.legs.size
  desk.turn_day(known, -1)
  expect desk.day == :saturday
}

test "the cursor stops at the ends, and keeps its time when the island changes" {
  known = small_airline_at(12).records
  var desk = Desk.new(:saturday)
  desk.move_by(known, -5)
  expect desk.selected_leg(known) == 0
  desk.move_by(known, 3)
  desk.choose_island(known, :dunna)
  expect desk.selected_leg(known) == 4
  desk.move_by(known, 99)
  expect desk.selected_leg(known) == 6
}

test "a filter that shows nothing has nothing to move to, open or mark" {
  known = small_airline_at(12).records
  var desk = Desk.new(:saturday)
  desk.choose_island(known, :hask)
  desk.move_by(known, 1)
  desk.open_sheet(known)
  desk.toggle_mark(known)
  expect desk.selected_leg(known) is none and desk.opened.is_empty() and desk.marked.is_empty()
}

test "the next plane to leave can be marked, but has no sheet to open" {
  known = small_airline_at(12).records
  var desk = Desk.new(:saturday)
  desk.go_to(known, clock.today.at(12))
  desk.open_sheet(known)
  desk.toggle_mark(known)
  expect desk.opened.is_empty() and desk.marked.keys() == [7]
  desk.toggle_mark(known)
  desk.move_by(known, -1)
  desk.open_sheet(known)
  expect desk.opened.keys() == [6] and desk.marked.is_empty()
}
