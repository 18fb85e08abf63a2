import ./cases
import ./helpers { small_airline_at }

fn flights(desk: Desk, known: Records) -> List<Int> {
  desk.rows(known).map(at => known.legs[at].flight)
}

test "an island's filter shows its arrivals and departures" {
  known = small_airline_at(12).records
  var desk = Desk.new(:saturday)
  desk.choose_island(known, :dunna)
  expect flights(desk, known) == [303, 304, 304]
  desk.choose_island(known, none)
  expect desk.rows(known).size == 9
}

test "the dates go round, and between them show every leg once" {
  known = cases.deal(:agent, 1).game.records()
  var desk = Desk.new(:thursday), seen = List<Size>()
  for day in [Day.thursday, :friday, :saturday] {
    expect desk.day == day
      and desk.rows(known).all(at => clock.day_of(known.legs[at].departs) == day)
    seen += desk.rows(known)
    desk.turn_day(known, 1)
  }

  expect desk.day is none and desk.rows(known) == seen and seen.size == known.legs.size
  desk.turn_day(known, -1)
  expect desk.day == :saturday
}

test "the cursor stops at the ends, and keeps its time when the island changes" {
  known = small_airline_at(12).records
  var desk = Desk.new(:saturday)
  desk.move_by(known, -5)
  expect desk.selected_leg(known) == 0
  desk.move_by(known, 3)
  desk.choose_island(known, :dunna)
  expect desk.selected_leg(known) == 4
  desk.move_by(known, 99)
  expect desk.selected_leg(known) == 6
}

test "a filter that shows nothing has nothing to move to, open or mark" {
  known = small_airline_at(12).records
  var desk = Desk.new(:saturday)
  desk.choose_island(known, :hask)
  desk.move_by(known, 1)
  desk.open_sheet(known)
  desk.toggle_mark(known)
  expect desk.selected_leg(known) is none and desk.opened.is_empty() and desk.marks.is_empty()
}

test "the next plane to leave can be marked, but has no sheet to open" {
  known = small_airline_at(12).records
  var desk = Desk.new(:saturday)
  desk.go_to_time(known, clock.today.at(12))
  desk.open_sheet(known)
  desk.toggle_mark(known)
  expect desk.opened.is_empty() and desk.marks.keys() == [Mark { bag: 0, leg: 7 }]
  desk.toggle_mark(known)
  desk.move_by(known, -1)
  desk.open_sheet(known)
  expect desk.opened.keys() == [6] and desk.marks.is_empty()
}

test "a mark is for the pencil's bag alone" {
  known = small_airline_at(12).records
  var desk = Desk.new(:saturday)
  desk.take_next_pencil(known)
  for steps in [5, -3] {
    desk.move_by(known, steps)
    desk.toggle_mark(known)
  }

  desk.take_next_pencil(known)
  desk.toggle_mark(known)
  expect desk.marked_bags(known, 2) == [0, 1] and desk.marked_bags(known, 5) == [1]
  desk.toggle_mark(known)
  expect desk.marked_legs(known, 0).is_empty() and desk.marked_legs(known, 1) == [2, 5]
}
