// The rules that must always hold, tried on whole weeks.
import random { Rng }
import ./draft
import ./helpers { Week, whole_week }
import ./levels { Level }
import /test/reader

// Returns the records as they stood with up to 49 of the week's last legs still due.
fn before_the_end(week: Week, edit rng: Rng) -> Records {
  sheets = week.records.sheets
  Records { ..week.records, sheets: sheets[..sheets.size - rng.below(50)] }
}

// `marks` has a list of legs for every bag, so this ends up with A's pencil.
fn desk_with(known: Records, marks: [List<Size>], is_opened: fn(Size) -> Bool) -> Desk {
  var place = Desk.new(clock.today)
  for legs in marks {
    for at in legs {
      place.go_to_leg(known, at)
      place.toggle_mark(known)
    }

    place.take_next_pencil(known)
  }

  for at in 0..known.legs.size {
    place.go_to_leg(known, at)
    if is_opened(at) { place.open_sheet(known) }
  }

  place
}

test "true legs from the start are never queried" (seed: Int, level: Level) {
  set_time_limit(120s)
  week = whole_week(seed, level)
  var rng = random.new(seed)
  (known, trails) = (before_the_end(week, edit rng), week.trails())
  marks = trails.map(legs => copy legs.first_items(rng.between(0, 2 * legs.size)))
  var place = desk_with(known, marks, _ => true)
  for legs in marks {
    expect entries(place, known) == legs.map(leg => Entry { leg, query: none })
    place.take_next_pencil(known)
  }

  // What's unexplained is just the missing bags that were aboard and aren't marked.
  for at in 0..known.sheets.size {
    var unmarked = Load {}
    for bag, booking in known.missing() {
      if trails[bag].has(at) and not marks[bag].has(at) { unmarked = unmarked.plus(booking.kg) }
    }

    expect unexplained(place, known, at) == unmarked
  }
}

// The queries as NOTES.md words them, for sheets that are closed. It calls none of the game's
// rules.
fn model_query(known: Records, booking: Booking, above: Leg?, leg: Leg) -> Query? {
  (island, arrived) = (above?.to else booking.from, above?.lands else booking.departs)
  if leg.from != island { return :gap(island) }
  if leg.departs < arrived { return :too_early(arrived) }

  // The booked first leg involves no shed, even if an earlier leg is marked.
  if known.legs.first_where(other => other.flight == booking.flight) == leg { return none }

  // Nor does the leg that the bag's plane flies next.
  flight = known.legs.filter(other => other.flight == (above?.flight else booking.flight))
  onward = flight.get(flight.count(other => other.departs < arrived))
  if onward == leg { return none }

  since = onward?.departs else arrived
  wording = known.crews.by_island[Int(island)].habit.wording
  if reader.is_promised(wording, leg, leg.departs - since) { none } else { :habit(since) }
}

test "any marks get the model's queries, and f's leg is the earliest" (seed: Int, level: Level) {
  set_time_limit(120s)
  var rng = random.new(seed)
  known = draft.airline(edit rng, level).records
  for bag, booking in known.missing() {
    // Most of these lead on from the last, since legs that are picked at random would all be gaps.
    var legs = List<Size>(), island = booking.from, time = booking.departs
    for at, leg in known.legs {
      if not rng.chance(if leg.from == island and leg.departs > time - 30 { 0.5 } else { 0.01 }) {
        continue
      }

      legs.push(at)
      (island, time) = (leg.to, leg.lands)
    }

    var place = desk_with(known, List.filled(known.missing().size, legs), _ => false)
    for _ in 0..bag { place.take_next_pencil(known) }
    var above: Leg? = none, expected = List<Entry>()
    for at in legs {
      expected.push(Entry { leg: at, query: model_query(known, booking, above, known.legs[at]) })
      above = known.legs[at]
    }

    expect entries(place, known) == expected

    // Every sheet is closed, so f passes over none.
    later = known.legs.filter(leg => leg.from == island and leg.departs >= time)
    match next_lead(place, known) {
      :leg(at) => expect known.legs[at] == later.min_by(leg => leg.departs)
      :dead_end(why) => expect later.is_empty() and why == :no_departure(island)
    }
  }
}

fn all_legs(known: Records) -> List<Size> { List.filled_by(known.legs.size, at => at) }

// Returns the departures from the trail's end, at or after its time.
fn later_departures(place: Desk, known: Records) -> List<Size> {
  end = trail_end(place, known)
  all_legs(known)
    .filter(at => known.legs[at].from == end.island and known.legs[at].departs >= end.time)
}

test "with right marks, f never passes over a leg that the bag flew" (seed: Int, level: Level) {
  set_time_limit(120s)
  week = whole_week(seed, level)
  var rng = random.new(seed)
  (known, trails) = (before_the_end(week, edit rng), week.trails())

  // The marks are right, but they may skip legs, or be on legs that are due.
  marks =
    trails.map(legs => legs.first_items(rng.between(0, legs.size)).filter(_ => rng.chance(0.8)))
  var place = desk_with(known, marks, _ => true)
  for flown in trails {
    // It goes on from wherever it stops, by marking the next leg that the bag really flew.
    while later_departures(place, known).first_where(at => flown.has(at)) is some(next) {
      expect next_lead(place, known) is :leg(at) and at <= next
      place.go_to_leg(known, next)
      place.toggle_mark(known)
    }

    place.take_next_pencil(known)
  }
}

// The model goes by the bags that really flew, and does no sums on the sheets.
test "with any marks and open sheets, f stops where the model does" (seed: Int, level: Level) {
  set_time_limit(120s)
  week = whole_week(seed, level)
  var rng = random.new(seed)
  (known, trails) = (before_the_end(week, edit rng), week.trails())
  legs = all_legs(known)
  opened = legs.filter(at => at < known.sheets.size and rng.chance(0.9))
  marks = trails.map(flown => {
    until = rng.below(legs.size)
    legs[..until].filter(at => rng.chance(if flown.has(at) { 0.8 } else { 0.05 }))
  })

  var place = desk_with(known, marks, at => opened.has(at))
  for _ in marks {
    later = later_departures(place, known)
    stop = later.first_where(at => {
      var aboard = Load {}, marked = Load {}
      for bag, booking in known.missing() {
        if trails[bag].has(at) { aboard = aboard.plus(booking.kg) }
        if marks[bag].has(at) { marked = marked.plus(booking.kg) }
      }

      not opened.has(at) or aboard != marked
    })

    island = trail_end(place, known).island
    why: DeadEnd = if later.is_empty() { :no_departure(island) } else { :all_passed_over(island) }
    expect next_lead(place, known) == if stop is some(at) { :leg(at) } else { :dead_end(why) }
    place.take_next_pencil(known)
  }
}

test "f passes over a sheet only if it's open and both figures are zero" {
  (rest, is_opened) = (Load { pieces: each(-1..=1), kg: each(-1..=1) }, each(false, true))
  var known = helpers.small_airline_at(12).records
  known.sheets[0] = Load { pieces: 1 + rest.pieces, kg: 8 + rest.kg }
  followed = next_lead(desk_with(known, [[], []], _ => is_opened), known)
  expect followed == :leg(if is_opened and rest == Load {} { 7 } else { 0 })
}

test "a sheet is queried unless both figures are zero, or both are above it" {
  rest = Load { pieces: each(-1..=1), kg: each(-1..=1) }
  var known = helpers.small_airline_at(12).records
  known.sheets[0] = Load { pieces: 2 + rest.pieces, kg: 28 + rest.kg }
  query = entries(desk_with(known, [[0], []], _ => true), known)[0].query
  if rest == Load {} or rest == Load { pieces: 1, kg: 1 } {
    expect query is none
  } else {
    expect query == :sheet(rest)
  }
}
