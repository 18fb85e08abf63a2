// What follows from the player's pencil marks. It does the sums, and leaves the deducing to the
// player, so it never reads a sheet that's closed.
import ./clock { Minute }
import ./desk { Desk }
import ./handling { Bag, Kg }
import ./islands { Island }
import ./records { Booking, Records }
import ./timetable { Leg, Load }

// Where a bag is, and from when, if its marks are right.
pub data Stop { island: Island, time: Minute }

// With no leg, the bag is still waiting for its booked first departure.
fn stop_after(booking: Booking, flown: Leg?) -> Stop {
  leg = flown else return Stop { island: booking.from, time: booking.departs }
  Stop { island: leg.to, time: leg.lands }
}

pub fn trail_end(place: Desk, known: Records) -> Stop {
  marked = place.marked_legs(known, place.pencil)
  stop_after(place.pencil_bag(known), marked.last().map(at => known.legs[at]))
}

// Where f goes, or why it has no leg to go to from this island.
pub type Lead = leg(Size) | dead_end(DeadEnd)
pub type DeadEnd = no_departure(Island) | all_passed_over(Island)

// Finds the first leg to leave the trail's end that isn't known to have had nothing to account for.
// A closed sheet has no Unexplained, so it's never passed over, which would give it away.
pub fn next_lead(place: Desk, known: Records) -> Lead {
  spec stop = trail_end(place, known)
  claim if result is :leg(at) {
    known.legs.get(at) is some(leg)
      and leaves_from(leg, stop)
      and unexplained(place, known, at) != Load {}
  }

  // An earlier departure has left, its sheet is open, and nothing on it is unexplained.
  spec stops_at = if result is :leg(at) { at } else { known.legs.size }
  claim every at, leg in known.legs {
    if leaves_from(leg, stop) and at < stops_at {
      at < known.sheets.size and place.opened.has(at) and unexplained(place, known, at) == Load {}
    }
  }

  // It only says that no plane leaves if none does, and otherwise that it passed over them all.
  claim if result is :dead_end(why) {
    why
      == if any leg in known.legs { leaves_from(leg, stop) } {
        :all_passed_over(stop.island)
      } else {
        :no_departure(stop.island)
      }
  }

  end = trail_end(place, known)
  var dead_end = DeadEnd.no_departure(end.island)
  for at, leg in known.legs {
    if leg.from != end.island or leg.departs < end.time { continue }
    is_accounted_for = unexplained(place, known, at) is some(rest) and rest.is_zero()
    if not is_accounted_for { return :leg(at) }
    dead_end = :all_passed_over(end.island)
  }

  :dead_end(dead_end)
}

spec fn leaves_from(leg: Leg, stop: Stop) -> Bool {
  leg.from == stop.island and leg.departs >= stop.time
}

// Returns what an opened sheet has beyond the ordinary bags and the ones that are marked on it.
pub fn unexplained(place: Desk, known: Records, at: Size) -> Load? {
  if not place.opened.has(at) { return none }
  bags = known.missing()
  marked = place.marked_bags(known, at)
  pencilled = Load { pieces: marked.size, kg: marked.sum(bag => bags[bag].kg) }
  known.sheets[at].minus(known.ordinary_load(known.legs[at])).minus(pencilled)
}

// Why a marked leg can't be right.
pub type Query =
  | gap(Island)        // The bag was on this other island.
  | too_early(Minute)  // It wasn't there until this time.
  | habit(Minute)      // The crew wouldn't send a stray that reached its shed at this time.
  | sheet(Load)        // No bags could make up what's unexplained.

pub data Entry { leg: Size, query: Query? }

// Returns the pencil's marked legs in order of departure, each compared with the one above it.
pub fn entries(place: Desk, known: Records) -> List<Entry> {
  marked = place.marked_legs(known, place.pencil)
  List.filled_by(marked.size, row => {
    above = marked.get(row - 1).map(earlier => known.legs[earlier])
    Entry { leg: marked[row], query: query_of(place, known, above, marked[row]) }
  })
}

fn query_of(place: Desk, known: Records, above: Leg?, at: Size) -> Query? {
  booking = place.pencil_bag(known)
  route_query(known, booking, above, known.legs[at]) else sheet_query(place, known, at)
}

fn route_query(known: Records, booking: Booking, above: Leg?, leg: Leg) -> Query? {
  stop = stop_after(booking, above)
  if leg.from != stop.island { return :gap(stop.island) }
  if leg.departs < stop.time { return :too_early(stop.time) }

  is_booked_first = leg.flight == booking.flight and leg.departs == booking.departs
  stays_aboard = above is some(flown) and leg.follows(flown)
  if is_booked_first or stays_aboard { return none }

  since = if above is some(flown) { reaches_shed(known.legs, flown) } else { booking.departs }
  if known.crews.at(leg.from).habit.sends_on(leg, since) { none } else { :habit(since) }
}

// If its flight goes on, a bag only reaches the shed as the plane leaves without it.
fn reaches_shed(legs: [Leg], flown: Leg) -> Minute {
  legs.first_where(next => next.follows(flown))?.departs else flown.lands
}

fn sheet_query(place: Desk, known: Records, at: Size) -> Query? {
  rest = try unexplained(place, known, at)
  could_be_bags = rest.is_zero() or (rest.pieces > 0 and rest.kg > 0)
  if could_be_bags { none } else { :sheet(rest) }
}

// Whatever the closed sheets say, every sum and query is the same, and so is the lead for f.
pub proof fn closed_sheets_are_ignored(
  place: Desk,
  known: Records,
  forged: Records,
  above: Leg?,
  at: Size,
) {
  require forged == Records { ..known, sheets: forged.sheets }
  require every opened in place.opened { forged.sheets.get(opened) == known.sheets.get(opened) }

  claim unexplained(place, known, at) == unexplained(place, forged, at)
  claim query_of(place, known, above, at) == query_of(place, forged, above, at)
  claim trail_end(place, known) == trail_end(place, forged)
  claim if next_lead(place, known) returns real and next_lead(place, forged) returns other {
    real == other
  }
}

// A bag lands, and is left there if its flight goes on. No leg that the crew would then really send
// it on is queried for its route.
pub proof fn true_routes_pass(known: Records, booking: Booking, bag: Bag, flown: Leg, leg: Leg) {
  spec landed = bag.after(flown, :carried)
  spec onward =
    known.legs.first_where(next => next.flight == flown.flight and next.from == flown.to)
  spec waiting = if onward is some(next) { landed.after(next, :left_behind) } else { landed }

  require if onward is some(next) { landed.spot is :hold(_) and flown.lands < next.departs }

  claim if waiting.spot is :shed and waiting.is_due_on(leg, known.crews.at(leg.from)) {
    route_query(known, booking, flown, leg) is none
  }
}

// Nor is a sheet that has the ordinary bags, all of the marked ones, and any others.
pub proof fn true_sheets_pass(place: Desk, known: Records, at: Size, others: [Kg]) {
  require at < known.sheets.size <= known.legs.size

  claim if known.ordinary_load(known.legs[at]) returns ordinary
      and place.marked_bags(known, at) returns marked {
    if known.sheets[at].pieces == ordinary.pieces + marked.size + others.size
        and known.sheets[at].kg
          == ordinary.kg + marked.sum(bag => known.missing()[bag].kg) + others.sum() {
      sheet_query(place, known, at) is none
    }
  }
}

// A leg from the trail's end had the ordinary bags, all of the marked ones, and at least one other,
// such as the pencil's own. Then f stops there or sooner.
pub proof fn unmarked_bags_stop_f(place: Desk, known: Records, at: Size, others: [Kg]) {
  require at < known.sheets.size <= known.legs.size, not others.is_empty()

  claim if known.ordinary_load(known.legs[at]) returns ordinary
      and place.marked_bags(known, at) returns marked
      and trail_end(place, known) returns end
      and next_lead(place, known) returns followed {
    if known.legs[at].from == end.island
        and known.legs[at].departs >= end.time
        and known.sheets[at].pieces == ordinary.pieces + marked.size + others.size {
      followed is :leg(first) and first <= at
    }
  }
}
