// What follows from the player's pencil marks. It does the sums, and leaves the deducing to the
// player, so it never reads a sheet that's closed.
import ./clock { Minute }
import ./desk { Desk }
import ./islands { Island }
import ./records { Booking, Records }
import ./timetable { Leg, Load }

// Where a bag is, and from when, if its marks are right.
pub data Stop { island: Island, time: Minute }

// With no leg, the bag is still waiting for its booked first departure.
fn stop_after(booking: Booking, flown: Leg?) -> Stop {
  leg = flown else return Stop { island: booking.from, time: booking.departs }
  Stop { island: leg.to, time: leg.lands }
}

pub fn trail_end(place: Desk, known: Records) -> Stop {
  marked = place.marked_legs(known, place.pencil)
  stop_after(place.pencil_bag(known), marked.last().map(at => known.legs[at]))
}

// Returns the first leg to leave from there, whatever the crew's habit.
pub fn first_departure(known: Records, stop: Stop) -> Size? {
  known.legs.find_where(leg => leg.from == stop.island and leg.departs >= stop.time)
}

// Returns what an opened sheet has beyond the ordinary bags and the ones that are marked on it.
pub fn unexplained(place: Desk, known: Records, at: Size) -> Load? {
  if not place.opened.has(at) { return none }
  bags = known.missing()
  marked = place.marked_bags(known, at)
  pencilled = Load { pieces: marked.size, kg: marked.sum(bag => bags[bag].kg) }
  known.sheets[at].minus(known.ordinary_load(known.legs[at])).minus(pencilled)
}

// Why a marked leg can't be right.
pub type Query =
  | gap(Island)        // The bag was on this other island.
  | too_early(Minute)  // It wasn't there until this time.
  | habit(Minute)      // The crew wouldn't send a stray that reached its shed at this time.
  | sheet(Load)        // No bags could make up what's unexplained.

pub data Entry { leg: Size, query: Query? }

// Returns the pencil's marked legs in order of departure, each compared with the one above it.
pub fn entries(place: Desk, known: Records) -> List<Entry> {
  booking = place.pencil_bag(known)
  marked = place.marked_legs(known, place.pencil)
  List.filled_by(marked.size, row => {
    at = marked[row]
    above = marked.get(row - 1).map(earlier => known.legs[earlier])
    query = route_query(known, booking, above, known.legs[at]) else sheet_query(place, known, at)
    Entry { leg: at, query }
  })
}

fn route_query(known: Records, booking: Booking, above: Leg?, leg: Leg) -> Query? {
  stop = stop_after(booking, above)
  if leg.from != stop.island { return :gap(stop.island) }
  if leg.departs < stop.time { return :too_early(stop.time) }

  is_booked_first = leg.flight == booking.flight and leg.departs == booking.departs
  stays_aboard = above is some(flown) and leg.follows(flown)
  if is_booked_first or stays_aboard { return none }

  since = if above is some(flown) { reaches_shed(known.legs, flown) } else { booking.departs }
  if known.crews.at(leg.from).habit.sends_on(leg, since) { none } else { :habit(since) }
}

// If its flight goes on, a bag only reaches the shed as the plane leaves without it.
fn reaches_shed(legs: [Leg], flown: Leg) -> Minute {
  legs.first_where(next => next.follows(flown))?.departs else flown.lands
}

fn sheet_query(place: Desk, known: Records, at: Size) -> Query? {
  rest = try unexplained(place, known, at)
  could_be_bags = (rest.pieces == 0 and rest.kg == 0) or (rest.pieces > 0 and rest.kg > 0)
  if could_be_bags { none } else { :sheet(rest) }
}
