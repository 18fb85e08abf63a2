// What follows from the player's pencil marks. It does the sums, and leaves the deducing to the
// player, so it never reads a sheet that's closed.
import ./clock { Minute }
import ./desk { Desk }
import ./islands { Island }
import ./records { Booking, Records }
import ./timetable { Leg, Load }

// Where a bag is, and from when, if its marks are right.
pub data Stop { island: Island, time: Minute }

// With no leg, the bag is still waiting for its booked first departure.
fn stop_after(booking: Booking, flown: Leg?) -> Stop {
  leg = flown else return Stop { island: booking.from, time: booking.departs }
  Stop { island: leg.to, time: leg.lands }
}

pub fn trail_end(place: Desk, known: Records) -> Stop {
  marked = place.marked_legs(known, place.pencil)
  stop_after(place.pencil_bag(known), marked.last().map(at => known.legs[at]))
}

// Returns what an opened sheet has beyond the ordinary bags and the ones that are marked on it.
pub fn unexplained(place: Desk, known: Records, at: Size) -> Load? {
  if not place.opened.has(at) { return none }
  bags = known.missing()
  marked = place.marked_bags(known, at)
  pencilled = Load { pieces: marked.size, kg: marked.sum(bag => bags[bag].kg) }
  known.sheets[at].minus(known.ordinary_load(known.legs[at])).minus(pencilled)
}
