// All that the player is allowed to know. Nothing here says where any bag is.
import ./clock { Minute }
import ./habits { Crews }
import ./handling { Bag, Kg, Tag }
import ./islands { Island }
import ./timetable { Leg, Load }

// One checked-in bag's trip, over one or more legs of a flight.
pub data Booking { kg: Kg, flight: Int, from: Island, to: Island, departs: Minute, lands: Minute }

pub fn Booking.over(first: Leg, last: Leg, kg: Kg) -> Booking {
  Booking {
    kg,
    flight: first.flight,
    from: first.from,
    to: last.to,
    departs: first.departs,
    lands: last.lands,
  }
}

pub fn Booking.covers(self, leg: Leg) -> Bool {
  leg.flight == @flight and @departs <= leg.departs < @lands
}

const check_in_minutes = 30

pub fn Booking.at_check_in(self) -> Bag {
  spot = handling.Spot.counter(Tag { flight: @flight, to: @to })
  Bag { kg: @kg, island: @from, since: @departs - check_in_minutes, spot, is_stray: false }
}

pub data Records {
  legs: List<Leg>,
  crews: Crews,
  suitcase: Booking,
  also_missing: List<Booking>,  // lightest first
  sheets: List<Load> = [],      // what was aboard each leg that has left, in the order of `legs`
}

pub fn Records.legs_of(self, flight: Int) -> List<Leg> { @legs.filter(leg => leg.flight == flight) }

// Returns the bags in the case file, each at its `BagNumber`.
pub fn Records.missing(self) -> List<Booking> { [@suitcase] + @also_missing }

// Returns the bags in the case file that were booked on this leg.
pub fn Records.missing_on(self, leg: Leg) -> List<Booking> {
  @missing().filter(booking => booking.covers(leg))
}

// The booked bags that nobody has reported missing, which must all have flown.
pub fn Records.ordinary_load(self, leg: Leg) -> Load {
  missing = @missing_on(leg)
  Load {
    pieces: leg.booked.pieces - missing.size,
    kg: leg.booked.kg - missing.sum(booking => booking.kg),
  }
}
