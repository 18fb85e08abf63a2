// The airline at work. It knows where every bag is, and writes a load sheet as each plane leaves.
import ./clock { Minute }
import ./handling { Bag, BagNumber, Fate, the_suitcase }
import ./history
import ./islands { Island }
import ./records { Booking, Records }
import ./timetable { Leg }

// One departure that affected the suitcase.
pub data Step { leg: Leg, fate: Fate }

// A crew's slip: if it can, it unloads this bag just before this leg.
pub data Mistake { leg: Size, bag: BagNumber }

pub type Airline {
  pub readonly records: Records,
  pub readonly now: Minute = 0,
  pub readonly bags: List<Bag>,
  pub readonly trail: List<Step> = [],
  mistakes: List<Mistake>,
}
  claim @bags.size > 0, @records.sheets.size <= @records.legs.size

  // There's no sheet for a plane that hasn't left.
  claim every i in 0..@records.sheets.size { @records.legs[i].departs < @now }

  // And every plane that has left has one.
  claim every i in @records.sheets.size..@records.legs.size { @records.legs[i].departs >= @now }
  claim is_in_order(@records.legs)

  // The handbook accounts for where every bag is, for every sheet and for the trail.
  claim history.is_explained(@records, @bags, @trail)

  // Nothing that the player has read ever changes.
  claim every method {
    @records == Records { ..old @records, sheets: @records.sheets }
      and (old @records).sheets.is_prefix_of(@records.sheets)
  }

pub fn Airline.new(
  take records: Records,
  others: [Booking],
  take mistakes: List<Mistake>,
) -> Airline {
  require records.sheets.is_empty()
  require every leg in records.legs { 0 <= leg.departs < leg.lands }
  require every i in 1..records.legs.size { records.legs[i - 1].departs < records.legs[i].departs }

  bookings = records.missing() + others
  bags = bookings.map(booking => booking.at_check_in())
  proof history.begins(records, bags)
  Airline { records, bags, mistakes }
}

pub fn Airline.suitcase(self) -> Bag { @bags[the_suitcase] }

// Returns the weights of the other bags in an island's shed.
pub fn Airline.others_in_shed(self, island: Island) -> List<Int> {
  others = @bags[the_suitcase + 1..]
  others.filter(bag => bag.is_in_shed(island, @now)).map(bag => bag.kg)
}

pub fn Airline.run_for(edit self, minutes: Size) {
  claim @now == old @now + minutes

  // No bag moves without a departure.
  claim if @records.sheets.size == (old @records).sheets.size { @bags == old @bags }

  // The trail only grows, by departures within these minutes.
  claim (old @trail).is_prefix_of(@trail)
  claim every i in (old @trail).size..@trail.size { old @now <= @trail[i].leg.departs < @now }

  until = @now + minutes
  while @records.legs.get(@records.sheets.size) is some(next) and next.departs < until {
    @fly_next()
  }

  @now = until
}

// Returns the airline as it will be after these minutes.
pub fn Airline.later(self, minutes: Size) -> Airline {
  var ahead = copy self
  ahead.run_for(minutes)
  ahead
}

// Moves on to the minute after the next departure.
fn Airline.fly_next(edit self) {
  require @records.sheets.size < @records.legs.size

  // The next listed leg flies, loaded by its own island's crew, and a true sheet is filed for it.
  spec next = (old @records).legs[(old @records).sheets.size]
  claim before handling.fly(_, flown, crew, _) {
    flown == next and crew == (old @records).crews.by_island[Int(next.from)]
  }

  claim @records.sheets.size == (old @records).sheets.size + 1
  claim @bags.size == (old @bags).size
  claim @records.sheets.last() is some(filed) and handling.is_true_sheet(filed, old @bags, @bags)
  claim handling.no_bag_jumps(next, old @bags, @bags)

  at = @records.sheets.size
  leg = @records.legs[at]
  mistaken = @mistakes.filter(mistake => mistake.leg == at).map(mistake => mistake.bag)
  (sheet, fates) = handling.fly(edit @bags, leg, @records.crews.at(leg.from), mistaken)
  @records.sheets.push(sheet)
  @now = leg.departs + 1
  if fates[the_suitcase] is not :untouched { @trail.push(Step { leg, fate: fates[the_suitcase] }) }
  proof history.goes_on(old @records, old @bags, old @trail, fates, @records, @bags, @trail)
}

spec fn is_in_order(legs: [Leg]) -> Bool {
  every later in 0..legs.size {
    every earlier in 0..later { legs[earlier].departs < legs[later].departs }
  }
}
