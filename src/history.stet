// What it means for a whole week to have gone by the handbook. This is only for claims.
import ./airline { Step }
import ./handling { Bag, Fate }
import ./records { Booking, Records }
import ./timetable { Leg }

spec data History {
  stages: List<List<Bag>>,  // the bags at check-in, and after each departure
  fates: List<List<Fate>>,  // what each departure did to them
}

// Some history leads from check-in to these bags, these sheets and this trail.
pub spec fn is_explained(known: Records, bags: [Bag], trail: [Step]) -> Bool {
  any past: History { explains(past, known, bags, trail) }
}

spec fn explains(past: History, known: Records, bags: [Bag], trail: [Step]) -> Bool {
  flown = known.sheets.size
  flown <= known.legs.size
    and past.fates.size == flown
    and past.stages.size == flown + 1
    and is_checked_in(past.stages[0], known)
    and (every at in 0..flown {
      is_flown(known, at, past.stages[at], past.fates[at], past.stages[at + 1])
    })
    and past.stages[flown] == bags
    and trail == trail_of(known.legs, past.fates)
}

// The leg at this position was loaded by the handbook and its own island's crew, and its sheet is
// true.
pub spec fn is_flown(known: Records, at: Int, before: [Bag], fates: [Fate], after: [Bag]) -> Bool {
  known.legs.get(at) is some(leg)
    and known.sheets.get(at) is some(sheet)
    and handling.follows_handbook(leg, known.crews.by_island[Int(leg.from)], before, fates, after)
    and handling.no_bag_jumps(leg, before, after)
    and handling.is_true_sheet(sheet, before, after)
}

// Every bag starts at a counter, and the missing ones are as the case file describes them.
spec fn is_checked_in(bags: [Bag], known: Records) -> Bool {
  bags.size > known.also_missing.size
    and (every bag in bags { bag.spot is :counter(_) and not bag.is_stray })
    and is_as_booked(bags[0], known.suitcase)
    and every i, booking in known.also_missing { is_as_booked(bags[i + 1], booking) }
}

spec fn is_as_booked(bag: Bag, booking: Booking) -> Bool {
  bag.kg == booking.kg
    and bag.island == booking.from
    and bag.since < booking.departs
    and bag.spot == :counter(handling.Tag { flight: booking.flight, to: booking.to })
}

spec fn trail_of(legs: [Leg], fates: [List<Fate>]) -> [Step] {
  last = fates.last() else return []
  trail_of(legs, fates[..fates.size - 1]) + step_at(legs, fates.size - 1, last)
}

// The suitcase's step at one departure, if that touched it.
pub spec fn step_at(legs: [Leg], at: Int, fates: [Fate]) -> [Step] {
  if legs.get(at) is some(leg) and fates.first() is some(fate) and fate is not :untouched {
    [Step { leg, fate }]
  } else {
    []
  }
}

pub proof fn begins(known: Records, bags: [Bag]) {
  require known.sheets.is_empty(), is_checked_in(bags, known)
  claim is_explained(known, bags, [])

  prove explains(History { stages: [bags], fates: [] }, known, bags, [])
}

// One more departure makes the history one stage longer.
pub proof fn goes_on(
  was: Records,
  before: [Bag],
  trail_before: [Step],
  fates: [Fate],
  known: Records,
  bags: [Bag],
  trail: [Step],
) {
  require is_explained(was, before, trail_before)
  require known == Records { ..was, sheets: known.sheets }
  require known.sheets.size == was.sheets.size + 1, was.sheets.is_prefix_of(known.sheets)
  require is_flown(known, was.sheets.size, before, fates, bags)
  require trail == trail_before + step_at(known.legs, was.sheets.size, fates)
  claim is_explained(known, bags, trail)

  prove every past: History {
    if explains(past, was, before, trail_before) { is_explained(known, bags, trail) }
  } by {
    longer = History { stages: past.stages + [bags], fates: past.fates + [fates] }
    prove explains(longer, known, bags, trail)
  }
}
