// Makes up an airline's week at random. It may turn out dull or impossible, which isn't judged
// here.
import random { Rng }
import ./airline { Airline, Mistake }
import ./clock
import ./habits { Crew, Crews, Habit }
import ./handling { Kg }
import ./islands { Island }
import ./levels { Level }
import ./records { Booking, Records }
import ./timetable { Leg }

// The bags that go missing are heavier than all the rest, so an overweight plane picks them.
const ordinary_kg = (5, 14)
const missing_kg: List<Kg> = [15, 16, 17, 18, 19, 20, 21, 22, 23, 24, 25, 26, 27, 28, 29]

const hasty_crew_count = 3

// How a bag goes astray, as the leg at this position departs.
type Mishap { booking: Booking, leg: Size, is_early: Bool }

// Returns the airline before its first flight.
pub fn airline(edit rng: Rng, level: Level) -> Airline {
  var legs = timetable.generate(edit rng, level.first_day)
  crews = hire_crews(edit rng)
  mishaps = plan_mishaps(edit rng, level, legs, crews)
  missing = mishaps.map(mishap => mishap.booking)
  others = ordinary_bookings(edit rng, legs)
  set_limits(edit rng, edit legs, missing + others, mishaps)
  also_missing = missing[1..].sorted_by(booking => booking.kg)
  known = Records { legs, crews, suitcase: missing[0], also_missing }
  mistakes = plan_mistakes(edit rng, known, mishaps)
  Airline.new(known, others, mistakes)
}

fn hire_crews(edit rng: Rng) -> Crews {
  // Every habit is someone's, but a shed at the end of the chain can't wait for a plane beyond it.
  var by_habit = List<Habit>()
  loop {
    by_habit = Habit.all + rng.sample(Habit.all, Island.all.size - Habit.all.size)
    rng.shuffle(edit by_habit)
    if by_habit[Int(Island.avoa)] is not :westbound
        and by_habit[Int(Island.hask)] is not :eastbound {
      break
    }
  }

  hasty = rng.sample(Island.all, hasty_crew_count)
  var crews = Crews { by_island: [Crew { habit: :any_plane, is_hasty: false }; 8] }
  for at, island in Island.all {
    crews.by_island[at] = Crew { habit: by_habit[at], is_hasty: hasty.has(island) }
  }

  crews
}

// The first is the suitcase's, on the first day. The rest come on any day before today, because
// strays that meet tend to stay together. Each is on a flight of its own.
fn plan_mishaps(edit rng: Rng, level: Level, legs: [Leg], crews: Crews) -> List<Mishap> {
  var weights = rng.sample(missing_kg, 1 + level.also_missing)
  if level.has_twin { weights[1] = weights[0] }
  var mishaps = List<Mishap>()
  while mishaps.size < weights.size {
    too_late = if mishaps.is_empty() { level.first_day.at(24) } else { clock.today.at(0) }
    at = rng.below(legs.count(leg => leg.departs < too_late))
    leg = legs[at]
    flight = legs.filter(other => other.flight == leg.flight)

    // A flight with one leg would leave the player nothing to work out.
    if flight.size == 1 or mishaps.any(mishap => mishap.booking.flight == leg.flight) { continue }
    is_early = not leg.is_first() and crews.at(leg.from).is_hasty
    last = if is_early { leg } else { flight[flight.size - 1] }
    mishaps.push(Mishap {
      booking: Booking.over(flight[0], last, weights[mishaps.size]),
      leg: at,
      is_early,
    })
  }

  mishaps
}

fn ordinary_bookings(edit rng: Rng, legs: [Leg]) -> List<Booking> {
  var bookings = List<Booking>()
  for _, flight in legs.group_by(leg => leg.flight) {
    for _ in 0..flight.size + rng.between(2, 5) {
      first = rng.below(flight.size)
      last = rng.between(first, flight.size - 1)
      bookings.push(
        Booking.over(flight[first], flight[last], rng.between(ordinary_kg.0, ordinary_kg.1))
      )
    }
  }

  bookings
}

// Every leg has room for what's booked, unless it's meant to leave a bag behind.
fn set_limits(edit rng: Rng, edit legs: [Leg], bookings: [Booking], mishaps: [Mishap]) {
  for edit leg in legs {
    for booking in bookings {
      if booking.covers(leg) { leg.booked = leg.booked.plus(booking.kg) }
    }

    room = match rng.below(10) {
      0..=1 => rng.between(0, 14)
      2..=3 => rng.between(15, 39)
      else => rng.between(40, 95)
    }

    leg.limit_kg = leg.booked.kg + room
  }

  for mishap in mishaps {
    edit leg = legs[mishap.leg]
    if not mishap.is_early {
      leg.limit_kg = leg.booked.kg - rng.between(1, mishap.booking.kg - 1)
    }
  }
}

// A hasty crew mistakes every second stray, and a booked bag only where that's its mishap.
fn plan_mistakes(edit rng: Rng, known: Records, mishaps: [Mishap]) -> List<Mistake> {
  var mistakes = List<Mistake>()

  // Going through these in another order would change which case a number deals.
  for mishap in mishaps {
    bag = known.missing().find(mishap.booking) else panic("a mishap's bag is in the case file")
    for at, leg in known.legs {
      is_mistaken = if leg.flight == mishap.booking.flight {
        mishap.is_early and at == mishap.leg
      } else {
        rng.chance(0.5)
      }

      if is_mistaken { mistakes.push(Mistake { leg: at, bag }) }
    }
  }

  mistakes
}
