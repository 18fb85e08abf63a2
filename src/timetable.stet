// The airline's flights. A flight has up to three legs, and each leg is one hop between islands.
import random { Rng }
import ./clock { Day, Minute }
import ./islands { Island }

pub table Plane | title: Str {
  petrel        | "Petrel"
  puffin        | "Puffin"
  skua          | "Skua"
  tern          | "Tern"
}

pub data Load { pieces: Int = 0, kg: Int = 0 }

// No pieces and no kg.
pub fn Load.is_zero(self) -> Bool { self == Load {} }

// Adds one bag.
pub fn Load.plus(self, kg: Int) -> Load { Load { pieces: @pieces + 1, kg: @kg + kg } }

pub fn Load.minus(self, other: Load) -> Load {
  Load { pieces: @pieces - other.pieces, kg: @kg - other.kg }
}

pub data Leg {
  flight: Int,
  plane: Plane,
  from: Island,
  to: Island,
  departs: Minute,
  lands: Minute,
  first_stop: Island,      // where the whole flight starts
  last_stop: Island,       // and where it ends
  limit_kg: Size = 0,      // what the passengers and fuel leave for bags
  booked: Load = Load {},  // the bags that were checked in for this leg
} where from != to

pub fn Leg.is_first(self) -> Bool { @from == @first_stop }

pub fn Leg.is_last(self) -> Bool { @to == @last_stop }

// Says whether this is the next leg of the same flight.
pub fn Leg.follows(self, other: Leg) -> Bool { @flight == other.flight and @from == other.to }

pub fn Leg.heads_east(self) -> Bool { Int(@to) > Int(@from) }

const opening_hour = 7
const closing_hour = 18
const max_hop = 3  // in islands
const minutes_at_middle_stop = 10
const leg_counts = [1, 2, 2, 3, 3]

// Returns every leg from `first_day` to the end of today, in order of departure.
pub fn generate(edit rng: Rng, first_day: Day) -> List<Leg> {
  var legs = List<Leg>()
  bases = rng.sample(Island.all, Plane.all.size)
  for plane in Plane.all {
    var base = bases[Int(plane)]
    for day in clock.days_from(first_day) { base = add_day(edit legs, edit rng, plane, day, base) }
  }

  legs.sorted_by(leg => leg.departs)
}

// Adds one plane's flights for a day, and returns where it spends the night.
fn add_day(edit legs: List<Leg>, edit rng: Rng, plane: Plane, day: Day, base: Island) -> Island {
  // Everything takes a multiple of five minutes, and each plane is offset by its own one to four.
  // So no two planes move in the same minute, or on the hour.
  var time = day.at(opening_hour) + 5 * rng.below(8) + Int(plane) + 1
  var flight = 100 * (Int(day) + 1) + 25 * Int(plane)
  var island = base
  while time < day.at(closing_hour) {
    flight += 1
    stops = route_from(edit rng, island)
    (first_stop, last_stop) = (island, stops[stops.size - 1])
    for to in stops[1..] {
      lands = time + 10 + 10 * island.distance_to(to)
      legs.push(Leg {
        flight,
        plane,
        from: island,
        to,
        departs: time,
        lands,
        first_stop,
        last_stop,
      })

      (island, time) = (to, lands + minutes_at_middle_stop)
    }

    time += 5 * rng.between(1, 5)
  }

  island
}

// A route never calls at an island twice.
fn route_from(edit rng: Rng, start: Island) -> List<Island> {
  var stops: List<Island> = [start]
  for at in 0..leg_counts[rng.below(leg_counts.size)] {
    in_reach =
      Island.all.filter(next => stops[at].distance_to(next) <= max_hop and not stops.has(next))
    stops.push(rng.choice(in_reach) else panic("three islands are in reach, and one is new"))
  }

  stops
}
