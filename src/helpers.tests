// A small case, written out by hand, that several modules' tests share.
//
// The 20 kg suitcase is booked from Avoa to Cawdy, and Brill unloads it a stop early. Brill won't
// send it west on 302, and 303 is too full, so it flies on 304 through Dunna to Eskay. It waits
// there from 11:51 until 305 takes it back to Cawdy at 13:11. A 15 kg bag is left at Avoa by 301,
// and later flies to Brill.
import random
import ./airline { Airline, Mistake }
import ./cases { Case }
import ./clock { today }
import ./draft
import ./game { Game }
import ./habits { Crew, Crews }
import ./handling { Bag, BagNumber, Kg, Tag }
import ./islands { Island }
import ./levels { Level }
import ./records { Booking, Records }
import ./timetable { Leg }

fn leg(flight: Int, hours: Int, minutes: Int, stops: [Island], hop: Size, limit_kg: Size) -> Leg {
  departs = today.at(hours) + minutes
  Leg {
    flight,
    plane: :tern,
    from: stops[hop],
    to: stops[hop + 1],
    departs,
    lands: departs + 20,
    first_stop: stops[0],
    last_stop: stops[stops.size - 1],
    limit_kg,
  }
}

pub fn small_airline() -> Airline {
  var legs: List<Leg> = [
    leg(300, 7, 1, [:avoa, :brill, :cawdy], 0, 90),
    leg(300, 7, 31, [:avoa, :brill, :cawdy], 1, 90),
    leg(301, 8, 1, [:avoa, :cawdy], 0, 10),
    leg(302, 9, 1, [:brill, :avoa], 0, 90),
    leg(303, 10, 1, [:brill, :dunna], 0, 19),
    leg(304, 11, 1, [:brill, :dunna, :eskay], 0, 90),
    leg(304, 11, 31, [:brill, :dunna, :eskay], 1, 90),
    leg(306, 12, 21, [:avoa, :brill], 0, 90),
    leg(305, 13, 11, [:eskay, :cawdy], 0, 90),
  ]
  suitcase = Booking.over(legs[0], legs[1], 20)
  duffel = Booking.over(legs[2], legs[2], 15)
  others = [Booking.over(legs[0], legs[1], 8), Booking.over(legs[5], legs[5], 9)]
  for edit each_leg in legs {
    for booking in [suitcase, duffel, others[0], others[1]] {
      if booking.covers(each_leg) { each_leg.booked = each_leg.booked.plus(booking.kg) }
    }
  }

  var crews = Crews { by_island: [Crew { habit: :any_plane, is_hasty: false }; 8] }
  crews.by_island[Int(Island.brill)] = Crew { habit: :eastbound, is_hasty: true }
  Airline.new(Records { legs, crews, suitcase, also_missing: [duffel] }, others, [
    Mistake { leg: 1, bag: 0 },
  ])
}

pub fn small_airline_at(hours: Int) -> Airline {
  var airline = small_airline()
  airline.run_for(today.at(hours))
  airline
}

// It's noon, and the ship sails at three.
pub fn small_case() -> Case {
  story = cases.Story { owner: "Mr Test", look: "red", ship: "Dinghy", contents: "socks" }
  Case { level: :trainee, number: 1, story, game: Game.new(small_airline_at(12), 3) }
}

// A bag that a leg took to another island, as it was before the plane left, and after.
pub data Move { bag: BagNumber, before: Bag, after: Bag }

// `moves` has a list for each leg of the records.
pub data Week { records: Records, moves: List<List<Move>> }

// Flies a whole week a leg at a time, and watches which bags really move.
pub fn whole_week(seed: Int, level: Level) -> Week {
  var rng = random.new(seed)
  var week = draft.airline(edit rng, level), moves = List<List<Move>>()
  for departing in copy week.records.legs {
    bags = copy week.bags
    week.run_for(departing.departs + 1 - week.now)
    var moved = List<Move>()
    for bag, before in bags {
      after = week.bags[bag]
      if after.island != before.island { moved.push(Move { bag, before, after }) }
    }

    moves.push(moved)
  }

  Week { records: week.records, moves }
}

// Returns the bags that were really aboard the leg at this position.
pub fn Week.hold(self, at: Size) -> List<Bag> { @moves[at].map(move => move.before) }

// Returns the legs that each missing bag really flew.
pub fn Week.trails(self) -> List<List<Size>> {
  legs: List<Size> = List.filled_by(@moves.size, at => at)
  List.filled_by(
    @records.missing().size,
    bag => legs.filter(at => @moves[at].any(move => move.bag == bag)),
  )
}

// The rest is for trying one departure by itself.

pub const easygoing = Crew { habit: :any_plane, is_hasty: false }
pub const hasty = Crew { habit: :any_plane, is_hasty: true }

// The middle leg of flight 101, which flies Avoa, Brill, Cawdy, Dunna.
pub const middle_leg = Leg {
  flight: 101,
  plane: :tern,
  from: :brill,
  to: :cawdy,
  departs: 600,
  lands: 620,
  first_stop: :avoa,
  last_stop: :dunna,
  limit_kg: 50,
}

pub fn stray(kg: Kg) -> Bag {
  Bag { kg, island: :brill, since: 500, spot: :shed, is_stray: true }
}

pub fn passing_through(kg: Kg, to: Island) -> Bag {
  Bag { kg, island: :brill, since: 590, spot: :hold(Tag { flight: 101, to }), is_stray: false }
}

// Returns the bags as they are once this leg has left.
pub fn flown(
  bags: [Bag],
  departing: Leg,
  crew: Crew = easygoing,
  mistaken: [BagNumber] = [],
) -> List<Bag> {
  var after = copy bags
  _ = handling.fly(edit after, departing, crew, mistaken)
  after
}
