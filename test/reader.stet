// A player for the tests, who knows the rules only from the words on the screen. It mustn't call
// the game's own rules, or a slip in one would change both.
//
// Where the detective follows one trail, this keeps every way that all the missing bags could have
// gone, and drops those that a sheet rules out.
import /src/clock { Minute }
import /src/game { Game }
import /src/habits { Crew }
import /src/islands { Island }
import /src/records { Booking, Records }
import /src/timetable { Leg, Load }

pub type Place = tagged(flight: Int, to: Island) | shed | with_owner

// A missing bag. One that's in the air is already counted at the island where it will land.
pub data Lost { kg: Int, island: Island, arrives: Minute, place: Place, is_stray: Bool }

// One way that things could stand. The suitcase is first, and then the rest of the case file.
pub type World = List<Lost>

// Plays a case to its end. It waits until only one shed is possible, and then searches that.
pub fn play(take start: Game) -> Game {
  var game = start
  while game.status() is :searching {
    shed = only_shed(game.records(), game.now() + 60)
    game.spend_hour(if shed is some(island) { :search(island) } else { :wait })
  }

  game
}

pub fn only_shed(known: Records, time: Minute) -> Island? {
  suitcases = possible_worlds(known, time).map(world => world[0])
  first = suitcases.first() else panic("the handbook can't explain the sheets")
  is_certain =
    suitcases.all(bag => bag.island == first.island and bag.place is :shed and bag.arrives <= time)
  if is_certain { first.island } else { none }
}

pub fn possible_worlds(known: Records, time: Minute) -> List<World> {
  missing = [known.suitcase] + known.also_missing
  var worlds: List<World> = [missing.map(checked_in)]
  for at, leg in known.legs {
    if leg.departs >= time { continue }
    crew = known.crews.by_island[Int(leg.from)]
    others = other_bags(leg, missing)
    var next = List<World>()
    for world in worlds {
      for offered in ways_to_offer(world, leg, crew) {
        for aboard in ways_to_fit(world, offered, leg.limit_kg - others.kg) {
          load = Load {
            pieces: others.pieces + aboard.size,
            kg: others.kg + aboard.sum(i => world[i].kg),
          }

          if known.sheets.get(at) is some(sheet) and sheet != load { continue }
          next.push_unique(List.filled_by(world.size, i => moved(world[i], leg, aboard.has(i))))
        }
      }
    }

    worlds = next
  }

  worlds
}

fn checked_in(booking: Booking) -> Lost {
  place = Place.tagged(booking.flight, booking.to)
  Lost { kg: booking.kg, island: booking.from, arrives: 0, place, is_stray: false }
}

// The booked bags that aren't in the case file, which says that none of them goes astray.
fn other_bags(leg: Leg, missing: [Booking]) -> Load {
  own = missing.filter(bag => bag.flight == leg.flight and bag.departs < leg.lands <= bag.lands)
  Load { pieces: leg.booked.pieces - own.size, kg: leg.booked.kg - own.sum(bag => bag.kg) }
}

// Returns each set of bags that the crew might mean to send, by their positions in the world.
fn ways_to_offer(world: World, leg: Leg, crew: Crew) -> List<List<Size>> {
  var ways: List<List<Size>> = [[]]
  for at, bag in world {
    if bag.island != leg.from or bag.arrives > leg.departs { continue }
    is_meant = match bag.place {
      :tagged(flight, _) => flight == leg.flight
      :shed => is_promised(crew.habit.wording, leg, leg.departs - bag.arrives)
      :with_owner => false
    }

    if not is_meant { continue }
    is_aboard_for_next_stop =
      leg.from != leg.first_stop and bag.place == :tagged(leg.flight, leg.to)
    with_it = ways.map(way => way + [at])
    ways = if crew.is_hasty and is_aboard_for_next_stop { ways + with_it } else { with_it }
  }

  ways
}

// Leaves bags behind until the rest fit. The suitcase loses a tie, and the handbook doesn't say who
// loses any other.
fn ways_to_fit(world: World, offered: [Size], room_kg: Int) -> List<List<Size>> {
  if offered.sum(at => world[at].kg) <= room_kg { return [copy offered] }
  strays = offered.filter(at => world[at].is_stray)
  first = if strays.is_empty() { copy offered } else { strays }
  heaviest = first.filter(at => first.all(other => world[other].kg <= world[at].kg))
  may_be_left: List<Size> = if heaviest.has(0) { [0] } else { heaviest }
  may_be_left.flat_map(left => ways_to_fit(world, offered.filter(at => at != left), room_kg))
}

fn moved(bag: Lost, leg: Leg, is_aboard: Bool) -> Lost {
  if is_aboard {
    stop = if bag.place is :tagged(_, to) { to } else { leg.last_stop }
    at_stop: Place = if bag.is_stray { :shed } else { :with_owner }
    place = if stop == leg.to { at_stop } else { :tagged(leg.flight, stop) }
    Lost { ..bag, island: leg.to, arrives: leg.lands, place }
  } else if bag.place is :tagged(flight, _) and flight == leg.flight and bag.island == leg.from {
    Lost { ..bag, arrives: leg.departs, place: :shed, is_stray: true }
  } else {
    bag
  }
}

// Says what these words promise of a stray that has lain in the shed for so many minutes. The chart
// has the islands from west to east in alphabetical order.
pub fn is_promised(wording: Str, leg: Leg, minutes_in_shed: Int) -> Bool {
  match wording {
    "on the very next plane out" => true
    "only on planes heading east" => leg.from.title < leg.to.title
    "only on planes heading west" => leg.to.title < leg.from.title
    "only on flights that start there" => leg.first_stop == leg.from
    "only on flights passing through" => leg.first_stop != leg.from
    "only after two hours in the shed" => minutes_in_shed >= 120
    else => panic("the reader has to be taught what this means: {wording}")
  }
}
