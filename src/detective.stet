// A careful player, who has only the records and never guesses. A case is fair if it can win.
import ./clock { Minute }
import ./game { Game }
import ./handling { Bag, Fate }
import ./islands { Island }
import ./records { Booking, Records }
import ./timetable { Leg, Load }

// Plays a case to its end. It searches as soon as it's certain, and until then it waits.
pub fn play(take start: Game) -> Game {
  // It only searches a shed that the records point to, and tries no order on a copy of the game.
  claim before Game.spend_hour(current, order) {
    if order is :search(island) { sure_shed(current.records(), current.now() + 60) == island }
  }

  claim Game.spend_hour.calls.size == (old start).hours_left - result.hours_left
  claim result.sails == (old start).sails

  var game = start
  while game.status() is :searching {
    shed = sure_shed(game.records(), game.now() + clock.hour)
    game.spend_hour(if shed is some(island) { :search(island) } else { :wait })
  }

  game
}

// Returns the shed that the suitcase has to be in at this time, if the records leave no doubt.
pub fn sure_shed(known: Records, time: Minute) -> Island? {
  bag = try follow(known, time)
  if bag.is_in_shed(bag.island, time) { bag.island } else { none }
}

// Follows the suitcase one departure at a time. It gives up at the first one that could have gone
// either way, so a fair case never asks the player to keep two trails in mind.
pub fn follow(known: Records, time: Minute) -> Bag? {
  // The sheets can't tell a twin from the suitcase, so it has to be followed too.
  twins = known.also_missing.filter(other => other.kg == known.suitcase.kg)
  var bags = ([known.suitcase] + twins).map(booking => booking.at_check_in())
  for at, leg in known.legs {
    if leg.departs >= time { break }
    sheet = known.sheets.get(at)
    if sheet is none { bags.truncate(1) }  // Where a twin goes next doesn't matter.
    crew = known.crews.at(leg.from)
    if bags.count(bag => bag.is_due_on(leg, crew)) > 1 { return none }
    for edit bag in bags {
      if bag.is_due_on(leg, crew) { bag = bag.after(leg, try fate_of(known, bag, leg, sheet)) }
    }
  }

  bags[0]
}

// Works out whether a bag that's due on a leg flies, when no other of its weight is due on it.
// However it stays, it ends up in the same shed, so that's always given as `left_behind`.
fn fate_of(known: Records, bag: Bag, leg: Leg, sheet: Load?) -> Fate? {
  var may_fly = may_fit(known, bag, leg)
  var may_stay =
    may_be_left(known, bag, leg) or bag.risks_early_unloading(leg, known.crews.at(leg.from))
  if sheet is some(aboard) {
    extra = aboard.minus(known.ordinary_load(leg))
    others = known.also_missing.filter(other => other.kg != bag.kg)
    may_fly = may_fly and adds_up(others, extra.pieces - 1, extra.kg - bag.kg)
    may_stay = may_stay and adds_up(others, extra.pieces, extra.kg)
  }

  if may_fly == may_stay { none } else if may_fly { :carried } else { :left_behind }
}

fn may_fit(known: Records, bag: Bag, leg: Leg) -> Bool {
  known.ordinary_load(leg).kg + bag.kg <= leg.limit_kg
}

// Any of the other strays may be aboard, but only those that aren't heavier can crowd this one out.
fn may_be_left(known: Records, bag: Bag, leg: Leg) -> Bool {
  if not bag.is_stray { return leg.booked.kg > leg.limit_kg }
  rivals_kg = known.also_missing.sum(other => if other.kg <= bag.kg { other.kg } else { 0 })
  leg.booked.kg + rivals_kg + bag.kg > leg.limit_kg
}

// Says whether some of these bags make up exactly this count and weight.
fn adds_up(bags: [Booking], pieces: Int, kg: Int) -> Bool {
  first = bags.first() else return pieces == 0 and kg == 0
  adds_up(bags[1..], pieces, kg) or adds_up(bags[1..], pieces - 1, kg - first.kg)
}
