// What happens to the bags when a plane leaves. This is the only code that moves one.
import ./clock { Minute }
import ./habits { Crew }
import ./islands { Island }
import ./timetable { Leg, Load }

pub type Kg = Int where 1 <= it <= 99

pub data Tag { flight: Int, to: Island }

pub type Spot =
  | counter(Tag)  // checked in, and waiting for its flight
  | hold(Tag)     // on a plane that still has a leg to fly
  | shed
  | collected

// A bag that's in the air already has the island that it's bound for, and `since` is when it lands.
// A stray is a bag that has missed its own flight, so that nobody knows where it belongs.
pub data Bag { kg: Kg, island: Island, since: Minute, spot: Spot, is_stray: Bool }

// A bag has one number everywhere, which is its position in the airline's list of bags. The missing
// ones come first, in the case file's order, so a number gives a bag its letter and its pencil too.
pub type BagNumber = Size

// It's the first, so every other bag comes after it. The spec functions and the claims on a Game
// spell it out as 0, to stay apart from the code.
pub const the_suitcase: BagNumber = 0

// What one departure does to one bag.
pub type Fate = untouched | carried | left_behind | unloaded_early

pub fn Bag.is_in_shed(self, island: Island, time: Minute) -> Bool {
  @spot is :shed and @island == island and @since <= time
}

// Says whether the crew means this bag to go on this leg, before the hold is weighed.
pub fn Bag.is_due_on(self, leg: Leg, crew: Crew) -> Bool {
  if @island != leg.from or @since >= leg.departs { return false }
  match @spot {
    :counter(tag) | :hold(tag) => tag.flight == leg.flight
    :shed => crew.habit.sends_on(leg, @since)
    :collected => false
  }
}

// Says whether a hasty crew could take this bag off, one stop short of its own.
pub fn Bag.risks_early_unloading(self, leg: Leg, crew: Crew) -> Bool {
  crew.is_hasty and @spot is :hold(tag) and tag.to == leg.to
}

// An overweight plane sheds its strays first, and the heavier bag before the lighter.
fn Bag.is_left_before(self, other: Bag) -> Bool {
  if @is_stray == other.is_stray { @kg > other.kg } else { @is_stray }
}

pub fn Bag.after(self, leg: Leg, fate: Fate) -> Bag {
  // Only being carried takes a bag to another island, and nothing changes its weight.
  claim result.island == if fate is :carried { leg.to } else { @island }
  claim if fate is :untouched { result == self }
  claim if fate is :left_behind | :unloaded_early { result.spot is :shed }
  claim result.kg == @kg

  // A bag that a plane goes without reaches the shed as that plane leaves, and is a stray from then
  // on. One that never left the shed stays as it was, so its wait doesn't start again.
  claim if fate is :left_behind | :unloaded_early {
    if @spot is :shed { result == self } else { result.since == leg.departs and result.is_stray }
  }

  claim if fate is :carried { result.since == leg.lands and result.is_stray == @is_stray }

  // A bag rides to the stop on its tag, and one from a shed is tagged to the flight's last stop.
  claim if fate is :carried and @spot is :counter(tag) | :hold(tag) {
    result.spot
      == if tag.to != leg.to { :hold(tag) } else if @is_stray { :shed } else { :collected }
  }

  claim if fate is :carried and @spot is :shed and @is_stray {
    result.spot
      == if leg.to == leg.last_stop {
        :shed
      } else {
        :hold(Tag { flight: leg.flight, to: leg.last_stop })
      }
  }

  match fate {
    :untouched => self
    :left_behind | :unloaded_early => if @spot is :shed {
      self
    } else {
      Bag { ..self, since: leg.departs, spot: :shed, is_stray: true }
    }
    :carried => Bag { ..self, island: leg.to, since: leg.lands, spot: @spot_on_landing(leg) }
  }
}

fn Bag.spot_on_landing(self, leg: Leg) -> Spot {
  // A stray is sent to the end of the line.
  tag = match @spot {
    :counter(own) | :hold(own) => own
    :shed | :collected => Tag { flight: leg.flight, to: leg.last_stop }
  }

  if tag.to != leg.to { :hold(tag) } else if @is_stray { :shed } else { :collected }
}

// Flies one leg. Returns its load sheet, and what became of each bag.
pub fn fly(edit bags: [Bag], leg: Leg, crew: Crew, mistaken: [BagNumber]) -> (Load, List<Fate>) {
  // This is the promise: the bags are handled as the handbook says, and the sheet is true.
  claim follows_handbook(leg, crew, old bags, result.1, bags)
  claim is_true_sheet(result.0, old bags, bags)

  // The detective and the notebook's proofs move bags by `Bag.after`, so this has to as well.
  claim every i in 0..bags.size { bags[i] == (old bags)[i].after(leg, result.1[i]) }

  // The last two say what must never happen, in case `follows_handbook` has a slip of its own.
  claim no_bag_jumps(leg, old bags, bags)

  // A stray stays a stray, whatever the flight or the island, so its owner never collects it.
  claim every i in 0..bags.size {
    if (old bags)[i].is_stray {
      bags[i].is_stray and (bags[i].spot is not :collected or (old bags)[i].spot is :collected)
    }
  }

  fates = load(bags, leg, crew, mistaken)
  sheet = weigh(bags, fates)
  for i, fate in fates { bags[i] = bags[i].after(leg, fate) }
  (sheet, fates)
}

// Decides each bag's fate as a leg departs. `mistaken` has the numbers of the bags that the crew
// will unload early, if it's hasty and gets the chance.
fn load(bags: [Bag], leg: Leg, crew: Crew, mistaken: [BagNumber]) -> List<Fate> {
  // The proof that `fly` follows the handbook needs these.
  claim result.size == bags.size
  claim every i in 0..bags.size { is_by_the_book(bags[i], leg, crew, result[i]) }
  claim kg_aboard(bags, result) <= leg.limit_kg
  claim is_left_in_order(bags, result)
  claim stops_once_it_fits(bags, result, leg.limit_kg)

  var fates = List.filled_by(bags.size, i => first_fate(bags[i], leg, crew, mistaken.has(i)))
  while weigh(bags, fates).kg > leg.limit_kg {
    fates[first_to_leave(bags, fates) else panic("an empty hold isn't overweight")] = :left_behind
  }

  fates
}

fn first_fate(bag: Bag, leg: Leg, crew: Crew, is_mistaken: Bool) -> Fate {
  if not bag.is_due_on(leg, crew) { return :untouched }
  if is_mistaken and bag.risks_early_unloading(leg, crew) { :unloaded_early } else { :carried }
}

// The suitcase loses a tie. Of other equal bags, it picks the earliest.
fn first_to_leave(bags: [Bag], fates: [Fate]) -> BagNumber? {
  require fates.size == bags.size
  claim if result is some(at) { at < bags.size and fates[at] is :carried }
  claim every i in 0..bags.size {
    if fates[i] is :carried { result is some(at) and not bags[i].is_left_before(bags[at]) }
  }

  claim if result is some(at) and at != the_suitcase and fates[the_suitcase] is :carried {
    bags[at].is_left_before(bags[the_suitcase])
  }

  var first: BagNumber? = none
  for i, bag in bags {
    if fates[i] is not :carried { continue }
    if first is some(best) and not bag.is_left_before(bags[best]) { continue }
    first = i
  }

  at = try first
  is_tied = fates[the_suitcase] is :carried and not bags[at].is_left_before(bags[the_suitcase])
  if is_tied { the_suitcase } else { at }
}

// Counts and weighs the bags that are carried.
fn weigh(bags: [Bag], fates: [Fate]) -> Load {
  require fates.size == bags.size
  claim result.pieces == range_list(0, bags.size).count(i => fates[i] is :carried)
  claim result.kg == kg_aboard(bags, fates)

  var aboard = Load {}
  for i, bag in bags {
    if fates[i] is :carried { aboard = aboard.plus(bag.kg) }
  }

  aboard
}

// The rest restates the handbook for the claims, and shares nothing with the code above.

// All that the handbook says of one departure. It leaves open only which chances a hasty crew
// takes, and which of two equal bags is left behind if neither is the suitcase.
pub spec fn follows_handbook(
  leg: Leg,
  crew: Crew,
  before: [Bag],
  fates: [Fate],
  after: [Bag],
) -> Bool {
  fates.size == before.size
    and after.size == before.size
    and (every i in 0..before.size { is_by_the_book(before[i], leg, crew, fates[i]) })
    and (every i in 0..before.size { ends_up_right(before[i], leg, fates[i], after[i]) })
    and kg_aboard(before, fates) <= leg.limit_kg
    and is_left_in_order(before, fates)
    and stops_once_it_fits(before, fates, leg.limit_kg)
}

// A sheet is true if it has exactly the bags that end up on another island.
pub spec fn is_true_sheet(sheet: Load, before: [Bag], after: [Bag]) -> Bool {
  before.size == after.size
    and sheet.pieces == range_list(0, before.size).count(i => after[i].island != before[i].island)
    and sheet.kg == range_list(0, before.size)
      .sum(i => if after[i].island != before[i].island { before[i].kg } else { 0 })
}

// A bag that moves was there before the plane left, and arrives where and when the plane does.
pub spec fn no_bag_jumps(leg: Leg, before: [Bag], after: [Bag]) -> Bool {
  before.size == after.size and every i in 0..before.size {
    if after[i].island != before[i].island {
      before[i].island == leg.from
        and before[i].since < leg.departs
        and after[i].island == leg.to
        and after[i].since == leg.lands
    }
  }
}

spec fn kg_aboard(bags: [Bag], fates: [Fate]) -> Int {
  range_list(0, bags.size).sum(i => if fates.get(i) is some(:carried) { bags[i].kg } else { 0 })
}

spec fn is_by_the_book(bag: Bag, leg: Leg, crew: Crew, fate: Fate) -> Bool {
  is_there = bag.island == leg.from and bag.since < leg.departs
  is_tagged = bag.spot is :counter(tag) | :hold(tag) and tag.flight == leg.flight
  is_sent = bag.spot is :shed and match crew.habit {
    :any_plane => true
    :eastbound => Int(leg.to) > Int(leg.from)
    :westbound => Int(leg.to) <= Int(leg.from)
    :starting => leg.from == leg.first_stop
    :passing => leg.from != leg.first_stop
    :rested => bag.since + 120 <= leg.departs
  }

  is_due = is_there and (is_tagged or is_sent)
  match fate {
    :untouched => not is_due
    :carried | :left_behind => is_due
    :unloaded_early => is_due and crew.is_hasty and bag.spot is :hold(own) and own.to == leg.to
  }
}

spec fn ends_up_right(bag: Bag, leg: Leg, fate: Fate, after: Bag) -> Bool {
  if fate is :carried {
    tag = if bag.spot is :counter(own) | :hold(own) {
      own
    } else {
      Tag { flight: leg.flight, to: leg.last_stop }
    }

    spot: Spot = if tag.to != leg.to {
      :hold(tag)
    } else if bag.is_stray {
      :shed
    } else {
      :collected
    }

    after == Bag { ..bag, island: leg.to, since: leg.lands, spot }
  } else if fate is :untouched or bag.spot is :shed {
    after == bag
  } else {
    after == Bag { ..bag, since: leg.departs, spot: :shed, is_stray: true }
  }
}

spec fn is_left_in_order(bags: [Bag], fates: [Fate]) -> Bool {
  fates.size == bags.size and every left in 0..bags.size {
    every kept in 0..bags.size {
      if fates[left] is :left_behind and fates[kept] is :carried {
        // The suitcase, which is the first bag, loses a tie.
        may_go_first(bags[left], bags[kept])
          and not (kept == 0 and may_go_first(bags[kept], bags[left]))
      }
    }
  }
}

// The plane was still overweight with the last bag that it left behind.
spec fn stops_once_it_fits(bags: [Bag], fates: [Fate], limit_kg: Int) -> Bool {
  fates.size == bags.size
    and (not fates.has(:left_behind) or any last in 0..bags.size {
      fates[last] is :left_behind
        and kg_aboard(bags, fates) + bags[last].kg > limit_kg
        and every left in 0..bags.size {
          if fates[left] is :left_behind { may_go_first(bags[left], bags[last]) }
        }
    })
}

spec fn may_go_first(bag: Bag, other: Bag) -> Bool {
  if bag.is_stray == other.is_stray { bag.kg >= other.kg } else { bag.is_stray }
}
