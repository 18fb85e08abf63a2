// What happens to the bags when a plane leaves. This is the only code that moves one.
import ./clock { Minute }
import ./habits { Crew }
import ./islands { Island }
import ./timetable { Leg, Load }

pub type Kg = Int where 1 <= it <= 99

pub data Tag { flight: Int, to: Island }

pub type Spot =
  | counter(Tag)  // checked in, and waiting for its flight
  | hold(Tag)     // on a plane that still has a leg to fly
  | shed
  | collected

// A bag that's in the air already has the island that it's bound for, and `since` is when it lands.
// A stray is a bag that has missed its own flight, so that nobody knows where it belongs.
pub data Bag { kg: Kg, island: Island, since: Minute, spot: Spot, is_stray: Bool }

// What one departure does to one bag.
pub type Fate = untouched | carried | left_behind | unloaded_early

pub fn Bag.is_in_shed(self, island: Island, time: Minute) -> Bool {
  @spot is :shed and @island == island and @since <= time
}

// Says whether the crew means this bag to go on this leg, before the hold is weighed.
pub fn Bag.is_due_on(self, leg: Leg, crew: Crew) -> Bool {
  if @island != leg.from or @since >= leg.departs { return false }
  match @spot {
    :counter(tag) | :hold(tag) => tag.flight == leg.flight
    :shed => crew.habit.sends_on(leg, @since)
    :collected => false
  }
}

// Says whether a hasty crew could take this bag off, one stop short of its own.
pub fn Bag.risks_early_unloading(self, leg: Leg, crew: Crew) -> Bool {
  crew.is_hasty and @spot is :hold(tag) and tag.to == leg.to
}

// An overweight plane sheds its strays first, and the heavier bag before the lighter.
fn Bag.is_left_before(self, other: Bag) -> Bool {
  if @is_stray == other.is_stray { @kg > other.kg } else { @is_stray }
}

pub fn Bag.after(self, leg: Leg, fate: Fate) -> Bag {
  match fate {
    :untouched => self
    :left_behind | :unloaded_early => if @spot is :shed {
      self
    } else {
      Bag { ..self, since: leg.departs, spot: :shed, is_stray: true }
    }
    :carried => Bag { ..self, island: leg.to, since: leg.lands, spot: @spot_on_landing(leg) }
  }
}

fn Bag.spot_on_landing(self, leg: Leg) -> Spot {
  // A stray is sent to the end of the line.
  tag = match @spot {
    :counter(own) | :hold(own) => own
    :shed | :collected => Tag { flight: leg.flight, to: leg.last_stop }
  }

  if tag.to != leg.to { :hold(tag) } else if @is_stray { :shed } else { :collected }
}

// Decides each bag's fate as a leg departs. `mistaken` has the positions of the bags that the crew
// will unload early, if it's hasty and gets the chance.
pub fn load(bags: [Bag], leg: Leg, crew: Crew, mistaken: [Size]) -> List<Fate> {
  var fates = List.filled_by(bags.size, i => first_fate(bags[i], leg, crew, mistaken.has(i)))
  while weigh(bags, fates).kg > leg.limit_kg {
    fates[first_to_leave(bags, fates) else panic("an empty hold isn't overweight")] = :left_behind
  }

  fates
}

fn first_fate(bag: Bag, leg: Leg, crew: Crew, is_mistaken: Bool) -> Fate {
  if not bag.is_due_on(leg, crew) { return :untouched }
  if is_mistaken and bag.risks_early_unloading(leg, crew) { :unloaded_early } else { :carried }
}

fn first_to_leave(bags: [Bag], fates: [Fate]) -> Size? {
  var first: Size? = none
  for i, bag in bags {
    if fates[i] is not :carried { continue }
    if first is some(best) and not bag.is_left_before(bags[best]) { continue }
    first = i
  }

  first
}

// Counts and weighs the bags that are carried.
pub fn weigh(bags: [Bag], fates: [Fate]) -> Load {
  var aboard = Load {}
  for i, bag in bags {
    if fates[i] is :carried { aboard = aboard.plus(bag.kg) }
  }

  aboard
}
