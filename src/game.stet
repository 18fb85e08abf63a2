// One case in play: the clock, the searches and the ship. It keeps the bags out of the player's
// sight.
import ./airline { Airline, Step }
import ./clock { Minute, hour }
import ./islands { Island }
import ./records { Records }

// The only two ways to spend time.
pub type Order = search(Island) | wait

// What came of an order. `other_kg` has the weights of the other strays that a search turned up.
pub data Report { order: Order, ended: Minute, other_kg: List<Int> }

pub type Status = searching | found | sailed

pub type Game {
  airline: Airline,
  pub readonly sails: Minute,
  pub readonly hours_left: Size,
  pub readonly is_found: Bool = false,
  pub readonly reports: List<Report> = [],
}
  // The clock never runs past the sailing.
  claim @airline.now + 60 * @hours_left == @sails

  // A case that's won stays as it was when its last search turned up the suitcase.
  claim if @is_found {
    bag = @airline.bags[0]
    @reports.last()?.order == :search(bag.island)
      and bag.spot is :shed
      and bag.since <= @airline.now
  }

pub fn Game.new(take airline: Airline, hours: Size) -> Game {
  Game { sails: airline.now + hours * hour, airline, hours_left: hours }
}

pub fn Game.now(self) -> Minute { @airline.now }

pub fn Game.records(self) -> read Records { @airline.records }

// Only claims can call this, so the bags are still a secret from other modules' code.
pub spec fn Game.week(self) -> Airline { @airline }

pub fn Game.status(self) -> Status {
  if @is_found { :found } else if @hours_left == 0 { :sailed } else { :searching }
}

// Where the suitcase really went, which is a secret until the case is over.
pub fn Game.trail(self) -> [Step]? {
  claim (result is none) == (not @is_found and @hours_left > 0)
  claim if result is some(steps) { steps == @airline.trail }

  if @status() is :searching { none } else { @airline.trail[..] }
}

// Carries out an order, while the planes fly on. Once the case is over, nothing happens.
pub fn Game.spend_hour(edit self, order: Order) {
  spec was_open = not old @is_found and old @hours_left > 0
  claim if not was_open { self == old self }
  claim @sails == old @sails
  claim if was_open { @airline.now == old @airline.now + 60 }

  // The bags and the sheets end up as they would have with no player, whatever the order.
  claim if was_open { @airline == (old @airline).later(60) }

  // A search finds the suitcase just when it's lying in that shed at the end of the hour.
  claim if was_open {
    bag = @airline.bags[0]
    @is_found == (order == :search(bag.island) and bag.spot is :shed and bag.since <= @airline.now)
  }

  // The report is of this order, and has the other bags in the shed that was searched.
  claim if was_open {
    found = @airline.bags[1..].filter(
      bag => order == :search(bag.island) and bag.spot is :shed and bag.since <= @airline.now
    )
    @reports.last() is some(report)
      and @reports == old @reports + [report]
      and report.order == order
      and report.ended == @airline.now
      and report.other_kg == found.map(bag => Int(bag.kg))
  }

  if @status() is not :searching { return }
  @airline.run_for(hour)
  @hours_left -= 1
  var other_kg = List<Int>()
  if order is :search(island) {
    @is_found = @airline.suitcase().is_in_shed(island, @airline.now)
    other_kg = @airline.others_in_shed(island)
  }

  @reports.push(Report { order, ended: @airline.now, other_kg })
}

// Returns the game as this order would leave it.
pub fn Game.after(self, order: Order) -> Game {
  var next = copy self
  next.spend_hour(order)
  next
}

// Returns the reports of the searches that didn't find the suitcase, oldest first.
pub fn Game.misses(self) -> List<Report> {
  // They're all of the searches but a catch, which is always the last.
  claim @reports.filter(report => report.order is :search(_))
    == result + @reports.last_items(if @is_found { 1 } else { 0 })

  missed = if @is_found { @reports[..@reports.size - 1] } else { @reports[..] }
  missed.filter(report => report.order is :search(_))
}

// Three stars for a catch at the first search, and one fewer for each of the first two misses.
pub fn Game.stars(self) -> Size {
  if not @is_found { return 0 }
  match @reports.count(report => report.order is :search(_)) {
    1 => 3
    2 => 2
    else => 1
  }
}
