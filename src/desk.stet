// The player's place in the records: the filters, the cursor and the pencil marks. A desk is only
// ever given the records to read, so nothing done here can cost time.
import ./clock { Day, Minute }
import ./handling { BagNumber, the_suitcase }
import ./islands { Island }
import ./records { Booking, Records }
import ./timetable { Leg }

data Mark { bag: BagNumber, leg: Size }

// Legs are known by their positions in the records. A filter that's none lets everything through.
pub type Desk {
  pub readonly day: Day?,
  pub readonly island: Island? = none,
  pub readonly opened: Set<Size> = Set(),
  pub readonly pencil: BagNumber = the_suitcase,  // the bag that's being marked
  marks: Set<Mark> = Set(),
  cursor: Size = 0,  // The filters may hide this leg, and then the next that they show stands in.
}

pub fn Desk.new(day: Day) -> Desk { Desk { day } }

fn Desk.shows(self, leg: Leg) -> Bool {
  (@day is none or @day == clock.day_of(leg.departs))
    and (@island is none or @island == leg.from or @island == leg.to)
}

// Returns the legs that pass both filters.
pub fn Desk.rows(self, known: Records) -> List<Size> {
  var rows = List<Size>()
  for at, leg in known.legs {
    if @shows(leg) { rows.push(at) }
  }

  rows
}

pub fn Desk.selected_row(self, rows: [Size]) -> Size? {
  if rows.is_empty() { none } else { rows.find_where(at => at >= @cursor) else rows.size - 1 }
}

pub fn Desk.selected_leg(self, known: Records) -> Size? {
  rows = @rows(known)
  rows[try @selected_row(rows)]
}

pub fn Desk.move_by(edit self, known: Records, steps: Int) {
  rows = @rows(known)
  row = @selected_row(rows) else return
  @cursor = rows[(row + steps).clamp(0, rows.size - 1)]
}

// Keeps the cursor's time, so that a bag can be followed from the leg that it landed on.
pub fn Desk.choose_island(edit self, known: Records, island: Island?) {
  @move_by(known, 0)
  @island = island
}

// The choices for the date filter, in the order that they're shown.
pub fn day_choices(known: Records) -> List<Day?> {
  var choices: List<Day?> = [none]
  for day in clock.days_from(clock.day_of(known.legs[0].departs)) { choices.push(day) }
  choices
}

pub fn Desk.turn_day(edit self, known: Records, steps: Int) {
  choices = day_choices(known)
  at = choices.find(@day) else panic("the desk is on a day that has records")
  @day = choices[(at + steps).floor_mod(choices.size)]
}

// Moves to the first listed leg that hasn't left, which may be an arrival at the picked island.
pub fn Desk.go_to_time(edit self, known: Records, now: Minute) {
  if @day is not none { @day = clock.day_of(now) }
  @cursor = known.legs.count(leg => leg.departs < now)
}

// Moves to a leg, with filters that show it.
pub fn Desk.go_to_leg(edit self, known: Records, at: Size) {
  leg = known.legs[at]
  if @day is not none { @day = clock.day_of(leg.departs) }
  @island = leg.from
  @cursor = at
}

// A plane that hasn't left has no sheet to open.
pub fn Desk.open_sheet(edit self, known: Records) {
  if @selected_leg(known) is some(at) and at < known.sheets.size { _ = @opened.add(at) }
}

pub fn Desk.toggle_mark(edit self, known: Records) {
  leg = @selected_leg(known) else return
  if @has_mark(@pencil, leg) { @rub_out(leg) } else { _ = @marks.add(Mark { bag: @pencil, leg }) }
}

pub fn Desk.rub_out(edit self, leg: Size) { _ = @marks.swap_remove(Mark { bag: @pencil, leg }) }

pub fn Desk.take_next_pencil(edit self, known: Records) {
  @pencil = (@pencil + 1) % known.missing().size
}

pub fn Desk.pencil_bag(self, known: Records) -> Booking { known.missing()[@pencil] }

pub fn Desk.has_mark(self, bag: BagNumber, leg: Size) -> Bool { @marks.has(Mark { bag, leg }) }

// Returns the bags that are marked on a leg, in the case file's order.
pub fn Desk.marked_bags(self, known: Records, leg: Size) -> List<BagNumber> {
  positions(known.missing().size).filter(bag => @has_mark(bag, leg))
}

// Returns the legs that are marked for a bag, in order of departure.
pub fn Desk.marked_legs(self, known: Records, bag: BagNumber) -> List<Size> {
  positions(known.legs.size).filter(leg => @has_mark(bag, leg))
}

fn positions(count: Size) -> List<Size> { List.filled_by(count, at => at) }
