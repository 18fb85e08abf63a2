// One case as the player sees it: the page that's open, and what each key does there.
import extra/tui { Key }
import ./cases { Case }
import ./clock { Minute }
import ./desk { Desk }
import ./game { Order }
import ./islands { Island }
import ./notebook { DeadEnd }
import ./tally { Tally }

const rows_per_page = 10

pub type Page =
  | case_file
  | handbook
  | desk
  | notebook(Size)        // The pencil's marked legs, and the row that's chosen.
  | ordering(Order?)      // The orders, and the one that's chosen.
  | passing(Order, Size)  // A replay of the hour that was just spent, this many minutes in.
  | report
  | ending

pub type Play {
  pub readonly case: Case,
  pub readonly desk: Desk,
  pub readonly page: Page = :case_file,
  pub readonly dead_end: DeadEnd? = none,  // where the last key found no plane to follow
  pub readonly tally: Tally? = none,       // of the marks as they were when the case ended
}
  // The ending, which gives the trail away, is only shown once the case is over.
  claim if @page is :ending { @case.game.is_found or @case.game.hours_left == 0 }
  claim every pub method except [press] { @case == old @case and @tally == old @tally }

  // Orders are only offered while it's open, so no later Enter can count the marks again.
  claim if @page is :ordering(_) { not @case.game.is_found and @case.game.hours_left > 0 }

pub fn Play.new(take case: Case) -> Play {
  Play { desk: Desk.new(clock.day_of(case.game.records().suitcase.departs)), case }
}

pub fn Play.press(edit self, key: Key) {
  // Reading is free. Only confirming an order changes the case, and that takes exactly one hour.
  claim if not (old @page is :ordering(some(_)) and key is :enter) { @case == old @case }
  claim if old @page is :ordering(some(_)) and key is :enter {
    was = (old @case).game
    @case.game.now() == was.now() + if was.is_found or was.hours_left == 0 { 0 } else { 60 }
  }

  // The order that's carried out is the one that was chosen.
  claim if old @page is :ordering(some(order)) and key is :enter {
    @case == Case { ..old @case, game: (old @case).game.after(order) }
  }

  // Only s or w at the desk brings up the orders. s chooses the island that's picked, if any.
  claim if @page is :ordering(chosen) and old @page is not :ordering(_) {
    old @page is :desk and match key {
      :char('s') => chosen == @desk.island.map(island => Order.search(island))
      :char('w') => chosen is some(:wait)
      else => false
    }
  }

  // There, a digit chooses its island, and w a wait. Only those and the arrows change the choice.
  claim if old @page is :ordering(_) and key is :char(typed) and typed is '1'..='8' {
    @page is :ordering(some(:search(island))) and Int(island) == Int(typed) - Int('1')
  }

  claim if old @page is :ordering(_) and key is :char('w') { @page is :ordering(some(:wait)) }
  claim if old @page is :ordering(was) and @page is :ordering(chosen) and chosen != was {
    key is :char('1'..='8' | 'w') | :up | :down
  }

  // An order is put away once it's confirmed or canceled, so a second Enter can't repeat it.
  claim if key is :escape { @page is not :ordering(_) }
  claim if key is :enter {
    if old @page is :ordering(none) { @page is :ordering(none) } else { @page is not :ordering(_) }
  }

  // Only Esc leaves the ending. The App holds that back until the ending has been shown.
  claim if old @page is :ending {
    @page == if key is :escape { :desk } else { :ending }
  }

  // A case that's over stays over, and is never replayed again.
  claim if (old self).is_played_out() { @is_played_out() }

  // The tally is fixed once the case is over.
  claim if (old @case).game.status() is not :searching { @tally == old @tally }

  // Only Enter at the desk opens a sheet, so f and the notebook never do.
  claim if not (old @page is :desk and key is :enter) { @desk.opened == (old @desk).opened }

  // When there's no plane to follow, nothing moves.
  claim if @dead_end is not none { @desk == old @desk and @page == old @page }

  @dead_end = none
  match @page {
    :case_file | :handbook => if key is :enter | :escape {
      @page = :desk
    } else {
      @pick_up_paper(key)
    }
    :desk => @press_at_desk(key)
    :notebook(row) => @press_in_notebook(row, key)
    :ordering(chosen) => @press_in_order(chosen, key)
    :passing(_, _) => @end_replay()
    :report => if key is :enter | :escape { @page = :desk }
    :ending => if key is :escape { @page = :desk }
  }
}

// Returns the play as this key would leave it.
pub fn Play.after(self, key: Key) -> Play {
  var next = copy self
  next.press(key)
  next
}

// Moves the replay on by a minute.
pub fn Play.tick(edit self) {
  :passing(order, minutes) = @page else return
  if minutes < clock.hour { @page = :passing(order, minutes + 1) } else { @end_replay() }
}

fn Play.end_replay(edit self) {
  @page = if @case.game.status() is :searching { :report } else { :ending }
}

// Says whether the case is over, and its last replay too.
pub spec fn Play.is_played_out(self) -> Bool {
  (@case.game.is_found or @case.game.hours_left == 0) and @page is not :passing(_, _)
}

// The time that the screen shows, which is behind the game's during a replay.
pub fn Play.shown_time(self) -> Minute {
  now = @case.game.now()
  if @page is :passing(_, minutes) { now - clock.hour + minutes } else { now }
}

fn Play.press_in_order(edit self, chosen: Order?, key: Key) {
  proved require @page is :ordering(_)

  match key {
    :enter => if chosen is some(order) {
      @case.game.spend_hour(order)
      @tally = Tally.of(@desk, @case.game)
      @page = :passing(order, 0)
    }
    :escape => @page = :desk
    :up => @page = :ordering(neighbor(chosen, -1))
    :down => @page = :ordering(neighbor(chosen, 1))
    :char('w') => @page = :ordering(:wait)
    else => if island_for(key) is some(island) { @page = :ordering(:search(island)) }
  }
}

// With nothing chosen, a step down leads to the first order, and a step up to the last.
fn neighbor(chosen: Order?, steps: Int) -> Order {
  orders = Island.all.map(island => Order.search(island)) + [Order.wait]
  order = chosen else return orders[if steps > 0 { 0 } else { orders.size - 1 }]
  at = orders.find(order) else panic("every order is listed")
  orders[(at + steps).floor_mod(orders.size)]
}

fn Play.press_at_desk(edit self, key: Key) {
  known = @case.game.records()
  match key {
    :up => @desk.move_by(known, -1)
    :down => @desk.move_by(known, 1)
    :page_up => @desk.move_by(known, -rows_per_page)
    :page_down => @desk.move_by(known, rows_per_page)
    :home => @desk.move_by(known, -known.legs.size)
    :end => @desk.move_by(known, known.legs.size)
    :left => @desk.turn_day(known, -1)
    :right => @desk.turn_day(known, 1)
    :enter => @desk.open_sheet(known)
    :char(' ') => @desk.toggle_mark(known)
    :char('b') => @desk.take_next_pencil(known)
    :char('t') => @page = :notebook(0)
    :char('f') => @follow()
    :char('n') => @desk.go_to_time(known, @case.game.now())
    :char('s') => @offer(@desk.island.map(island => Order.search(island)))
    :char('w') => @offer(:wait)
    :char('c' | 'h' | '?') => @pick_up_paper(key)
    :char('0') => @desk.choose_island(known, none)
    else => if island_for(key) is some(island) { @desk.choose_island(known, island) }
  }
}

fn Play.press_in_notebook(edit self, row: Size, key: Key) {
  known = @case.game.records()
  chosen = @desk.marked_legs(known, @desk.pencil).get(row)
  match key {
    :up => @choose_row(row - 1)
    :down => @choose_row(row + 1)
    :page_up => @choose_row(row - rows_per_page)
    :page_down => @choose_row(row + rows_per_page)
    :home => @choose_row(0)
    :end => @choose_row(known.legs.size)
    :enter => if chosen is some(at) { @go_to_leg(at) }
    :char(' ') => if chosen is some(at) {
      @desk.rub_out(at)
      @choose_row(row)
    }
    :char('b') => {
      @desk.take_next_pencil(known)
      @choose_row(0)
    }
    :char('f') => @follow()
    :escape | :char('t') => @page = :desk
    else => {}
  }
}

// The choice stops at the notebook's first and last legs.
fn Play.choose_row(edit self, row: Int) {
  count = @desk.marked_legs(@case.game.records(), @desk.pencil).size
  @page = :notebook(row.clamp(0, max(count - 1, 0)))
}

fn Play.follow(edit self) {
  match notebook.next_lead(@desk, @case.game.records()) {
    :leg(at) => @go_to_leg(at)
    :dead_end(why) => @dead_end = why
  }
}

fn Play.go_to_leg(edit self, at: Size) {
  @desk.go_to_leg(@case.game.records(), at)
  @page = :desk
}

fn Play.pick_up_paper(edit self, key: Key) {
  if key is :char('c') { @page = :case_file }
  if key is :char('h' | '?') { @page = :handbook }
}

// Once the case is over there's nothing to order, so the same keys lead back to its ending.
fn Play.offer(edit self, order: Order?) {
  @page = if @case.game.status() is :searching { :ordering(order) } else { :ending }
}

fn island_for(key: Key) -> Island? {
  :char(typed) = key else return none
  Island.all.get(Int(try typed.to_digit(10)) - 1)
}
