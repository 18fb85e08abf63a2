// The state of the program, and what each key does. The view only reads it.
import extra/tui { Key }
import ./cases { Case }
import ./clock
import ./desk { Desk }
import ./islands { Island }

const rows_per_page = 10

pub type App { pub readonly case: Case, pub readonly desk: Desk }

pub fn App.with_case(take case: Case) -> App {
  App { desk: Desk.new(clock.day_of(case.game.records().suitcase.departs)), case }
}

pub fn App.press(edit self, key: Key) {
  known = @case.game.records()
  match key {
    :up => @desk.move_by(known, -1)
    :down => @desk.move_by(known, 1)
    :page_up => @desk.move_by(known, -rows_per_page)
    :page_down => @desk.move_by(known, rows_per_page)
    :home => @desk.move_by(known, -known.legs.size)
    :end => @desk.move_by(known, known.legs.size)
    :left => @desk.turn_day(known, -1)
    :right => @desk.turn_day(known, 1)
    :enter => @desk.open_sheet(known)
    :char(' ') => @desk.toggle_mark(known)
    :char('n') => @desk.go_to(known, @case.game.now())
    :char('0') => @desk.choose_island(known, none)
    else => if island_for(key) is some(island) { @desk.choose_island(known, island) }
  }
}

fn island_for(key: Key) -> Island? {
  :char(typed) = key else return none
  Island.all.get(Int(try typed.to_digit(10)) - 1)
}
