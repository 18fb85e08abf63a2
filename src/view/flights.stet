// The filters, and the list of the legs that they let through.
import extra/term_ui as ui
import extra/tui { Run }
import /src/clock
import /src/desk { Desk }
import /src/habits { Crew }
import /src/islands { Island }
import /src/records { Records }
import ./ink { run }

const list_width = 49
pub const headings = "  Leaves    No. Leg From    To    Lands   Sheet"

pub fn filters(place: Desk, known: Records) {
  var dates: List<Run> = [run(" Date   ", ink.faint), run("←→ ", ink.key)]
  for day in desk.day_choices(known) {
    dates += ink.highlighted([run(" {day?.date else "All"} ")], day == place.day)
  }

  // The key line is full, so the keys for taking notes are up here.
  ui.row(() => {
    ink.line(dates)
    ui.spacer()
    ink.key_line([("b", "pencil"), ("t", "notebook"), ("f", "follow")])
  })

  var choices: List<Run> = [run(" Island ", ink.faint)]
  choices += ink.highlighted([run("0", ink.key), run(" All")], place.island is none)
  for island in Island.all {
    choice = [run("{island.number()}", ink.key), run(" {island.title}")]
    choices += [run(" ")] + ink.highlighted(choice, island == place.island)
  }

  ink.line(choices)

  // With no island chosen, the crew that matters is the one that loaded the selected leg.
  island = place.island else place.selected_leg(known).map(at => known.legs[at].from)
  ink.line(if island is some(shown) { crew_note(shown, known.crews.at(shown)) } else { [] })
}

fn crew_note(island: Island, crew: Crew) -> List<Run> {
  [
    run(" {island.title} sends strays "),
    run(crew.habit.wording, ink.strong),
    run("."),
    run(if crew.is_hasty { " Its crew is hasty." } else { "" }, ink.bad),
  ]
}

pub fn list(place: Desk, known: Records) {
  rows = place.rows(known)
  selected = place.selected_row(rows)
  count = if selected is some(row) { ", {row + 1} of {rows.size}" } else { "" }
  title = "Flights{count} ── {pencil_text(place, known)}"
  ui.panel(title, width: :fixed(list_width), height: :fill, () => {
    ui.label(headings, style: ink.faint)
    cursor = selected else return ui.label(" No flights.")
    scrolling_rows(rows.size, cursor, row => {
      at = rows[row]
      leg_row(place, known, at, is_arrival: place.island == known.legs[at].to)
    })
  })
}

// Shows as many of the rows around the cursor as there's room for.
pub fn scrolling_rows(count: Size, cursor: Size, runs_of: fn(Size) -> List<Run>) {
  ui.with_size((_, height) => {
    // The cursor stays near the top, since it's the later flights that matter.
    first = (cursor - height / 3).clamp(0, max(count - height, 0))
    for row in first..min(first + height, count) {
      ink.line(ink.highlighted(runs_of(row), row == cursor))
    }
  })
}

pub fn pencil_text(place: Desk, known: Records) -> Text {
  "Pencil {ink.letter(place.pencil)}, {place.pencil_bag(known).kg} kg"
}

pub fn leg_row(place: Desk, known: Records, at: Size, is_arrival: Bool = false) -> List<Run> {
  leg = known.legs[at]
  flight = known.legs_of(leg.flight)
  style = if is_arrival {
    ink.faint
  } else if at >= known.sheets.size {
    ink.future
  } else {
    ink.plain
  }

  mark = match place.marked_bags(known, at) {
    [] => " "
    [bag] => ink.letter(bag)
    else => "+"
  }

  [
    run(mark, ink.suitcase),
    run(" {clock.day_and_time_text(leg.departs)} ", style),
    run("{leg.flight}", if known.suitcase.covers(leg) { ink.suitcase } else { style }),
    run(" {flight.count(other => other.departs <= leg.departs)}/{flight.size}", style),
    run(
      " {leg.from.title.pad_end(5)} → {leg.to.title.pad_end(5)} {clock.time_text(leg.lands)}",
      style,
    ),
    sheet_note(place, known, at),
  ]
}

// Once a sheet has been opened, the list remembers how it differed from the bookings.
fn sheet_note(place: Desk, known: Records, at: Size) -> Run {
  aboard = known.sheets.get(at) else return run("due".pad_start(8), ink.future)
  if not place.opened.has(at) { return run("·".pad_start(8), ink.faint) }
  extra = aboard.minus(known.legs[at].booked)
  if extra.is_zero() { return run("ok".pad_start(8), ink.faint) }
  run("{ink.signed(extra.pieces)} {ink.signed(extra.kg)}".pad_start(8), ink.strong)
}
