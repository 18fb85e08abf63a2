// One leg's load sheet.
import extra/term_ui as ui
import extra/tui { Run, Style }
import /src/desk { Desk }
import /src/records { Records }
import /src/timetable { Leg, Load }
import ./ink { run }

const height = 11

pub fn panel(place: Desk, known: Records) {
  ui.panel("Load sheet", height: :fixed(height), () => {
    at = place.selected_leg(known) else return
    leg = known.legs[at]
    ink.line([
      run("{leg.plane.title} {leg.flight}", ink.strong),
      run(", heading {if leg.heads_east() { "east" } else { "west" }}"),
    ])
    ink.line(route(known, leg))
    aboard = known.sheets.get(at)
    if aboard is not none and not place.opened.has(at) {
      ui.label("")
      ink.line([run("Enter", ink.key), run(" opens the sheet.")])
    } else {
      figures(known, leg, aboard)
    }
  })
}

// The whole flight, with this leg picked out.
fn route(known: Records, leg: Leg) -> List<Run> {
  var stops: List<Run> = [run(leg.first_stop.title, lit(leg.is_first()))]
  for other in known.legs_of(leg.flight) {
    stops.push(run(" → ", lit(other == leg)))
    stops.push(run(other.to.title, lit(other == leg or other.to == leg.from)))
  }

  stops
}

fn lit(is_on: Bool) -> Style {
  if is_on { ink.strong } else { ink.faint }
}

fn figures(known: Records, leg: Leg, sheet: Load?) {
  figure_row("", "Pieces", "kg", ink.faint)
  figure_row("Limit", "", "{leg.limit_kg}", ink.plain)
  figure_row("Booked", "{leg.booked.pieces}", "{leg.booked.kg}", ink.plain)
  room = leg.limit_kg - leg.booked.kg
  if room < 0 {
    figure_row("Overweight by", "", "{-room}", ink.bad)
  } else {
    // A missing bag may have come off by now, and left more room than the bookings do.
    title = if known.missing_on(leg).is_empty() { "Room for strays" } else { "Room if all fly" }
    figure_row(title, "", "{room}", ink.plain)
  }

  ui.separator()
  aboard = sheet else return ui.label("It hasn't left yet.", style: ink.future)
  extra = aboard.minus(leg.booked)
  figure_row("Really aboard", "{aboard.pieces}", "{aboard.kg}", ink.plain)
  style = if aboard == leg.booked { ink.faint } else { ink.suitcase }
  figure_row("Difference", ink.signed(extra.pieces), ink.signed(extra.kg), style)
}

fn figure_row(title: Str, pieces: Str, kg: Str, style: Style) {
  ui.label("{title.pad_end(16)}{pieces.pad_start(6)}{kg.pad_start(6)}", style: style)
}
