// One leg's load sheet.
import extra/term_ui as ui
import extra/tui { Run, Style }
import /src/desk { Desk }
import /src/notebook
import /src/records { Records }
import /src/timetable { Leg, Load }
import ./ink { run }

const height = 11
const title_width = 16

pub fn panel(place: Desk, known: Records) {
  ui.panel("Load sheet", height: :fixed(height), () => {
    at = place.selected_leg(known) else return
    leg = known.legs[at]
    ink.line([
      run("{leg.plane.title} {leg.flight}", ink.strong),
      run(", heading {if leg.heads_east() { "east" } else { "west" }}"),
    ])
    ink.line(route(known, leg))
    if at < known.sheets.size and not place.opened.has(at) {
      ui.label("")
      ink.line([run("Enter", ink.key), run(" opens the sheet.")])
    } else {
      figures(place, known, at)
    }
  })
}

// The whole flight, with this leg picked out.
fn route(known: Records, leg: Leg) -> List<Run> {
  var stops: List<Run> = [run(leg.first_stop.title, lit(leg.is_first()))]
  for other in known.legs_of(leg.flight) {
    stops.push(run(" → ", lit(other == leg)))
    stops.push(run(other.to.title, lit(other == leg or other.to == leg.from)))
  }

  stops
}

fn lit(is_on: Bool) -> Style {
  if is_on { ink.strong } else { ink.faint }
}

fn figures(place: Desk, known: Records, at: Size) {
  leg = known.legs[at]
  letters = place.marked_bags(known, at).map(ink.letter)
  marks = if letters.is_empty() { "" } else { "Marks {letters.join(" ")}" }
  ink.line([run(marks.pad_end(title_width), ink.suitcase), run("Pieces    kg", ink.faint)])
  figure_row("Limit", "", "{leg.limit_kg}", ink.plain)
  figure_row("Booked", "{leg.booked.pieces}", "{leg.booked.kg}", ink.plain)

  // This row is underlined, because a rule of its own would take a row that the chart needs.
  room = leg.limit_kg - leg.booked.kg
  if room < 0 {
    figure_row("Overweight by", "", "{-room}", Style { ..ink.bad, underline: true })
  } else {
    // A missing bag may have come off by now, and left more room than the bookings do.
    title = if known.missing_on(leg).is_empty() { "Room for strays" } else { "Room if all fly" }
    figure_row(title, "", "{room}", Style { underline: true })
  }

  aboard = known.sheets.get(at) else return ui.label("It hasn't left yet.", style: ink.future)
  figure_row("Really aboard", "{aboard.pieces}", "{aboard.kg}", ink.plain)
  surplus_row("Difference", aboard.minus(leg.booked))
  if notebook.unexplained(place, known, at) is some(rest) { surplus_row("Unexplained", rest) }
}

fn surplus_row(title: Str, extra: Load) {
  style = if extra.is_zero() { ink.faint } else { ink.suitcase }
  figure_row(title, ink.signed(extra.pieces), ink.signed(extra.kg), style)
}

fn figure_row(title: Str, pieces: Str, kg: Str, style: Style) {
  ui.label("{title.pad_end(title_width)}{pieces.pad_start(6)}{kg.pad_start(6)}", style: style)
}
