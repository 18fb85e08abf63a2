// The notebook's page: one bag's marked legs, and where they lead.
import extra/term_ui as ui
import /src/clock
import /src/desk { Desk }
import /src/habits { Habit }
import /src/notebook { Query }
import /src/records { Records }
import /src/timetable { Leg }
import ./flights
import ./ink { run }
import ./papers

pub fn page(place: Desk, known: Records, chosen: Size) {
  ui.panel("Notebook", height: :fill, padding: (1, 0), () => {
    ink.line([
      run(flights.pencil_text(place, known), ink.suitcase),
      run(", booked on {papers.trip_text(place.pencil_bag(known))}"),
    ])
    ui.column(height: :fill, () => marked_legs(place, known, chosen))
    end = notebook.trail_end(place, known)
    ink.line([
      run("Trail ends ", ink.strong),
      run("at {end.island.title}, {clock.day_and_time_text(end.time)}"),
    ])
  })
}

fn marked_legs(place: Desk, known: Records, chosen: Size) {
  entries = notebook.entries(place, known)
  if entries.is_empty() {
    return ui.label("No legs yet. At the desk, Space marks one for this bag.", style: ink.faint)
  }

  ui.row(() => {
    ui.label("{flights.headings}  Query", style: ink.faint, width: :fill)
    ui.label("{chosen + 1} of {entries.size}", style: ink.faint)
  })

  flights.scrolling_rows(entries.size, chosen, row => {
    entry = entries[row]
    flights.leg_row(place, known, entry.leg) + [run("  {query_name(entry.query)}", ink.bad)]
  })

  ui.column(height: :fixed(2), () => if entries[chosen].query is some(query) {
    leg = known.legs[entries[chosen].leg]
    ui.styled_text([run(explanation(query, leg, known.crews.at(leg.from).habit), ink.bad)])
  })
}

fn query_name(query: Query?) -> Str {
  match query {
    some(:gap(_)) => "gap"
    some(:too_early(_)) => "too early"
    some(:habit(_)) => "habit"
    some(:sheet(_)) => "sheet"
    none => ""
  }
}

fn explanation(query: Query, leg: Leg, habit: Habit) -> Text {
  from = leg.from.title
  match query {
    :gap(island) => "This leg leaves {from}, but the bag would be at {island.title}."
    :too_early(time) =>
      "This leg leaves before the bag would be at {from}, on {clock.day_and_time_text(time)}."
    :habit(since) => if habit is :rested {
      "{from} sends strays {habit.wording}, and the bag would only have reached it on {clock.day_and_time_text(since)}."
    } else {
      "{from} sends strays {habit.wording}, and this isn't one."
    }
    :sheet(rest) => "The marks on this leg don't fit its sheet, since no bags could make up its Unexplained of {ink.signed(rest.pieces)} {ink.signed(rest.kg)}."
  }
}
