// Giving an order, and hearing what came of it.
import extra/term_ui as ui
import /src/clock
import /src/game { Game, Order, Report }
import /src/islands { Island }
import ./ink { run }

pub fn dialog(game: Game, chosen: Order?) {
  ends = clock.time_text(game.now() + clock.hour)
  ui.dialog("order", "Spend an hour", width: :fixed(64), () => {
    ui.label(" Which shed will the suitcase be in at {ends}?", style: ink.strong)
    ui.label("")
    for island in Island.all {
      crew = game.records().crews.at(island)
      row = [
        run(" {island.number()}", ink.key),
        run(" Search {island.title.pad_end(7)}"),
        run(
          "{crew.habit.wording}{if crew.is_hasty { ", hasty" } else { "" }}".pad_end(44),
          ink.faint,
        ),
      ]
      ink.line(ink.highlighted(row, chosen == :search(island)))
    }

    wait = [run(" w", ink.key), run(" Wait, and read the next hour's sheets".pad_end(59))]
    ink.line(ink.highlighted(wait, chosen == :wait))
    if chosen is none {
      ui.label(" Choose one of these orders.", style: ink.suitcase)
      ink.key_line([("↑↓ 1-8 w", "choose"), ("Esc", "back to the records")])
    } else {
      ui.label("")
      ink.key_line([("↑↓", "choose"), ("Enter", "go ahead"), ("Esc", "back to the records")])
    }
  })
}

pub fn report_dialog(game: Game) {
  report = game.reports.last() else panic("a report follows an order")
  ui.dialog("report", clock.time_text(report.ended), width: :fixed(56), gap: 1, () => {
    ui.column(gap: 1, padding: (1, 0), () => {
      ui.text(report_text(report))
      ui.text("New sheets are in. The ship sails in {game.hours_left.with_noun("hour", "hours")}.")
    })

    ink.key_line([("Enter", "back to the records")])
  })
}

// Describes an order that didn't find the suitcase.
pub fn report_text(report: Report) -> Text {
  :search(island) = report.order else return "You waited, and the planes flew on."
  if report.other_kg.is_empty() { return "{island.title}'s shed had no strays in it at all." }
  "{island.title}'s shed had only other people's bags: {ink.weights(report.other_kg)}."
}
