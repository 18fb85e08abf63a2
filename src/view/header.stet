// The clock, and what's lost.
import extra/term_ui as ui
import /src/cases { Case }
import /src/clock { Minute }
import ./ink { run }

pub fn show(case: Case, time: Minute) {
  game = case.game
  ui.row(() => {
    // This gets the room that the times leave, so it's the case number that's shortened.
    ui.label(" {case.level.title} case {case.number}", style: ink.strong, width: :fill)
    ink.line([
      run(" {clock.day_and_time_text(time)}", ink.strong),
      run("   The {case.story.ship} sails at {clock.time_text(game.sails)} "),
      run("■".repeat(game.hours_left), if game.hours_left > 1 { ink.good } else { ink.bad }),
      run("{"□".repeat(game.reports.size)} ", ink.faint),
    ])
  })

  lost = game.records().suitcase
  others = game.records().also_missing.map(other => other.kg)
  ink.line([
    run(" Lost   ", ink.faint),
    run("{lost.kg} kg", ink.suitcase),
    run(" on {clock.day_of(lost.departs).short}'s "),
    run("{lost.flight}", ink.suitcase),
    run(", {lost.from.title} to {lost.to.title}"),
    run("   Other strays ", ink.faint),
    run(ink.weights(others)),
  ])
}
