// How a case ended, and where the suitcase had been all along.
import extra/term_ui as ui
import extra/tui { Run }
import /src/airline { Step }
import /src/cases { Case }
import /src/clock
import /src/game { Report }
import /src/tally { Tally }
import ./ink { run }

pub fn page(case: Case, tally: Tally?) {
  trail = case.game.trail() else panic("the ending is only shown once the case is over")
  ui.column(padding: (1, 1), () => {
    if case.game.is_found { caught(case) } else { missed(case) }
    if tally is some(counted) { ui.label(tally_text(counted), style: ink.strong) }
  })

  ui.panel("Where it went", height: :fill, () => ui.scroll("trail", () => {
    for (_, row) in timeline(trail, case.game.reports) { ink.line(row) }
  }))
}

table praise(stars: Size) -> Str {
  3    => "Found at the first search!"
  2    => "Found at the second search."
  else => "Found, after turning the islands upside down."
}

fn caught(case: Case) {
  (story, stars) = (case.story, case.game.stars())
  ink.line([
    run("{"★".repeat(stars)}{"☆".repeat(3 - stars)} ", ink.suitcase),
    run(praise(stars), ink.good),
  ])
  ui.text(
    "A launch races the {story.look} suitcase out to the {story.ship}. {story.owner} opens it on the gangway, and it's all there: {story.contents}."
  )
}

fn missed(case: Case) {
  story = case.story
  ui.label("The {story.ship} has sailed.", style: ink.bad)
  ui.text(
    "{story.owner} waves from the rail in yesterday's clothes. The {story.look} suitcase has a holiday of its own, with {story.contents}."
  )
}

fn tally_text(tally: Tally) -> Text {
  wrong = if tally.wrong == 0 { "none" } else { "{tally.wrong}" }
  "You pencilled {tally.right} of its {tally.flown} legs, and {wrong} that it didn't fly."
}

// The suitcase's steps and the player's orders, in the order that they happened.
fn timeline(trail: [Step], reports: [Report]) -> List<(Int, List<Run>)> {
  var rows = List<(Int, List<Run>)>()
  for steps in trail.chunks_by(step => (step.leg.flight, step.fate)) {
    leg = steps[0].leg
    rows.push(
      (leg.departs, [run(" {clock.day_and_time_text(leg.departs)}  ", ink.faint), step_text(steps)])
    )
  }

  for report in reports {
    :search(island) = report.order else continue
    text = " {clock.day_and_time_text(report.ended)}  Your search of {island.title} ended."
    rows.push((report.ended, [run(text, ink.key)]))
  }

  rows.sorted_by(row => row.0)
}

// These steps are all on one flight, and have the same fate.
fn step_text(steps: [Step]) -> Run {
  (leg, last) = (steps[0].leg, steps[steps.size - 1].leg)
  match steps[0].fate {
    :carried => {
      stops = steps.map(step => step.leg.to.title).join(" → ")
      run(
        "Flew on {leg.flight}, {leg.from.title} → {stops}, landing at {clock.time_text(last.lands)}."
      )
    }
    :left_behind => run("Left at {leg.from.title}, as {leg.flight} was overweight.", ink.suitcase)
    :unloaded_early =>
      run("Unloaded from {leg.flight} a stop early, at {leg.from.title}.", ink.suitcase)
    :untouched => panic("a trail only has the departures that touched the suitcase")
  }
}
