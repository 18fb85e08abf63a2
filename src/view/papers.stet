// The case file and the handbook. Between them they show every habit that can move a bag, so a
// change to handling.stet or habits.stet needs one here too. papers.tests sets the two side by
// side.
import extra/term_ui as ui
import /src/cases { Case }
import /src/clock
import /src/game { Game, Report }
import /src/handling { the_suitcase }
import /src/islands { Island }
import /src/records { Booking }
import ./ink { run }
import ./orders

// Returns whether it's too long to be shown without scrolling.
pub fn case_file(case: Case) -> Bool {
  // It never gives the trail away, even once the case is over.
  claim never uses Game.trail

  (story, known) = (case.story, case.game.records())
  sheet_of_paper("Case file", () => {
    ui.styled_text([
      run("{ink.letter(the_suitcase)}: ", ink.suitcase),
      run("{story.owner}'s {story.look} suitcase, "),
      run("{known.suitcase.kg} kg", ink.suitcase),
      run(", was checked in for "),
      run(trip_text(known.suitcase), ink.suitcase),
      run(
        ". It went astray. Open that flight's sheets to see where it came off, and follow it from there."
      ),
    ])

    ui.column(() => {
      // Without this promise, a hasty crew might make room for the suitcase on a plane that's full.
      ui.label("The only other bags astray (no more will go astray today)", style: ink.strong)
      for bag, other in known.missing() {
        if bag == the_suitcase { continue }
        twin = if other.kg == known.suitcase.kg { "  The same weight!" } else { "" }
        ink.line([
          run("{ink.letter(bag)}: ", ink.suitcase),
          run("{other.kg} kg, from {trip_text(other)}"),
          run(twin, ink.bad),
        ])
      }
    })

    ui.column(() => {
      ui.label("How each island sends strays out of its shed", style: ink.strong)
      for island in Island.all {
        crew = known.crews.at(island)
        ink.line([
          run("{island.number()}", ink.key),
          run(" {island.title.pad_end(7)}{crew.habit.wording.pad_end(35)}"),
          run(if crew.is_hasty { "hasty crew" } else { "" }, ink.bad),
        ])
      }
    })

    searches(case.game.misses())
  })
}

fn searches(misses: [Report]) {
  if misses.is_empty() { return }
  ui.column(() => {
    ui.label("Your searches", style: ink.strong)
    for report in misses {
      ink.line([
        run(clock.time_text(report.ended), ink.faint),
        run("  {orders.report_text(report)}"),
      ])
    }
  })
}

pub fn trip_text(booking: Booking) -> Text {
  "flight {booking.flight}, {clock.day_and_time_text(booking.departs)}, {booking.from.title} to {booking.to.title}"
}

const handbook_entries = [
  (
    "Strays",
    "A bag that misses its flight lies in that island's shed until a plane leaves that suits the crew. It's then tagged to that flight's last stop, and reaches the shed there as it lands. Leg 1/3 starts a flight, and 3/3 ends it. A stray stays a stray, even on its own flight or at the island that it was booked to.",
  ),
  (
    "Weight",
    "At any stop, an overweight plane leaves bags behind until it fits: strays before booked bags, and the heaviest first. If that's a tie, as between two strays of the same weight, it leaves the suitcase first.",
  ),
  (
    "Haste",
    "A hasty crew sometimes unloads a bag from the plane that brought it in, if it's tagged to the very next stop.",
  ),
  (
    "Sheds",
    "A bag that's left behind or unloaded early reaches the shed as that plane leaves, unless it was there already: then its wait goes on. A wait of exactly two hours is long enough.",
  ),
  (
    "Sheets",
    "They never lie. A difference is the strays aboard, less the booked bags that aren't. So +2 +37 is two strays of 37 kg in all, unless the flight is in the case file. There a missing 20 kg bag shows as -1 -20, or as 0 +3 with a 23 kg stray in its place, or not at all with a stray of its own weight.",
  ),
  (
    "Searches",
    "Reading is free. A search takes an hour, and finds what's in the shed as that hour ends, so look ahead at the flights that are due. No case needs a guess, but you may have to wait for a sheet.",
  ),
  (
    "Notebook",
    "Unexplained is what was aboard, less the booked bags that aren't in the case file, less the bags that you marked. The notebook queries a leg that doesn't fit the one above it, the crew's habit or a sheet that you've opened. Skipping a plane that would have taken the bag isn't queried. From the trail's end, f passes over each departure whose sheet you've opened, if no pieces or kg are unexplained. It stops at any other, even if it's closed or due.",
  ),
]

// Returns whether it's too long to be shown without scrolling.
pub fn handbook() -> Bool {
  sheet_of_paper(
    "Baggage handbook",
    () => ui.column(
      () => for (topic, rule) in handbook_entries {
        ui.row(() => {
          ui.label(topic, style: ink.suitcase, width: :fixed(10))
          ui.text(rule, width: :fill)
        })
      }
    ),
  )
}

// Returns whether it has to scroll.
fn sheet_of_paper(title: Str, children: fn()) -> Bool {
  var has_to_scroll = false
  ui.panel(title, height: :fill, padding: (1, 0), () => ui.with_size((_, rows_shown) => {
    ui.scroll(title, () => ui.with_size(height: :fit, (_, rows) => {
      has_to_scroll = rows > rows_shown
      ui.column(gap: 1, children)
    }))
  }))

  has_to_scroll
}
