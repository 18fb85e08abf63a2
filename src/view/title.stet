// The title screen, where the player picks a level.
import extra/term_ui as ui
import /src/clock
import /src/levels { Level }
import ./ink { run }

const suitcase = [
  "        ╭─────╮        ",
  "╭──┬┬───┴─────┴───┬┬──╮",
  "│  ││ AVOA        ││  │",
  "│  ├┤       FENN  ├┤  │",
  "│  ││  HASK?      ││  │",
  "╰──┴┴─────────────┴┴──╯",
]

pub fn page(chosen: Level, number: Size) {
  ui.spacer()
  for row in suitcase { ui.label(row, style: ink.suitcase, align: :center) }
  ui.column(gap: 1, padding: (0, 1), () => {
    ui.label("T H E   W A N D E R I N G   S U I T C A S E", style: ink.strong, align: :center)
    ui.label("Catch a lost bag before its owner's ship sails. It won't keep still.", align: :center)
    ui.column(
      () => for level in Level.all {
        row = [run(" {level.title.pad_end(9)}", ink.strong), run(summary(level).pad_end(58))]
        ui.styled_text(ink.highlighted(row, level == chosen), wraps: false, align: :center)
      }
    )
  })

  ui.spacer()
  ink.key_line([("↑↓", "choose"), ("Enter", "open case {number}"), ("q", "quit")])
}

fn summary(level: Level) -> Text {
  days = clock.days_from(level.first_day).size
  strays = level.also_missing.with_noun("other stray", "other strays")
  "{level.hours} hours, {days} days of records, {strays}{if level.has_twin { " (one a twin)" } else { "" }}"
}
