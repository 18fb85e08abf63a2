// The question that q asks before it ends a case.
import extra/term_ui as ui
import /src/cases { Case }
import ./ink

pub fn dialog(case: Case) {
  ui.dialog("quit", "Quit", width: :fixed(44), gap: 1, () => {
    ui.column(padding: (1, 0), () => ui.text(words(case)))
    ink.key_line([("y", "quit"), ("Any other key", "play on")])
  })
}

// For a window that may have no room for a dialog.
pub fn unframed(case: Case) {
  ui.text("{words(case)}\ny quits, and any other key plays on.")
}

fn words(case: Case) -> Text {
  "Quit {case.level.title} case {case.number}?\nYour pencil marks will be lost."
}
