// The size of window that the pages need, and the notice that a smaller one shows in their place.
import extra/term_ui as ui

const min_columns = 80
const min_rows = 24

pub fn has_room(columns: Size, rows: Size) -> Bool { columns >= min_columns and rows >= min_rows }

pub fn notice(columns: Size, rows: Size) {
  ui.text("Needs a window of {min_columns} by {min_rows}. This one is {columns} by {rows}.")
}
