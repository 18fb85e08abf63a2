// Keys and pages for the tests that try a rule on each of them.
import /test/keys { down, end, enter, esc, home, left, page_down, page_up, right, space, tab, up }
import ./player { close_report, pass_hours, search, start_searching, start_waiting, wait_an_hour }

// Neither q nor y is among these.
pub const single_keys: List<Text> = typed_keys + [enter, esc, space, tab] + moving_keys

const typed_keys: List<Text> = [
  "0", "1", "5", "8", "9", "b", "c", "f", "h", "n", "s", "t", "w", "é",
]

const moving_keys: List<Text> = [up, down, right, left, home, end, page_up, page_down]

// Ctrl-Y, Shift-Tab, Ctrl-↓ and Shift-↑
pub const modified_keys: List<Text> = ["\x19", "\x1b[Z", "\x1b[1;5B", "\x1b[1;2A"]

// From the desk of Chief case 1, these lead to each page that comes before the ending.
pub const ways_to_pages: List<Text> = [
  "{search(:cawdy)}{close_report}c{down}",  // the case file, scrolled part of the way
  "h",                                      // the handbook
  "3{down}{space}",                         // the desk, with a filter and a mark
  "{space}{down}{space}t{down}",            // the notebook, on its second leg
  "s",                                      // the orders, with none chosen
  "s3",                                     // and with a search chosen
  start_waiting,                            // a replay
  wait_an_hour,                             // a report
  pass_hours(1) + start_searching(:eskay),  // the replay of a catch
]
