// The bottom row of each page of a case, which lists the page's keys.
import extra/term_ui as ui
import /src/play { Play }
import ./ink

pub fn for_case_file(has_to_scroll: Bool) {
  for_paper(has_to_scroll, ("h", "handbook: how to play"))
}

pub fn for_handbook(has_to_scroll: Bool) { for_paper(has_to_scroll, ("c", "case file")) }

fn for_paper(has_to_scroll: Bool, other_paper: (Str, Str)) {
  var keys: List<(Str, Str)> = [("Enter", "to the records")]
  if has_to_scroll { keys.push(("↑↓", "scroll")) }
  ink.key_line(keys + [other_paper, ("q", "quit")])
}

pub fn for_desk(play: Play) {
  var keys: List<(Str, Str)> = [("Enter", "open"), ("Space", "mark"), ("n", "now")]
  if play.case.game.status() is :searching {
    keys += [("s", "search"), ("w", "wait")]
  } else {
    keys.push(("s", "ending"))
  }

  keys_or_dead_end(play, keys + [("c", "case"), ("h", "handbook"), ("q", "quit")])
}

pub fn for_notebook(play: Play) {
  keys_or_dead_end(play, [
    ("↑↓", "choose"),
    ("Enter", "go"),
    ("Space", "rub out"),
    ("b", "pencil"),
    ("f", "follow"),
    ("Esc", "desk"),
    ("q", "quit"),
  ])
}

pub fn for_replay() { ink.key_line([("Enter", "skip")]) }

pub fn for_ending() {
  ink.key_line([
    ("n", "new case"),
    ("↑↓", "scroll"),
    ("Esc", "look over the records"),
    ("q", "quit"),
  ])
}

fn keys_or_dead_end(play: Play, keys: [(Str, Str)]) {
  dead_end = play.dead_end else return ink.key_line(keys)
  message = match dead_end {
    :no_departure(island) => "No later plane leaves {island.title}."
    :all_passed_over(island) => "No later plane could have taken it from {island.title}."
  }

  ui.label(" {message}", style: ink.bad)
}
