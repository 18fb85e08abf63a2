// What the screen shows. This and the pages in view/ only read the App.
import extra/term_ui as ui
import ./app { App }
import ./play { Play }
import ./view/chart
import ./view/ending
import ./view/flights
import ./view/header
import ./view/ink
import ./view/notes
import ./view/orders
import ./view/papers
import ./view/question
import ./view/sheet
import ./view/title
import ./view/window

pub fn show(app: App, columns: Size, rows: Size) {
  has_room = window.has_room(columns, rows)

  // A page that isn't drawn forgets how far it was scrolled, so it's given no rows instead.
  ui.column(height: if has_room { :fill } else { :fixed(0) }, () => {
    if app.play is some(play) { draw(play) } else { title.page(app.level, app.number) }
  })

  if app.play is some(play) and app.is_asking {
    if has_room { question.dialog(play.case) } else { question.unframed(play.case) }
  } else if not has_room {
    window.notice(columns, rows)
  } else if app.play is some(play) {
    draw_dialog(play)
  }
}

fn draw(play: Play) {
  header.show(play.case, play.shown_time())
  match play.page {
    :case_file => {
      has_to_scroll = papers.case_file(play.case)
      paper_keys(has_to_scroll, ("h", "handbook: how to play"))
    }
    :handbook => {
      has_to_scroll = papers.handbook()
      paper_keys(has_to_scroll, ("c", "case file"))
    }
    :desk | :ordering(_) | :report => desk_page(play)
    :notebook(row) => {
      notes.page(play.desk, play.case.game.records(), row)
      keys_or_dead_end(play, [
        ("↑↓", "choose"),
        ("Enter", "go"),
        ("Space", "rub out"),
        ("b", "pencil"),
        ("f", "follow"),
        ("Esc", "desk"),
        ("q", "quit"),
      ])
    }
    :passing(order, _) => {
      searched = if order is :search(island) { island } else { none }
      title = if searched is some(island) {
        "{island.title} is searching its shed"
      } else {
        "Waiting"
      }

      chart.of_traffic(title, play.case.game.records().legs, play.shown_time(), searched)
      ink.key_line([("Enter", "skip")])
    }
    :ending => {
      ending.page(play.case, play.tally)
      ink.key_line([
        ("n", "new case"),
        ("↑↓", "scroll"),
        ("Esc", "look over the records"),
        ("q", "quit"),
      ])
    }
  }
}

fn paper_keys(has_to_scroll: Bool, other_paper: (Str, Str)) {
  var keys: List<(Str, Str)> = [("Enter", "to the records")]
  if has_to_scroll { keys.push(("↑↓", "scroll")) }
  ink.key_line(keys + [other_paper, ("q", "quit")])
}

fn draw_dialog(play: Play) {
  if play.page is :ordering(chosen) { orders.dialog(play.case.game, chosen) }
  if play.page is :report { orders.report_dialog(play.case.game) }
}

fn desk_page(play: Play) {
  known = play.case.game.records()
  flights.filters(play.desk, known)
  ui.row(height: :fill, () => {
    flights.list(play.desk, known)
    ui.column(width: :fill, () => {
      sheet.panel(play.desk, known)
      chart.of_leg(play.desk.selected_leg(known).map(at => known.legs[at]), play.desk.island)
    })
  })

  var keys: List<(Str, Str)> = [("Enter", "open"), ("Space", "mark"), ("n", "now")]
  if play.case.game.status() is :searching {
    keys += [("s", "search"), ("w", "wait")]
  } else {
    keys.push(("s", "ending"))
  }

  keys_or_dead_end(play, keys + [("c", "case"), ("h", "handbook"), ("q", "quit")])
}

fn keys_or_dead_end(play: Play, keys: [(Str, Str)]) {
  dead_end = play.dead_end else return ink.key_line(keys)
  message = match dead_end {
    :no_departure(island) => "No later plane leaves {island.title}."
    :all_passed_over(island) => "No later plane could have taken it from {island.title}."
  }

  ui.label(" {message}", style: ink.bad)
}
