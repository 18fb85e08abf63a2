// Chooses the page and the dialog to draw. This and the modules in view/ only read the App.
import extra/term_ui as ui
import ./app { App }
import ./play { Play }
import ./view/desk_page
import ./view/ending
import ./view/header
import ./view/key_lines
import ./view/notes
import ./view/orders
import ./view/papers
import ./view/question
import ./view/replay
import ./view/title
import ./view/window

pub fn show(app: App, columns: Size, rows: Size) {
  has_room = window.has_room(columns, rows)

  // A page that isn't drawn forgets how far it was scrolled, so it's given no rows instead.
  ui.column(height: if has_room { :fill } else { :fixed(0) }, () => {
    if app.play is some(play) { page(play) } else { title.page(app.level, app.number) }
  })

  if app.play is some(play) and app.is_asking {
    if has_room { question.dialog(play.case) } else { question.unframed(play.case) }
  } else if not has_room {
    window.notice(columns, rows)
  } else if app.play is some(play) {
    dialog(play)
  }
}

fn page(play: Play) {
  known = play.case.game.records()
  header.show(play.case, play.shown_time())
  match play.page {
    :case_file => {
      has_to_scroll = papers.case_file(play.case)
      key_lines.for_case_file(has_to_scroll)
    }
    :handbook => {
      has_to_scroll = papers.handbook()
      key_lines.for_handbook(has_to_scroll)
    }
    :desk | :ordering(_) | :report => {
      desk_page.show(play.desk, known)
      key_lines.for_desk(play)
    }
    :notebook(row) => {
      notes.page(play.desk, known, row)
      key_lines.for_notebook(play)
    }
    :passing(order, _) => {
      replay.page(known, order, play.shown_time())
      key_lines.for_replay()
    }
    :ending => {
      ending.page(play.case, play.tally)
      key_lines.for_ending()
    }
  }
}

fn dialog(play: Play) {
  if play.page is :ordering(chosen) { orders.dialog(play.case.game, chosen) }
  if play.page is :report { orders.report_dialog(play.case.game) }
}
