// A Session runs the view with no terminal, on the small case in helpers.tests.
import random
import extra/tui { Frame, Style }
import ./cases
import ./clock
import ./helpers { small_case }
import ./islands { Island }
import ./levels { Level }

const down = "\x1b[B"
const up = "\x1b[A"
const go = "\r\r"  // Confirms an order, and skips its replay.

fn small_app() -> App {
  var app = App.new(:trainee, 1, 0)
  app.open(small_case())
  app
}

fn frame_of(edit app: App, edit session: ui.Session, keys: Str) -> Frame {
  session.send_keys(keys)
  session.render((edit provider) => with ui.View = edit provider { show(edit app) })
}

fn screen_of(edit app: App, edit session: ui.Session, keys: Str) -> Text {
  frame_of(edit app, edit session, keys).text()
}

// Makes a screen's columns one space apart, so that a test needn't count them.
fn squeezed(screen: Str) -> Text { screen.words().list().join(" ") }

const asks = "Your pencil marks will be lost."

test "the title screen offers the levels" {
  var app = App.new(:trainee, 42, 0), session = ui.Session.new((80, 24))
  screen = screen_of(edit app, edit session, "")
  expect screen.contains("3 hours, 4 days of records, 4 other strays (one a twin)")
  expect screen.contains("open case 42")
}

// The detective reads the records directly, so a case is only fair if the screen has them all.
test "every fact that the detective uses is on an 80 by 24 screen" {
  level = each(Level.all)
  var app = App.new(level, 5, 0), session = ui.Session.new((80, 24))
  known = cases.deal(level, 5).game.records()
  file = squeezed(screen_of(edit app, edit session, "\r").replace("│", ""))
  expect file.contains("The only other bags astray (no more will go astray today)")
  for booking in [known.suitcase] + known.also_missing {
    when = clock.day_and_time_text(booking.departs)
    expect file.contains("{booking.kg} kg, ")
    expect file.contains(
      "flight {booking.flight}, {when}, {booking.from.title} to {booking.to.title}"
    )
  }

  for island in Island.all {
    crew = known.crews.at(island)
    expect file.contains("{island.title} {crew.habit.wording}")
    expect file.contains("{island.title} {crew.habit.wording} hasty") == crew.is_hasty
  }

  _ = screen_of(edit app, edit session, "\r\x1b[D")  // This shows every date.
  for at, leg in known.legs {
    screen = squeezed(screen_of(edit app, edit session, if at == 0 { "\r" } else { "{down}\r" }))
    route = [leg.first_stop.title] + known.legs_of(leg.flight).map(other => other.to.title)
    expect screen.contains("{clock.day_and_time_text(leg.departs)} {leg.flight} ")
    expect screen.contains("{leg.from.title} → {leg.to.title} {clock.time_text(leg.lands)}")
    hop = route.find(leg.to.title) else panic("a leg is on its flight's route")
    expect screen.contains("{leg.flight} {hop}/{route.size - 1} {leg.from.title} ")
    heading = if leg.from.title < leg.to.title { "east" } else { "west" }
    expect screen.contains("{leg.flight}, heading {heading}")
    expect screen.contains(route.join(" → ")) and screen.contains("Limit {leg.limit_kg} ")
    expect screen.contains("Booked {leg.booked.pieces} {leg.booked.kg} ")
    if known.sheets.get(at) is some(sheet) {
      expect screen.contains("Really aboard {sheet.pieces} {sheet.kg} ")
    } else {
      expect not screen.contains("Really aboard")
    }
  }
}

test "the desk and the order show each island's own crew" {
  var app = App.new(:agent, 5, 0), session = ui.Session.new((80, 24))
  crews = cases.deal(:agent, 5).game.records().crews.by_island
  _ = screen_of(edit app, edit session, "\r\r")
  for at, island in Island.all {
    note = screen_of(edit app, edit session, "{at + 1}").lines()[4].trim()
    haste = if crews[at].is_hasty { " Its crew is hasty." } else { "" }
    expect note == "{island.title} sends strays {crews[at].habit.wording}.{haste}"
  }

  dialog = squeezed(screen_of(edit app, edit session, "s"))
  for at, island in Island.all {
    haste = if crews[at].is_hasty { ", hasty" } else { "" }
    expect dialog.contains("{at + 1} Search {island.title} {crews[at].habit.wording}{haste} │")
  }
}

const single_keys = [
  "\r", "\x1b", " ", "0", "1", "5", "8", "9", "b", "c", "f", "h", "n", "s", "t", "w", "é", "\t",
  "\x1b[A", "\x1b[B", "\x1b[C", "\x1b[D", "\x1b[H", "\x1b[F", "\x1b[5~", "\x1b[6~",
]

const all_keys = single_keys[..] + ["s5\r", "w\r", "w\r\r\r"]

test "any keys can be drawn at any size" (choices: List<u8>, columns: u8, rows: u8) {
  var app = small_app(), session = ui.Session.new((columns, rows % 64))
  for choice in choices.first_items(40) {
    session.advance(if app.play?.page is some(:ending) { 1s } else { 40ms })
    _ = screen_of(edit app, edit session, all_keys[choice % all_keys.size])
    if app.play is some(play) { expect play.shown_time() <= play.case.game.sails }
  }
}

// The last four sizes are too small.
const window_sizes = [(80, 24), (80, 24), (100, 30), (81, 25), (79, 24), (80, 23), (40, 9), (12, 9)]

const risky_keys = [
  "\r", "\r", "\r", "\r", "\x1b", "s", "s", "w", "w", "5", "q", "y", "n", "c", "\x1b[A", "\x1b[B",
]

// This judges each key by the screen that the player was looking at.
test "no slip spends an hour or ends a case behind the player's back" (seed: Int) {
  set_time_limit(120s)
  var app = small_app(), session = ui.Session.new((80, 24)), rng = random.new(seed)
  var has_seen_ending = false
  for _ in 0..150 {
    if rng.below(4) == 0 { session.resize(window_sizes[rng.below(window_sizes.size)]) }
    frame = frame_of(edit app, edit session, "")
    (seen, lit) = (frame.text(), ui.highlighted_text(frame))
    has_seen_ending = has_seen_ending or seen.contains("Where it went")
    before = copy app.play?.case.game.reports else panic("the case is still open")

    key = risky_keys[rng.below(risky_keys.size)]
    after = screen_of(edit app, edit session, key)
    if session.has_quit() or app.play is none {
      expect has_seen_ending or (key == "y" and squeezed(seen).contains(asks))
      return
    }

    reports = app.play?.case.game.reports else panic("the case is still open")
    if reports != before {
      expect key == "\r" and reports.size == before.size + 1
      expect lit.contains(match reports[before.size].order {
        :search(island) => "Search {island.title}"
        :wait => "w Wait"
      })
    }

    has_seen_ending = has_seen_ending or after.contains("Where it went")
    session.advance(if has_seen_ending { 500ms } else { 40ms })
  }
}
