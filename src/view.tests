// A Session runs the view with no terminal, on the small case in helpers.tests.
import random
import extra/tui { Frame, Style }
import ./cases
import ./clock
import ./helpers { small_case }
import ./islands { Island }
import ./levels { Level }

const down = "\x1b[B"
const up = "\x1b[A"
const go = "\r\r"  // Confirms an order, and skips its replay.

fn small_app() -> App {
  var app = App.new(:trainee, 1, 0)
  app.open(small_case())
  app
}

fn frame_of(edit app: App, edit session: ui.Session, keys: Str) -> Frame {
  session.send_keys(keys)
  session.render((edit provider) => with ui.View = edit provider { show(edit app) })
}

fn screen_of(edit app: App, edit session: ui.Session, keys: Str) -> Text {
  frame_of(edit app, edit session, keys).text()
}

// The keys are typed once the case file has been put away.
fn screen_after(keys: Str) -> Text {
  var app = small_app(), session = ui.Session.new((80, 24))
  screen_of(edit app, edit session, "\r{keys}")
}

// Gives the ending the second that it needs, before any key will leave it.
fn read_ending(edit app: App, edit session: ui.Session) {
  for time in [1ms, 1s] {
    session.advance(time)
    _ = screen_of(edit app, edit session, "")
  }
}

// The keys are typed once the small case has been won, and its ending read.
fn screen_after_ending(keys: Str) -> Text {
  var app = small_app(), session = ui.Session.new((80, 24))
  _ = screen_of(edit app, edit session, "\rs5{go}")
  read_ending(edit app, edit session)
  screen_of(edit app, edit session, keys)
}

// The desk of Chief case 1, at ten o'clock.
fn chief_desk() -> (App, ui.Session) {
  var app = App.new(:chief, 1, 0), session = ui.Session.new((80, 24))
  _ = screen_of(edit app, edit session, "\r\r")
  (app, session)
}

// Makes a screen's columns one space apart, so that a test needn't count them.
fn squeezed(screen: Str) -> Text { screen.words().list().join(" ") }

const asks = "Your pencil marks will be lost."

test "q asks first, with the level and the whole case number" {
  var app = App.new(:trainee, 10000000000000002, 0), session = ui.Session.new((80, 24))
  screen = screen_of(edit app, edit session, "\r\rq")
  expect screen.contains("Quit Trainee case 10000000000000002?") and screen.contains(asks)
  expect not session.has_quit()
}

test "an Enter that answers the question spends no hour, and only y quits" {
  var (app, session) = chief_desk()
  frame = frame_of(edit app, edit session, " s3q\r")
  expect not frame.text().contains(asks) and frame.text().contains("Sat 10:00")
  expect ui.highlighted_text(frame).contains("3 Search Cawdy")
  expect screen_of(edit app, edit session, "\x1b").contains("A Wed 07:11 101")
  expect not screen_of(edit app, edit session, "qq").contains(asks) and not session.has_quit()
  _ = screen_of(edit app, edit session, "qy")
  expect session.has_quit()
}

// From the desk, these lead to each page that comes before the ending. The first scrolls the case
// file part of the way, and the last leads to the replay of a catch.
const ways_to_pages = [
  "s3\r\r\rc\x1b[B", "h", "3\x1b[B ", " \x1b[B t\x1b[B", "s", "s3", "w\r", "w\r\r", "w\r\r\rs5\r",
]

// Ctrl-Y, Shift-Tab, Ctrl-↓ and Shift-↑
const modified_keys = ["\x19", "\x1b[Z", "\x1b[1;5B", "\x1b[1;2A"]

test "on every page, any key but y only puts the question away" {
  var (app, session) = chief_desk()
  page = frame_of(edit app, edit session, each(ways_to_pages)).runs()
  before = copy app.play
  for key in single_keys[..] + modified_keys + ["q", "Y"] {
    expect screen_of(edit app, edit session, "q").contains(asks)
    expect frame_of(edit app, edit session, key).runs() == page
    expect app.play == before and not session.has_quit()
  }
}

test "the case file still scrolls once the question is put away" {
  var (app, session) = chief_desk()
  expect not screen_of(edit app, edit session, "s3{go}\rcqn").contains("Cawdy's shed")
  expect screen_of(edit app, edit session, down.repeat(3)).contains("Cawdy's shed")
}

test "the last replay waits behind the question, so the ending isn't missed" {
  var (app, session) = chief_desk()
  _ = screen_of(edit app, edit session, "w{go}\rs5\rq")
  for _ in 0..65 {
    session.advance(40ms)
    expect screen_of(edit app, edit session, "").contains(asks)
  }

  expect screen_of(edit app, edit session, "n").contains("Eskay is searching")
  expect screen_of(edit app, edit session, "q").contains(asks) and not session.has_quit()
}

test "q quits at once on the title screen, and once the ending has been shown" {
  var (app, session) = chief_desk()
  _ = screen_of(edit app, edit session, each("w{go}\rs5{go}", "w{go}\rw{go}\rw{go}"))
  read_ending(edit app, edit session)
  _ = screen_of(edit app, edit session, each("", "\x1b", "n"))
  expect not session.has_quit()
  _ = screen_of(edit app, edit session, "q")
  expect session.has_quit()
}

test "q asks again in the next case" {
  screen = screen_after_ending("n\rq")
  expect screen.contains("Case file") and screen.contains(asks)
}

fn notice_for(columns: Int, rows: Int) -> Text {
  "Needs a window of 80 by 24. This one is {columns} by {rows}."
}

test "a small window shows only a notice, and no key reaches the page behind it" {
  set_time_limit(120s)
  var (app, session) = chief_desk()
  ending = "w{go}\rw{go}\rw{go}{down}"
  page = frame_of(edit app, edit session, each(ways_to_pages[..] + ["w", ending])).runs()
  before = copy app.play
  (columns, rows) = each((79, 24), (80, 23), (79, 60), (200, 23), (20, 4), (8, 12))
  session.resize((columns, rows))
  for key in single_keys[..] + modified_keys + ["y"] {
    expect squeezed(screen_of(edit app, edit session, key)) == notice_for(columns, rows)
    expect app.play == before and not session.has_quit()
    session.advance(40ms)
  }

  for size in [(columns, rows), (1, 1), (0, 0)] {
    session.resize(size)
    _ = screen_of(edit app, edit session, "\r")
    session.resize((80, 24))
    expect frame_of(edit app, edit session, "").runs() == page and app.play == before
  }
}

test "a trail is still scrolled as far after the window has been too small" {
  var app = App.new(:chief, 35, 0), session = ui.Session.new((80, 24))
  top = screen_of(edit app, edit session, "\r{"\rw{go}".repeat(3)}")
  bottom = screen_of(edit app, edit session, "\x1b[F")
  session.resize(each((79, 60), (200, 23), (1, 1)))
  _ = screen_of(edit app, edit session, up)
  session.resize((80, 24))
  expect bottom != top and screen_of(edit app, edit session, "") == bottom
  expect screen_of(edit app, edit session, "\x1b[H") == top
}

test "the title screen waits for room too, and q quits from there at once" {
  var app = App.new(:chief, 1, 0), session = ui.Session.new((60, 18))
  expect squeezed(screen_of(edit app, edit session, "{up}\r")) == notice_for(60, 18)
  expect app.play is none and app.level is :chief
  _ = screen_of(edit app, edit session, "q")
  expect session.has_quit()
}

test "started in a single cell, it shows the title screen once there's room" {
  var app = App.new(:chief, 1, 0), session = ui.Session.new((1, 1))
  _ = screen_of(edit app, edit session, "\r")
  session.resize((80, 24))
  expect screen_of(edit app, edit session, "").contains("open case 1")
}

test "q asks in a small window too, in words that are wrapped to fit" {
  var app = App.new(:trainee, 10000000000000002, 0), session = ui.Session.new((80, 24))
  _ = screen_of(edit app, edit session, "\r\rw")
  session.resize((20, 8))
  expect squeezed(screen_of(edit app, edit session, "q"))
    == "Quit Trainee case 10000000000000002? {asks} y quits, and any other key plays on."
  expect squeezed(screen_of(edit app, edit session, "\r")) == notice_for(20, 8)
  _ = screen_of(edit app, edit session, "qy")
  expect session.has_quit()
}

test "the title screen offers the levels" {
  var app = App.new(:trainee, 42, 0), session = ui.Session.new((80, 24))
  screen = screen_of(edit app, edit session, "")
  expect screen.contains("3 hours, 4 days of records, 4 other strays (one a twin)")
  expect screen.contains("open case 42")
}

// The detective reads the records directly, so a case is only fair if the screen has them all.
test "every fact that the detective uses is on an 80 by 24 screen" {
  level = each(Level.all)
  var app = App.new(level, 5, 0), session = ui.Session.new((80, 24))
  known = cases.deal(level, 5).game.records()
  file = squeezed(screen_of(edit app, edit session, "\r").replace("│", ""))
  expect file.contains("The only other bags astray (no more will go astray today)")
  for booking in [known.suitcase] + known.also_missing {
    when = clock.day_and_time_text(booking.departs)
    expect file.contains("{booking.kg} kg, ")
    expect file.contains(
      "flight {booking.flight}, {when}, {booking.from.title} to {booking.to.title}"
    )
  }

  for island in Island.all {
    crew = known.crews.at(island)
    expect file.contains("{island.title} {crew.habit.wording}")
    expect file.contains("{island.title} {crew.habit.wording} hasty") == crew.is_hasty
  }

  _ = screen_of(edit app, edit session, "\r\x1b[D")  // This shows every date.
  for at, leg in known.legs {
    screen = squeezed(screen_of(edit app, edit session, if at == 0 { "\r" } else { "{down}\r" }))
    route = [leg.first_stop.title] + known.legs_of(leg.flight).map(other => other.to.title)
    expect screen.contains("{clock.day_and_time_text(leg.departs)} {leg.flight} ")
    expect screen.contains("{leg.from.title} → {leg.to.title} {clock.time_text(leg.lands)}")
    hop = route.find(leg.to.title) else panic("a leg is on its flight's route")
    expect screen.contains("{leg.flight} {hop}/{route.size - 1} {leg.from.title} ")
    heading = if leg.from.title < leg.to.title { "east" } else { "west" }
    expect screen.contains("{leg.flight}, heading {heading}")
    expect screen.contains(route.join(" → ")) and screen.contains("Limit {leg.limit_kg} ")
    expect screen.contains("Booked {leg.booked.pieces} {leg.booked.kg} ")
    if known.sheets.get(at) is some(sheet) {
      expect screen.contains("Really aboard {sheet.pieces} {sheet.kg} ")
    } else {
      expect not screen.contains("Really aboard")
    }
  }
}

test "the desk and the order show each island's own crew" {
  var app = App.new(:agent, 5, 0), session = ui.Session.new((80, 24))
  crews = cases.deal(:agent, 5).game.records().crews.by_island
  _ = screen_of(edit app, edit session, "\r\r")
  for at, island in Island.all {
    note = screen_of(edit app, edit session, "{at + 1}").lines()[4].trim()
    haste = if crews[at].is_hasty { " Its crew is hasty." } else { "" }
    expect note == "{island.title} sends strays {crews[at].habit.wording}.{haste}"
  }

  dialog = squeezed(screen_of(edit app, edit session, "s"))
  for at, island in Island.all {
    haste = if crews[at].is_hasty { ", hasty" } else { "" }
    expect dialog.contains("{at + 1} Search {island.title} {crews[at].habit.wording}{haste} │")
  }
}

const single_keys = [
  "\r", "\x1b", " ", "0", "1", "5", "8", "9", "b", "c", "f", "h", "n", "s", "t", "w", "é", "\t",
  "\x1b[A", "\x1b[B", "\x1b[C", "\x1b[D", "\x1b[H", "\x1b[F", "\x1b[5~", "\x1b[6~",
]

const all_keys = single_keys[..] + ["s5\r", "w\r", "w\r\r\r"]

test "any keys can be drawn at any size" (choices: List<u8>, columns: u8, rows: u8) {
  var app = small_app(), session = ui.Session.new((columns, rows % 64))
  for choice in choices.first_items(40) {
    session.advance(if app.play?.page is some(:ending) { 1s } else { 40ms })
    _ = screen_of(edit app, edit session, all_keys[choice % all_keys.size])
    if app.play is some(play) { expect play.shown_time() <= play.case.game.sails }
  }
}

// The last four sizes are too small.
const window_sizes = [(80, 24), (80, 24), (100, 30), (81, 25), (79, 24), (80, 23), (40, 9), (12, 9)]

const risky_keys = [
  "\r", "\r", "\r", "\r", "\x1b", "s", "s", "w", "w", "5", "q", "y", "n", "c", "\x1b[A", "\x1b[B",
]

// This judges each key by the screen that the player was looking at.
test "no slip spends an hour or ends a case behind the player's back" (seed: Int) {
  set_time_limit(120s)
  var app = small_app(), session = ui.Session.new((80, 24)), rng = random.new(seed)
  var has_seen_ending = false
  for _ in 0..150 {
    if rng.below(4) == 0 { session.resize(window_sizes[rng.below(window_sizes.size)]) }
    frame = frame_of(edit app, edit session, "")
    (seen, lit) = (frame.text(), ui.highlighted_text(frame))
    has_seen_ending = has_seen_ending or seen.contains("Where it went")
    before = copy app.play?.case.game.reports else panic("the case is still open")

    key = risky_keys[rng.below(risky_keys.size)]
    after = screen_of(edit app, edit session, key)
    if session.has_quit() or app.play is none {
      expect has_seen_ending or (key == "y" and squeezed(seen).contains(asks))
      return
    }

    reports = app.play?.case.game.reports else panic("the case is still open")
    if reports != before {
      expect key == "\r" and reports.size == before.size + 1
      expect lit.contains(match reports[before.size].order {
        :search(island) => "Search {island.title}"
        :wait => "w Wait"
      })
    }

    has_seen_ending = has_seen_ending or after.contains("Where it went")
    session.advance(if has_seen_ending { 500ms } else { 40ms })
  }
}
