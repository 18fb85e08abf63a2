// The one way that the tests in this folder play the game: by typing keys, and reading the screen.
import extra/term_ui as ui
import extra/tui { Frame, Style }
import /src/app { App }
import /src/cases { Case }
import /src/clock
import /src/events
import /src/helpers { small_case }
import /src/islands { Island }
import /src/levels { Level }
import /src/play { Play }
import /test/keys { down, enter, home, right, space }

// Words that tell one page from another.
pub const title_words = "It won't keep still."
pub const question_words = "Your pencil marks will be lost."
pub const ending_words = "Where it went"

// From the desk, these keys give an order, and leave its replay running.
pub const start_waiting = "w{enter}"
pub fn start_searching(island: Island) -> Text { "s{island.number()}{enter}" }

pub const skip_replay = enter
pub const close_report = enter

// These go on to the order's report, or to the ending.
pub const wait_an_hour = "{start_waiting}{skip_replay}"
pub fn search(island: Island) -> Text { start_searching(island) + skip_replay }

// And these come back to the desk, unless the ship has sailed.
pub fn pass_hours(count: Size) -> Text { "{wait_an_hour}{close_report}".repeat(count) }

const usual_size = (80, 24)

pub type Player {
  pub readonly app: App,
  pub readonly frame: Frame,  // the last that was drawn
  session: ui.Session,
}

fn Player.new(take app: App, size: (Int, Int)) -> Player {
  var player = Player { app, frame: Frame.new(size), session: ui.Session.new(size) }
  player.draw()
  player
}

pub fn Player.at_title(level: Level, number: Size, size: (Int, Int) = usual_size) -> Player {
  Player.new(App.new(level, number, 0), size)
}

pub fn Player.at_case_file(level: Level, number: Size, size: (Int, Int) = usual_size) -> Player {
  Player.at_title(level, number, size).after(enter)
}

pub fn Player.at_desk(level: Level, number: Size, size: (Int, Int) = usual_size) -> Player {
  Player.at_case_file(level, number, size).after(enter)
}

// Starts at the case file of a case that wasn't dealt.
pub fn Player.with_case(take case: Case, size: (Int, Int) = usual_size) -> Player {
  var app = App.new(case.level, case.number, 0)
  app.open(case)
  Player.new(app, size)
}

// Starts at the desk of the small case in helpers.tests.
pub fn Player.at_small_desk() -> Player { Player.with_case(small_case()).after(enter) }

pub fn Player.draw(edit self) {
  edit app = @app
  @frame = @session.render((edit provider) => with ui.View = edit provider {
    events.handle_and_draw(edit app)
  })

  // Nothing is ever cut short in a window that's large enough, but a long case number at its top.
  if @frame.columns >= 80 and @frame.rows >= 24 {
    screen = @screen()
    whole = if @app.number > cases.numbers_drawn { screen.cut('\n').1 else "" } else { screen[..] }
    expect not whole.contains("…")
  }
}

// These keys arrive together, so nothing is drawn between them.
pub fn Player.press(edit self, keys: Str) {
  @session.send_keys(keys, uses_alt: false)
  @draw()
}

// Returns the player as these keys would leave them.
pub fn Player.after(take self, keys: Str) -> Player {
  @press(keys)
  self
}

pub fn Player.resize(edit self, size: (Int, Int)) {
  @session.resize(size)
  @draw()
}

// As on a terminal, the screen is only drawn again when a timer asks for that.
pub fn Player.wait(edit self, time: Duration) {
  var left = time
  while @session.next_timeout() is some(due) and due <= left {
    @session.advance(due)
    @draw()
    left -= due
  }

  @session.advance(left)
}

// The game is busy for this long, so nothing is drawn, even if a timer is due.
pub fn Player.lag(edit self, time: Duration) { @session.advance(time) }

// Gives the ending the second that it needs, before any key will leave it.
pub fn Player.read_ending(edit self) { @wait(1s + 1ms) }

// Moves the desk to a leg, such as "129 1/3", with its date and every island showing.
pub fn Player.visit(edit self, name: Str) {
  known = copy @play().case.game.records()
  (flight, some(hop)) = name.cut(' ') else panic("a leg's name has two words")
  leg = known.legs.filter(other => "{other.flight}" == flight)[hop[0] - '1']
  day = clock.day_of(leg.departs)
  while @play().desk.day != day { @press(right) }
  row = known.legs.count(other => day.at(0) <= other.departs < leg.departs)
  @press("0{home}{down.repeat(row)}")
  expect @is_on(name)
}

pub fn Player.mark(edit self, names: [Str]) {
  for name in names {
    @visit(name)
    @press(space)
  }
}

pub fn Player.open(edit self, name: Str) {
  @visit(name)
  @press(enter)
}

// The rest only looks.

pub fn Player.play(self) -> read Play { @app.play else panic("the case is still open") }

pub fn Player.has_quit(self) -> Bool { @session.has_quit() }

pub fn Player.screen(self) -> Text { @frame.text() }

pub fn Player.row(self, at: Size) -> Text { @screen().lines()[at] }

// Returns each row with only the text that's in a certain style.
pub fn Player.rows_in(self, is_wanted: fn(Style) -> Bool) -> List<Text> {
  @frame.runs()
    .map(runs => runs.filter(part => is_wanted(part.style)).map(part => part.text).join(""))
}

// Says whether the screen has just these characters, in one row.
pub fn Player.sees(self, text: Str) -> Bool {
  expect not @has_quit()
  @screen().contains(text)
}

// Says whether it has these words, if its columns count as one space apart and its rows run on.
pub fn Player.reads(self, words: Str) -> Bool {
  expect not @has_quit()
  squeezed(@screen().replace("│", " ")).contains(words)
}

pub fn squeezed(text: Str) -> Text { text.words().list().join(" ") }

pub fn Player.highlighted(self) -> Text { ui.highlighted_text(@frame) }

pub fn Player.is_on(self, text: Str) -> Bool { @highlighted().contains(text) }

// Returns the date and the island that are picked.
pub fn Player.filters(self) -> Text {
  @frame.runs()[2..4]
    .map(row => {
      picked = row.filter(part => part.style.reverse).map(part => part.text).join("")
      "{picked.trim()}"
    })
    .join(", ")
}

// Returns the notebook's rows, each as a leg's name and any query.
pub fn Player.notes(self) -> List<Text> {
  expect @sees("Notebook")
  @screen().lines().filter(line => line.contains("→")).map(line => {
    inside = line.replace("│", "")
    words = inside.words().list()
    queries = ["gap", "too early", "habit", "sheet"].filter(query => line.contains(query))
    (words[3..5] + queries).join(" ")
  })
}
