// The pencils and the notebook, as a player sees them in Chief case 1 at 80 by 24.
import extra/term_ui as ui
import extra/tui { Frame }
import ./app { App }
import ./clock
import ./islands { Island }
import ./levels { Level }
import ./view

const up = "\x1b[A"
const down = "\x1b[B"
const right = "\x1b[C"
const left = "\x1b[D"
const home = "\x1b[H"
const wait = "w\r\r\r"
const win = "{wait}s5\r\r"

type Player { app: App, session: ui.Session }

// Starts at the desk.
fn Player.new(level: Level = :chief, number: Size = 1) -> Player {
  var player = Player { app: App.new(level, number, 0), session: ui.Session.new((80, 24)) }
  player.press("\r\r")
  player
}

fn Player.frame(edit self) -> Frame {
  edit shown = @app
  @session.render((edit provider) => with ui.View = edit provider { view.show(edit shown) })
}

fn Player.press(edit self, keys: Str) {
  @session.send_keys(keys, uses_alt: false)
  expect not @frame().text().contains("…")  // Nothing is ever cut short.
}

// Gives the ending the second that it needs, before any key will leave it.
fn Player.read_ending(edit self) {
  for time in [1ms, 1s] {
    @session.advance(time)
    _ = @frame()
  }
}

// The screen's columns count as one space apart, and its lines as running on.
fn Player.sees(edit self, words: Str) -> Bool {
  @frame().text().replace("│", " ").words().list().join(" ").contains(words)
}

// Moves the desk to a leg, such as "129 1/3", with its date and every island showing.
fn Player.visit(edit self, name: Str) {
  known = copy @app.play?.case.game.records() else panic("the case is open")
  (flight, some(hop)) = name.cut(' ') else panic("a leg's name has two words")
  leg = known.legs.filter(other => "{other.flight}" == flight)[hop[0] - '1']
  day = clock.day_of(leg.departs)
  while @app.play?.desk.day != day { @press(right) }
  @press(
    "0{home}{down.repeat(known.legs.count(other => day.at(0) <= other.departs < leg.departs))}"
  )
  expect @is_on(name)
}

fn Player.mark(edit self, names: [Str]) {
  for name in names {
    @visit(name)
    @press(" ")
  }
}

fn Player.open(edit self, name: Str) {
  @visit(name)
  @press("\r")
}

fn Player.is_on(edit self, name: Str) -> Bool { ui.highlighted_text(@frame()).contains(name) }

// Returns the date and the island that are picked.
fn Player.filters(edit self) -> Text {
  @frame()
    .runs()[2..4]
    .map(row => {
      picked = row.filter(part => part.style.reverse).map(part => part.text).join("")
      "{picked.trim()}"
    })
    .join(", ")
}

// Returns the notebook's rows, each as a leg's name and any query.
fn Player.notes(edit self) -> List<Text> {
  expect @sees("Notebook")
  @frame().text().lines().filter(line => line.contains("→")).map(line => {
    inside = line.replace("│", "")
    words = inside.words().list()
    queries = ["gap", "too early", "habit", "sheet"].filter(query => line.contains(query))
    (words[3..5] + queries).join(" ")
  })
}

test "the case file letters the bags, and b goes round their pencils in that order" {
  var player = Player.new()
  player.press("c")
  expect player.sees("A: Aunt Philippa's yellow suitcase, 27 kg") and not player.sees("scroll")
  expect player.sees("today) B: 15 kg, from flight 357, Fri 17:08, Dunna to Cawdy C: 17 kg,")
  expect player.sees("Gullo D: 19 kg, from flight 155, Wed 13:03, Avoa to Cawdy E: 27 kg,")

  player.press("\r")
  for bag in ["A, 27", "B, 15", "C, 17", "D, 19", "E, 27", "A, 27"] {
    expect player.sees("Pencil {bag} kg") and player.sees("b pencil")
    player.press("b")
  }
}

test "the list shows a mark's letter, or + for several, on a leg that's flown or due" {
  var player = Player.new()
  (name, time) = each(("251 2/3", "Thu 07:53"), ("457 3/3", "Sat 18:53"))
  player.mark([name])
  for (keys, mark) in [("", "A"), ("bbb ", "+"), ("bb ", "D"), ("bbb ", " ")] {
    player.press(keys)
    expect player.frame().text().contains("│{mark} {time} {name}")
  }
}

test "each mark comes off Unexplained, and leaves the Sheet column alone" {
  var player = Player.new()
  player.open("251 2/3")
  expect player.sees("Unexplained +2 +46") and not player.sees("Marks")
  player.press(" ")
  expect player.sees("Unexplained +1 +19") and player.sees("Marks A Pieces")
  player.press("bbb ")
  expect player.sees("Unexplained 0 0") and player.sees("Marks A D Pieces")
  expect player.sees("+ Thu 07:53 251 2/3 Eskay → Brill 08:33 +2 +46")

  player.press("t")
  expect player.sees("Pencil D, 19 kg, booked on flight 155, Wed 13:03, Avoa to Cawdy")
  expect player.sees("Thu 07:53 251 2/3 Eskay → Brill 08:33 +2 +46")
  player.press(" t")
  expect player.sees("A Thu 07:53 251 2/3") and player.sees("Unexplained +1 +19")
}

test "a sheet has room for every letter, and the chart for every island" {
  var player = Player.new()
  player.open("251 2/3")
  player.press(" b".repeat(5))
  expect player.sees("Marks A B C D E Pieces kg") and player.sees("Unexplained -3 -59")
  chart = player.frame().text().lines()[17..22].filter_map(line => line.cut_text("││").1).join("")
  for island in Island.all { expect chart.contains("{island.number()} {island.title}") }

  player.open("106 1/3")
  expect player.sees("Brill → Dunna → Cawdy → Eskay")  // No route is longer.
}

test "a sheet that's closed or still due has no Unexplained" {
  var player = Player.new()
  player.mark(["251 2/3"])
  expect not player.sees("Unexplained")
  player.open("457 3/3")
  player.press(" ")
  expect player.sees("Marks A") and not player.sees("Unexplained")
}

test "an empty notebook's trail ends at the booked departure, and Enter and Space do nothing" {
  var player = Player.new()
  desk = player.frame().runs()
  expect player.sees("t notebook")
  player.press("t")
  expect player.notes().is_empty() and player.sees("Trail ends at Cawdy, Wed 12:12")

  before = copy player.app.play
  player.press(each("\r", " ", up, down))
  expect player.app.play == before

  player.press("b")
  expect player.sees("Pencil B, 15 kg") and player.sees("Trail ends at Dunna, Fri 17:08")
  player.press("bbbb{each("t", "\x1b")}")
  expect player.frame().runs() == desk
}

test "the notebook lists legs by departure, and Enter goes to one without opening it" {
  var player = Player.new()
  player.mark(["130 2/2", "129 2/3", "129 1/3"])
  player.press("{right}8t")
  expect player.notes() == ["129 1/3", "129 2/3", "130 2/2 habit"]
  expect player.sees("Trail ends at Brill, Wed 15:42") and not player.sees("two hours")
  player.press(down.repeat(2))
  expect player.sees(
    "Dunna sends strays only after two hours in the shed, and the bag would only have reached it on Wed 13:22."
  )

  player.press("{up}\r")
  expect player.is_on("129 2/3") and player.filters() == "Wed 9, 2 Brill"
  expect player.sees("Enter opens the sheet.")
  player.press("\r")
  expect player.sees("Unexplained -1 -27")
  player.press("t")
  expect player.notes() == ["129 1/3", "129 2/3 sheet", "130 2/2 habit"]
}

test "rubbing a leg out chooses the next, or else the last" {
  var player = Player.new()
  player.mark(["129 1/3", "129 2/3", "130 2/2"])
  player.press("t{down} ")
  expect player.is_on("130 2/2")
  player.press(" ")
  expect player.is_on("129 1/3") and player.sees("Trail ends at Brill, Wed 12:32")
  player.press("  ")
  expect player.notes().is_empty()
}

test "a long notebook scrolls to every leg, with the trail's end always showing" {
  var player = Player.new()
  player.press(" {down}".repeat(30) + "t")
  legs = copy player.app.play?.case.game.records().legs else panic("the case is open")
  names = legs[..30].map(leg => "{clock.day_and_time_text(leg.departs)} {leg.flight}")
  for name in names {
    expect player.is_on(name) and player.sees("Trail ends")
    player.press(down)
  }

  for (key, row) in [(up, 28), ("\x1b[5~", 18), (home, 0), ("\x1b[6~", 10), ("\x1b[F", 29)] {
    player.press(key)
    expect player.is_on(names[row])
  }
}

test "the suitcase in its twin's place is unexplained, and marking both is queried" {
  var player = Player.new()
  player.open("156 3/3")
  expect player.sees("Eskay 16:03 ok") and player.sees("Unexplained +1 +27")
  player.mark(["156 3/3", "129 1/3"])
  player.press("t")
  expect player.notes() == ["129 1/3", "156 3/3"] and player.sees("Trail ends at Eskay, Wed 16:03")

  player.press("tbbbb")
  player.mark(["156 1/3", "156 3/3"])
  expect player.sees("Unexplained -1 -27")
  player.press("t{down}")
  expect player.notes() == ["156 1/3", "156 3/3 gap"]
  expect player.sees("This leg leaves Brill, but the bag would be at Avoa.")
  player.press("b{down}")
  expect player.notes() == ["129 1/3", "156 3/3 sheet"]
  expect player.sees("no bags could make up its Unexplained of -1 -27.")
}

test "a leg is queried if it's too early, or against the crew's habit" {
  var player = Player.new()
  player.mark(["129 1/3", "156 3/3"])
  for (name, query, words) in [
    ("182 1/1", " too early", "This leg leaves before the bag would be at Eskay, on Wed 16:03."),
    ("157 1/3", " habit", "the bag would only have reached it on Wed 16:03."),
    ("251 2/3", "", "08:33 · Trail ends"),
  ] {
    player.mark([name])
    player.press("t{down}{down}")
    expect player.notes() == ["129 1/3", "156 3/3", name + query] and player.sees(words)
    player.press(" t")
  }
}

test "a trail that skips planes isn't queried, even onto the twin's leg" {
  var player = Player.new()
  player.mark(["129 1/3", "206 1/3"])
  player.press(each("t", "\rt"))
  expect player.notes() == ["129 1/3", "206 1/3"]
}

test "f follows the pencil's trail a leg at a time, for free" {
  var player = Player.new()
  player.press(each("", "t"))
  expect player.sees("f follow")
  player.press("f")
  expect player.is_on("Wed 12:12 129 1/3") and player.filters() == "Wed 9, 3 Cawdy"
  expect player.sees("Enter opens the sheet.")
  player.press("\r")
  expect player.sees("Difference 0 0") and player.sees("Unexplained +1 +27")
  player.press(" ")
  expect player.is_on("A Wed 12:12 129 1/3") and player.sees("Unexplained 0 0")

  player.press("f")
  expect player.is_on("Wed 12:42 129 2/3") and player.filters() == "Wed 9, 2 Brill"
  player.press("bf")
  expect player.is_on("Fri 17:08 357 1/3") and player.filters() == "Fri 11, 4 Dunna"
  player.press("bbbb")
  expect player.sees("Pencil A, 27 kg") and player.sees("Sat 10:00")
}

test "f turns to the leg's date, unless that's on All" {
  var player = Player.new()
  player.mark(["257 3/3"])
  (keys, date) = each(("", "Fri 11"), ("{left}{left}", "All"))
  player.press("{keys}f")
  expect player.is_on("Fri 07:23 351 1/2") and player.filters() == "{date}, 2 Brill"
}

test "with no later plane, f says so until the next key, and moves nothing" {
  var player = Player.new()
  player.mark(["457 3/3"])
  if each(false, true) { player.mark(["257 3/3"]) }
  player.press(each("", "t{down}"))
  (page, desk) = (player.frame().runs(), copy player.app.play?.desk)
  player.press("f")
  expect player.sees("No later plane leaves Eskay.")
  expect player.frame().runs()[..23] == page[..23] and player.app.play?.desk == desk
  player.press("x")
  expect player.frame().runs() == page
}

// The suitcase is marked as far as Brill, and the next four sheets from there are open.
fn player_at_brill() -> Player {
  var player = Player.new()
  player.mark(["129 1/3"])
  for name in ["129 2/3", "155 2/2", "106 1/3", "156 3/3"] { player.open(name) }
  player
}

// Marks or unmarks a leg with another bag's pencil, and goes back to A's.
fn Player.toggle_for(edit self, letter: u8, name: Str) {
  @visit(name)
  @press("{"b".repeat(letter - 'A')} {"b".repeat('F' - letter)}")
  expect @sees("Pencil A")
}

test "f passes over opened sheets with nothing to account for, and stays where it stops" {
  var player = player_at_brill()
  for _ in 0..2 {
    player.press("f")
    expect player.is_on("Wed 15:11 106 1/3") and player.filters() == "Wed 9, 2 Brill"
    expect player.sees("Sat 10:00")
  }

  player.press(home)
  for (name, difference) in [("129 2/3", "-1 -27"), ("155 2/2", "-1 -19")] {
    expect player.frame().text().lines().any(row => row.contains(name) and row.contains(difference))
  }
}

test "f goes by every bag's marks as they are now, at the desk and in the notebook" {
  var player = player_at_brill()
  keys = each("f", "tf")
  player.toggle_for('D', "106 1/3")
  player.press(keys)
  expect player.is_on("Wed 15:23 156 3/3") and player.sees("Eskay 16:03 ok")

  player.toggle_for('D', "106 1/3")
  player.press("{home}{keys}")
  expect player.is_on("Wed 15:11 106 1/3")
}

test "any remainder stops f, even one that's below zero or has no pieces" {
  var player = player_at_brill()
  player.toggle_for('D', "155 2/2")
  player.press("{home}f")
  expect player.is_on("155 2/2") and player.sees("Unexplained -1 -19")

  player.toggle_for('D', "155 2/2")
  player.toggle_for('C', "106 1/3")
  player.press("{home}f")
  expect player.is_on("106 1/3") and player.sees("Unexplained 0 +2")
}

test "f stops at each closed sheet, and passes over it once it's seen to be accounted for" {
  var player = Player.new()
  player.mark(["129 1/3"])
  for name in ["129 2/3", "155 2/2", "106 1/3"] {
    player.press("ff")
    expect player.is_on(name) and player.sees("Enter opens the sheet.")
    player.press("\r")
  }

  player.press("f")
  expect player.is_on("106 1/3") and player.sees("Unexplained +1 +19")
}

test "f passes over the rest of a day, and leaves the trail's end where it was" {
  var player = Player.new()
  player.mark(["156 3/3"])
  for name in ["251 2/3", "157 1/3", "107 1/3"] { player.open(name) }
  (keys, before, after) = each(("", "Wed 9", "Thu 10"), (left, "All", "All"))
  player.press(keys)
  expect player.filters() == "{before}, 0 All"
  player.press("f")
  expect player.is_on("Thu 07:53 251 2/3") and player.filters() == "{after}, 5 Eskay"
  player.press("t")
  expect player.notes().size == 1 and player.sees("Trail ends at Eskay, Wed 16:03")
}

test "f stops at a leg that's due" {
  var player = Player.new()
  player.mark(["401 1/3"])
  player.open("401 2/3")
  player.press("f")
  expect player.is_on("Sat 11:11 402 3/3") and player.filters() == "Sat 12, 2 Brill"
  expect player.sees("It hasn't left yet.")
}

test "f passes over a booked first leg that left its bag behind" {
  var player = Player.new()
  for name in ["426 2/2", "357 1/3"] { player.open(name) }
  player.press("bf")
  expect player.is_on("Sat 07:42 426 2/2") and player.filters() == "Sat 12, 4 Dunna"
}

test "when f passes over every later plane, it says so until the next key, and moves nothing" {
  var player = Player.new(:agent, 22)
  player.mark(["476 1/1"])
  player.open("477 1/3")
  player.press(each("", "t"))
  (page, desk) = (player.frame().runs(), copy player.app.play?.desk)
  player.press("f")
  expect player.sees("No later plane could have taken it from Avoa.")
  expect player.frame().runs()[..23] == page[..23] and player.app.play?.desk == desk
  player.press("x")
  expect player.frame().runs() == page
}

const suitcase_legs = [
  "129 1/3", "156 3/3", "251 2/3", "277 2/3", "255 1/2", "351 2/2", "302 1/2", "380 1/3", "380 2/3",
  "380 3/3", "426 1/2", "402 1/3", "402 2/3", "402 3/3",
]

test "the suitcase's whole trail has no queries, and the ending counts all of it" {
  var player = Player.new()
  for name in suitcase_legs {
    player.open(name)
    player.press(" ")
  }

  player.press("t")
  expect player.notes().join(", ") == suitcase_legs.join(", ")
  for name in suitcase_legs {
    expect player.is_on(name) and player.sees("Trail ends at Eskay, Sat 11:51")
    player.press(down)
  }

  player.press("t{win}")
  expect player.sees("★★★")
  expect player.sees("You pencilled 14 of its 14 legs, and none that it didn't fly.")
}

test "the tally counts A's legs that have left, and is fixed when the case ends" {
  var player = Player.new()
  player.mark(["129 1/3", "129 2/3", "156 3/3", "403 1/2"])
  player.press("bbb")
  player.mark(["251 2/3"])
  player.press("tq")
  expect player.sees("Quit Chief case 1?")
  player.press("b")
  expect not player.sees("Quit") and player.sees("Pencil D") and player.notes() == ["251 2/3 gap"]

  tally = "You pencilled 2 of its 14 legs, and 1 that it didn't fly."
  player.press("t{win}")
  expect player.sees("★★★") and player.sees(tally)
  player.read_ending()
  player.press("\x1bbb")
  player.mark(["251 2/3"])
  player.press("t")
  expect player.notes().has("251 2/3")
  player.press(each("", " ".repeat(5)) + "ts")
  expect player.sees(tally)
}

test "there's no tally unless A had marks as the case ended" {
  var player = Player.new()
  player.press("b bbbb{win}")
  expect player.sees("★★★") and not player.sees("pencilled")
  player.read_ending()
  player.press("\x1b s")
  expect player.sees("★★★") and not player.sees("pencilled")
}

test "a case that's lost has a tally too, even if A's only mark hasn't left" {
  var player = Player.new()
  player.mark(["457 3/3"])
  player.press(wait.repeat(3))
  expect player.sees("has sailed.")
    and player.sees("0 of its 14 legs, and none that it didn't fly.")
}

test "a new case starts blank, with A's pencil" {
  var player = Player.new()
  player.press(" b {win}")
  player.read_ending()
  player.press("n\r\rt")
  for letter in ["A", "B"] {
    expect player.sees("Pencil {letter}") and player.notes().is_empty()
    player.press("b")
  }

  player.press("t{wait.repeat(3)}")
  expect player.sees("has sailed.") and not player.sees("pencilled")
}
