// The notebook's page, and its queries.
import /src/clock
import /test/keys { down, end, enter, esc, home, page_down, page_up, right, space, up }
import ./player { Player }

test "an empty notebook's trail ends at the booked departure, and Enter and Space do nothing" {
  var player = Player.at_desk(:chief, 1)
  desk = player.frame.runs()
  expect player.sees("t notebook")
  player.press("t")
  expect player.notes().is_empty() and player.sees("Trail ends at Cawdy, Wed 12:12")

  before = copy player.app.play
  player.press(each(enter, space, up, down))
  expect player.app.play == before

  player.press("b")
  expect player.sees("Pencil B, 15 kg") and player.sees("Trail ends at Dunna, Fri 17:08")
  player.press("bbbb{each("t", esc)}")
  expect player.frame.runs() == desk
}

test "the notebook lists legs by departure, and Enter goes to one without opening it" {
  var player = Player.at_desk(:chief, 1)
  player.mark(["130 2/2", "129 2/3", "129 1/3"])
  player.press("{right}8t")
  expect player.notes() == ["129 1/3", "129 2/3", "130 2/2 habit"]
  expect player.sees("Trail ends at Brill, Wed 15:42") and not player.reads("two hours")
  player.press(down.repeat(2))
  expect player.reads(
    "Dunna sends strays only after two hours in the shed, and the bag would only have reached it on Wed 13:22."
  )

  player.press("{up}{enter}")
  expect player.is_on("129 2/3") and player.filters() == "Wed 9, 2 Brill"
  expect player.sees("Enter opens the sheet.")
  player.press(enter)
  expect player.reads("Unexplained -1 -27")
  player.press("t")
  expect player.notes() == ["129 1/3", "129 2/3 sheet", "130 2/2 habit"]
}

test "rubbing a leg out chooses the next, or else the last" {
  var player = Player.at_desk(:chief, 1)
  player.mark(["129 1/3", "129 2/3", "130 2/2"])
  player.press("t{down}{space}")
  expect player.is_on("130 2/2")
  player.press(space)
  expect player.is_on("129 1/3") and player.sees("Trail ends at Brill, Wed 12:32")
  player.press(space.repeat(2))
  expect player.notes().is_empty()
}

test "a long notebook scrolls to every leg, with the trail's end always showing" {
  var player = Player.at_desk(:chief, 1)
  player.press("{space}{down}".repeat(30) + "t")
  legs = copy player.play().case.game.records().legs
  names = legs[..30].map(leg => "{clock.day_and_time_text(leg.departs)} {leg.flight}")
  for name in names {
    expect player.is_on(name) and player.sees("Trail ends")
    player.press(down)
  }

  for (key, row) in [(up, 28), (page_up, 18), (home, 0), (page_down, 10), (end, 29)] {
    player.press(key)
    expect player.is_on(names[row])
  }
}

test "the suitcase in its twin's place is unexplained, and marking both is queried" {
  var player = Player.at_desk(:chief, 1)
  player.open("156 3/3")
  expect player.reads("Eskay 16:03 ok") and player.reads("Unexplained +1 +27")
  player.mark(["156 3/3", "129 1/3"])
  player.press("t")
  expect player.notes() == ["129 1/3", "156 3/3"] and player.sees("Trail ends at Eskay, Wed 16:03")

  player.press("tbbbb")
  player.mark(["156 1/3", "156 3/3"])
  expect player.reads("Unexplained -1 -27")
  player.press("t{down}")
  expect player.notes() == ["156 1/3", "156 3/3 gap"]
  expect player.sees("This leg leaves Brill, but the bag would be at Avoa.")
  player.press("b{down}")
  expect player.notes() == ["129 1/3", "156 3/3 sheet"]
  expect player.reads("no bags could make up its Unexplained of -1 -27.")
}

test "a leg is queried if it's too early, or against the crew's habit" {
  var player = Player.at_desk(:chief, 1)
  player.mark(["129 1/3", "156 3/3"])
  for (name, query, words) in [
    ("182 1/1", " too early", "This leg leaves before the bag would be at Eskay, on Wed 16:03."),
    ("157 1/3", " habit", "the bag would only have reached it on Wed 16:03."),
    ("251 2/3", "", "08:33 · Trail ends"),
  ] {
    player.mark([name])
    player.press("t{down}{down}")
    expect player.notes() == ["129 1/3", "156 3/3", name + query] and player.reads(words)
    player.press("{space}t")
  }
}

test "the notebook says how to mark a leg, and explains a first one that's against the habit" {
  var player = Player.at_desk(:chief, 1).after("t")
  expect player.sees("No legs yet. At the desk, Space marks one for this bag.")
  player.press(esc)
  player.mark(["156 1/3"])
  player.press("t")
  expect player.is_on("Wed 14:13 156 1/3") and player.notes() == ["156 1/3 habit"]
  expect player.sees("1 of 1") and player.sees("Trail ends at Avoa, Wed 14:43")
  expect player.sees("Cawdy sends strays only on flights passing through, and this isn't one.")
}

test "a trail that skips planes isn't queried, even onto the twin's leg" {
  var player = Player.at_desk(:chief, 1)
  player.mark(["129 1/3", "206 1/3"])
  player.press(each("t", "{enter}t"))
  expect player.notes() == ["129 1/3", "206 1/3"]
}
