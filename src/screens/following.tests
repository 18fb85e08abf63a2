// Where f goes, and what it says when there's nowhere to go.
import /test/keys { down, enter, home, left, space }
import ./player { Player }

test "f follows the pencil's trail a leg at a time, for free" {
  var player = Player.at_desk(:chief, 1)
  player.press(each("", "t"))
  expect player.sees("f follow")
  player.press("f")
  expect player.is_on("Wed 12:12 129 1/3") and player.filters() == "Wed 9, 3 Cawdy"
  expect player.sees("Enter opens the sheet.")
  player.press(enter)
  expect player.reads("Difference 0 0") and player.reads("Unexplained +1 +27")
  player.press(space)
  expect player.is_on("A Wed 12:12 129 1/3") and player.reads("Unexplained 0 0")

  player.press("f")
  expect player.is_on("Wed 12:42 129 2/3") and player.filters() == "Wed 9, 2 Brill"
  player.press("bf")
  expect player.is_on("Fri 17:08 357 1/3") and player.filters() == "Fri 11, 4 Dunna"
  player.press("bbbb")
  expect player.sees("Pencil A, 27 kg") and player.sees("Sat 10:00")
}

test "f turns to the leg's date, unless that's on All" {
  var player = Player.at_desk(:chief, 1)
  player.mark(["257 3/3"])
  (keys, date) = each(("", "Fri 11"), ("{left}{left}", "All"))
  player.press("{keys}f")
  expect player.is_on("Fri 07:23 351 1/2") and player.filters() == "{date}, 2 Brill"
}

test "with no later plane, f says so until the next key, and moves nothing" {
  var player = Player.at_desk(:chief, 1)
  player.mark(["457 3/3"])
  if each(false, true) { player.mark(["257 3/3"]) }
  player.press(each("", "t{down}"))
  (page, desk) = (player.frame.runs(), copy player.play().desk)
  player.press("f")
  expect player.sees("No later plane leaves Eskay.")
  expect player.frame.runs()[..23] == page[..23] and player.play().desk == desk
  player.press("x")
  expect player.frame.runs() == page
}

// The suitcase is marked as far as Brill, and the next four sheets from there are open.
fn player_at_brill() -> Player {
  var player = Player.at_desk(:chief, 1)
  player.mark(["129 1/3"])
  for name in ["129 2/3", "155 2/2", "106 1/3", "156 3/3"] { player.open(name) }
  player
}

// Marks or unmarks a leg with another bag's pencil, and goes back to A's.
fn Player.toggle_for(edit self, letter: u8, name: Str) {
  @visit(name)
  @press("{"b".repeat(letter - 'A')}{space}{"b".repeat('F' - letter)}")
  expect @sees("Pencil A")
}

test "f passes over opened sheets with nothing to account for, and stays where it stops" {
  var player = player_at_brill()
  for _ in 0..2 {
    player.press("f")
    expect player.is_on("Wed 15:11 106 1/3") and player.filters() == "Wed 9, 2 Brill"
    expect player.sees("Sat 10:00")
  }

  player.press(home)
  for (name, difference) in [("129 2/3", "-1 -27"), ("155 2/2", "-1 -19")] {
    expect player.screen().lines().any(row => row.contains(name) and row.contains(difference))
  }
}

test "f goes by every bag's marks as they are now, at the desk and in the notebook" {
  var player = player_at_brill()
  keys = each("f", "tf")
  player.toggle_for('D', "106 1/3")
  player.press(keys)
  expect player.is_on("Wed 15:23 156 3/3") and player.reads("Eskay 16:03 ok")

  player.toggle_for('D', "106 1/3")
  player.press("{home}{keys}")
  expect player.is_on("Wed 15:11 106 1/3")
}

test "any remainder stops f, even one that's below zero or has no pieces" {
  var player = player_at_brill()
  player.toggle_for('D', "155 2/2")
  player.press("{home}f")
  expect player.is_on("155 2/2") and player.reads("Unexplained -1 -19")

  player.toggle_for('D', "155 2/2")
  player.toggle_for('C', "106 1/3")
  player.press("{home}f")
  expect player.is_on("106 1/3") and player.reads("Unexplained 0 +2")
}

test "f stops at each closed sheet, and passes over it once it's seen to be accounted for" {
  var player = Player.at_desk(:chief, 1)
  player.mark(["129 1/3"])
  for name in ["129 2/3", "155 2/2", "106 1/3"] {
    player.press("ff")
    expect player.is_on(name) and player.sees("Enter opens the sheet.")
    player.press(enter)
  }

  player.press("f")
  expect player.is_on("106 1/3") and player.reads("Unexplained +1 +19")
}

test "f passes over the rest of a day, and leaves the trail's end where it was" {
  var player = Player.at_desk(:chief, 1)
  player.mark(["156 3/3"])
  for name in ["251 2/3", "157 1/3", "107 1/3"] { player.open(name) }
  (keys, before, after) = each(("", "Wed 9", "Thu 10"), (left, "All", "All"))
  player.press(keys)
  expect player.filters() == "{before}, 0 All"
  player.press("f")
  expect player.is_on("Thu 07:53 251 2/3") and player.filters() == "{after}, 5 Eskay"
  player.press("t")
  expect player.notes().size == 1 and player.sees("Trail ends at Eskay, Wed 16:03")
}

test "f stops at a leg that's due" {
  var player = Player.at_desk(:chief, 1)
  player.mark(["401 1/3"])
  player.open("401 2/3")
  player.press("f")
  expect player.is_on("Sat 11:11 402 3/3") and player.filters() == "Sat 12, 2 Brill"
  expect player.sees("It hasn't left yet.")
}

test "f passes over a booked first leg that left its bag behind" {
  var player = Player.at_desk(:chief, 1)
  for name in ["426 2/2", "357 1/3"] { player.open(name) }
  player.press("bf")
  expect player.is_on("Sat 07:42 426 2/2") and player.filters() == "Sat 12, 4 Dunna"
}

test "when f passes over every later plane, it says so until the next key, and moves nothing" {
  var player = Player.at_desk(:agent, 22)
  player.mark(["476 1/1"])
  player.open("477 1/3")
  player.press(each("", "t"))
  (page, desk) = (player.frame.runs(), copy player.play().desk)
  player.press("f")
  expect player.sees("No later plane could have taken it from Avoa.")
  expect player.frame.runs()[..23] == page[..23] and player.play().desk == desk
  player.press("x")
  expect player.frame.runs() == page
}
