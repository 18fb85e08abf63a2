// The count of the suitcase's marks that the ending gives.
import /test/keys { down, enter, esc, space }
import ./player { Player, pass_hours, search }

// From the desk, these keys win Chief case 1.
const win = pass_hours(1) + search(:eskay)

const suitcase_legs = [
  "129 1/3", "156 3/3", "251 2/3", "277 2/3", "255 1/2", "351 2/2", "302 1/2", "380 1/3", "380 2/3",
  "380 3/3", "426 1/2", "402 1/3", "402 2/3", "402 3/3",
]

test "the suitcase's whole trail has no queries, and the ending counts all of it" {
  var player = Player.at_desk(:chief, 1)
  for name in suitcase_legs {
    player.open(name)
    player.press(space)
  }

  player.press("t")
  expect player.notes().join(", ") == suitcase_legs.join(", ")
  for name in suitcase_legs {
    expect player.is_on(name) and player.sees("Trail ends at Eskay, Sat 11:51")
    player.press(down)
  }

  player.press("t{win}")
  expect player.sees("★★★")
  expect player.sees("You pencilled 14 of its 14 legs, and none that it didn't fly.")
}

test "the tally counts A's legs that have left, and is fixed when the case ends" {
  var player = Player.at_desk(:chief, 1)
  player.mark(["129 1/3", "129 2/3", "156 3/3", "403 1/2"])
  player.press("bbb")
  player.mark(["251 2/3"])
  player.press("tq")
  expect player.sees("Quit Chief case 1?")
  player.press("b")
  expect not player.sees("Quit") and player.sees("Pencil D") and player.notes() == ["251 2/3 gap"]

  tally = "You pencilled 2 of its 14 legs, and 1 that it didn't fly."
  player.press("t{win}")
  expect player.sees("★★★") and player.sees(tally)
  player.read_ending()
  player.press("{esc}bb")
  player.mark(["251 2/3"])
  player.press("t")
  expect player.notes().has("251 2/3")
  player.press(each("", space.repeat(5)) + "ts")
  expect player.sees(tally)
}

test "there's no tally unless A had marks as the case ended" {
  var player = Player.at_desk(:chief, 1)
  player.press("b{space}bbbb{win}")
  expect player.sees("★★★") and not player.sees("pencilled")
  player.read_ending()
  player.press("{esc}{space}s")
  expect player.sees("★★★") and not player.sees("pencilled")
}

test "a case that's lost has a tally too, even if A's only mark hasn't left" {
  var player = Player.at_desk(:chief, 1)
  player.mark(["457 3/3"])
  player.press(pass_hours(3))
  expect player.sees("has sailed.")
    and player.sees("0 of its 14 legs, and none that it didn't fly.")
}

test "a new case starts blank, with A's pencil" {
  var player = Player.at_desk(:chief, 1)
  player.press("{space}b{space}{win}")
  player.read_ending()
  player.press("n{enter}{enter}t")  // This goes by the title screen and the case file.
  for letter in ["A", "B"] {
    expect player.sees("Pencil {letter}") and player.notes().is_empty()
    player.press("b")
  }

  player.press("t{pass_hours(3)}")
  expect player.sees("has sailed.") and not player.sees("pencilled")
}
