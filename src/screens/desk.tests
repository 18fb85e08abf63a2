// The desk's filters, its list of flights, the load sheet and the key line.
import /test/keys { down, end, enter, esc, page_down, page_up, space }
import ./player { Player, search }

test "a digit narrows the flights to one island" {
  desk = Player.at_small_desk()
  expect desk.sees("Sat 07:01 300 1/2 Avoa  → Brill 07:21")
  expect desk.after("4").sees("1 of 3") and not desk.after("4").sees("Sat 07:")
  expect desk.after("40").sees("of 9") and desk.after("9").sees("of 9")
  expect desk.after("8").sees("No flights")
}

test "an island's arrivals are dimmed, and its departures aren't" {
  dimmed = Player.at_small_desk().after("4").rows_in(style => style.dim).join("\n")
  expect dimmed.contains("Brill → Dunna 11:21") and not dimmed.contains("Dunna → Eskay 11:51")
}

test "the list notes what each opened sheet showed, and what was marked" {
  var player = Player.at_small_desk()
  expect not player.sees("-20")
  player.press("{enter}{down}{enter}{space}")
  expect player.sees("07:21      ok")
  expect player.sees("A Sat 07:31 300 2/2 Brill → Cawdy 07:51  -1 -20")
  expect player.sees("13:31     due")
}

test "a sheet shows its figures once it's opened" {
  var player = Player.at_small_desk().after(down)
  expect not player.sees("Really aboard")
  player.press(enter)
  for figure in ["Limit 90", "Booked 2 28", "all fly 62", "aboard 1 8", "Difference -1 -20"] {
    expect player.reads(figure)
  }

  expect player.sees("Tern 300, heading east") and player.sees("Avoa → Brill → Cawdy")
  player.press("{down}{enter}")
  expect player.reads("Overweight by 5")
}

test "a stray shows as a surplus, on its sheet and in the list" {
  player = Player.at_small_desk().after("4{down}{enter}")
  expect player.reads("Difference +1 +20") and player.reads("Dunna 11:21 +1 +20")
}

test "a sheet doesn't deny that there was room for a stray that flew" {
  // The 27 kg suitcase rides this leg in the place of its twin, which was booked and came off.
  var player = Player.at_desk(:chief, 1)
  player.open("156 3/3")
  expect player.sees("Skua 156") and player.reads("Difference 0 0")
  expect player.reads("Room if all fly 12") and not player.reads("Room for strays")
}

test "the list notes a stray that flew in the place of a lighter bag" {
  player = Player.at_desk(:trainee, 53).after("{down.repeat(42)}{enter}")
  expect player.reads("Cawdy → Fenn 15:42 0 +9") and player.reads("Difference 0 +9")
}

test "a plane that hasn't left shows its bookings, but not what will be aboard" {
  player = Player.at_small_desk().after("n{enter}")
  expect player.reads("Room for strays 90") and player.sees("hasn't left yet")
  expect not player.sees("aboard")
}

test "the habits of the island in hand are on the screen" {
  var player = Player.at_small_desk()
  expect player.sees("Avoa sends strays on the very next plane out.") and not player.sees("hasty")
  player.press("2")
  expect player.sees("Brill sends strays only on planes heading east. Its crew is hasty.")
}

test "the desk's key line offers a wait until the case is over" {
  var player = Player.at_small_desk()
  expect player.row(23)
    == " Enter open  Space mark  n now  s search  w wait  c case  h handbook  q quit"

  player.press(search(:eskay))
  player.read_ending()
  player.press(esc)
  expect player.row(23) == " Enter open  Space mark  n now  s ending  c case  h handbook  q quit"
}

test "Page Down and Page Up move ten flights, and stop at the end" {
  var player = Player.at_desk(:chief, 1)
  for (key, row) in [(page_down, 11), (page_down, 21), (page_up, 11), (end, 60), (page_down, 60)] {
    player.press(key)
    expect player.sees("Flights, {row} of 60")
  }
}
