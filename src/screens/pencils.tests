// The pencils, and how their marks show at the desk.
import /src/islands { Island }
import /test/keys { enter, space }
import ./player { Player }

test "the case file letters the bags, and b goes round their pencils in that order" {
  var player = Player.at_desk(:chief, 1)
  player.press("c")
  expect player.sees("A: Aunt Philippa's yellow suitcase, 27 kg") and not player.sees("scroll")
  expect player.reads("today) B: 15 kg, from flight 357, Fri 17:08, Dunna to Cawdy C: 17 kg,")
  expect player.reads("Gullo D: 19 kg, from flight 155, Wed 13:03, Avoa to Cawdy E: 27 kg,")

  player.press(enter)
  for bag in ["A, 27", "B, 15", "C, 17", "D, 19", "E, 27", "A, 27"] {
    expect player.sees("Pencil {bag} kg") and player.sees("b pencil")
    player.press("b")
  }
}

test "the list shows a mark's letter, or + for several, on a leg that's flown or due" {
  var player = Player.at_desk(:chief, 1)
  (name, time) = each(("251 2/3", "Thu 07:53"), ("457 3/3", "Sat 18:53"))
  player.mark([name])
  for (keys, mark) in [("", "A"), ("bbb{space}", "+"), ("bb{space}", "D"), ("bbb{space}", " ")] {
    player.press(keys)
    expect player.screen().contains("│{mark} {time} {name}")
  }
}

test "each mark comes off Unexplained, and leaves the Sheet column alone" {
  var player = Player.at_desk(:chief, 1)
  player.open("251 2/3")
  expect player.reads("Unexplained +2 +46") and not player.sees("Marks")
  player.press(space)
  expect player.reads("Unexplained +1 +19") and player.reads("Marks A Pieces")
  player.press("bbb{space}")
  expect player.reads("Unexplained 0 0") and player.reads("Marks A D Pieces")
  expect player.reads("+ Thu 07:53 251 2/3 Eskay → Brill 08:33 +2 +46")

  player.press("t")
  expect player.sees("Pencil D, 19 kg, booked on flight 155, Wed 13:03, Avoa to Cawdy")
  expect player.reads("Thu 07:53 251 2/3 Eskay → Brill 08:33 +2 +46")
  player.press("{space}t")
  expect player.sees("A Thu 07:53 251 2/3") and player.reads("Unexplained +1 +19")
}

test "a sheet has room for every letter, and the chart for every island" {
  var player = Player.at_desk(:chief, 1)
  player.open("251 2/3")
  player.press("{space}b".repeat(5))
  expect player.reads("Marks A B C D E Pieces kg") and player.reads("Unexplained -3 -59")
  chart = player.screen().lines()[17..22].filter_map(line => line.cut_text("││").1).join("")
  for island in Island.all { expect chart.contains("{island.number()} {island.title}") }

  player.open("106 1/3")
  expect player.sees("Brill → Dunna → Cawdy → Eskay")  // No route is longer.
}

test "a sheet that's closed or still due has no Unexplained" {
  var player = Player.at_desk(:chief, 1)
  player.mark(["251 2/3"])
  expect not player.sees("Unexplained")
  player.open("457 3/3")
  player.press(space)
  expect player.sees("Marks A") and not player.sees("Unexplained")
}
