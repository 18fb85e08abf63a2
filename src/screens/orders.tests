// Choosing an order, confirming it, and its report.
import /src/helpers { small_case }
import /test/keys { down, enter, up }
import ./player { Player, close_report, search, skip_replay, start_waiting, wait_an_hour }

test "a search is confirmed first, takes an hour, and says what it turned up" {
  var player = Player.at_small_desk().after("s2")
  expect player.sees("be in at 13:00?") and player.sees("Sat 12:00")
  player.press("{enter}{skip_replay}")
  expect player.sees("Brill's shed had only other people's bags: 15 kg.")
  player.press(close_report)
  expect player.reads("Sat 13:00 The Dinghy sails at 15:00 ■■□")
  expect Player.at_small_desk().after(search(:cawdy)).sees("Cawdy's shed had no strays")
}

test "each report counts down to the sailing" {
  var player = Player.at_small_desk().after(wait_an_hour)
  expect player.sees("sails in 2 hours.")
  player.press("{close_report}{wait_an_hour}")
  expect player.sees("sails in 1 hour.")
}

test "the order that's highlighted is the one that Enter carries out" {
  row = each(0..9)
  var player = Player.at_small_desk().after("s1{down.repeat(row)}")
  lit = player.rows_in(style => style.reverse)
  chosen = lit.filter(text => text.contains("Search") or text.contains("Wait"))
  player.press(enter)
  expect chosen.size == 1 and chosen[0].contains(match player.play().case.game.reports[0].order {
    :search(island) => "{row + 1} Search {island.title}"
    :wait => "w Wait"
  })
}

test "s with no island chooses nothing, and Enter waits for a choice" {
  var player = Player.at_desk(:chief, 1).after("s{enter}{enter}")
  expect not player.is_on("Search") and not player.is_on("Wait")
  expect player.sees("Choose one of these orders.") and player.sees("Sat 10:00")
  expect not player.sees("go ahead")

  player.press("{down}{enter}{skip_replay}")
  expect player.sees("Sat 11:00") and player.sees("Avoa's shed had no strays in it at all.")
}

test "s offers the island that's picked, and w or ↑ a wait" {
  (keys, words) = each(("3s", "Cawdy's shed had"), ("w", "You waited"), ("s{up}", "You waited"))
  var player = Player.at_desk(:chief, 1).after(keys)
  expect not player.sees("Choose one")
  player.press("{enter}{skip_replay}")
  expect player.sees("Sat 11:00") and player.sees(words)
}

test "n can stop at an arrival, and an order that's typed ahead spends its hour" {
  var player = Player.at_desk(:chief, 1).after("2n")
  expect player.is_on("Sat 10:41 402 2/3 Avoa  → Brill")
  player.press(start_waiting)
  expect player.sees("Waiting")
  player.press(skip_replay)
  expect player.sees("Sat 11:00")
}

test "a day spent reading costs no time, on any page" {
  // The case file, the handbook, the desk, an opened sheet and the orders.
  var player = Player.with_case(small_case())
  player.press(each("", "h", enter, "{enter}{enter}", "{enter}s5"))
  player.wait(24h)
  player.draw()
  expect player.sees("Sat 12:00") and player.play().case == small_case()
}
