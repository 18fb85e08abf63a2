// The chart of the islands, at the desk and in the replay of an hour.
import /src/islands { Island }
import ./player { Player, start_searching, start_waiting }

test "the chart has every island" {
  screen = Player.at_small_desk().screen()
  for island in Island.all {
    // The other one is in the filter. A row such as "1/1 Avoa" doesn't count.
    label = "{island.number()} {island.title}"
    expect screen.count(label) - screen.count("/{label}") == 2
  }
}

test "the chart has the islands from west to east" {
  screen = Player.at_small_desk().after(start_waiting).screen()
  lines = screen.lines()[2..]
  columns = Island.all.flat_map(island => {
    lines.filter_map(line => line[..try line.find_bytes(island.title)].char_count())
  })

  expect columns.size == 8 and columns.is_sorted()
}

test "the hour is replayed on the chart, and then the report comes by itself" {
  var player = Player.at_small_desk().after(start_searching(:brill))
  player.wait(10 * 40ms)
  expect player.sees("Brill is searching") and not player.sees("306►")
  player.wait(20 * 40ms)
  expect player.sees("Sat 12:30") and player.sees("306►")
  player.wait(34 * 40ms)
  expect player.sees("Brill's shed had") and player.play().case.game.hours_left == 2
}

test "the replay shows just the planes that are in the air, each facing its way" {
  var player = Player.at_desk(:chief, 1).after(start_waiting)
  player.wait(45 * 40ms)
  screen = player.screen()
  expect player.sees("Sat 10:45") and screen.count("►") == 2 and screen.count("◄") == 1
  for plane in ["477►", "402►", "◄428"] { expect player.sees(plane) }
}

test "the desk's chart has a hill above each name, once the window has 29 rows" {
  expect not Player.at_desk(:chief, 1, (80, 28)).sees("▁")

  screen = Player.at_desk(:chief, 1, (80, 29)).screen()
  chart = screen.lines()[17..].filter_map(line => line.cut_text("││").1)
  for island in Island.all {
    label = "{island.number()} {island.title}"
    row = chart.find_where(line => line.contains(label)) else panic("it has every island")
    column = chart[row].cut_text(label).0.char_count()
    expect chart[row - 1].char_list()[column..column + 6].all(cell => cell is '▁'..='▇')
  }
}
