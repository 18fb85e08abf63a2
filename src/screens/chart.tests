// The chart of the islands, at the desk and in the replay of an hour.
import /src/islands { Island }
import ./player { Player, start_searching, start_waiting }

test "the chart has every island" {
  screen = Player.at_small_desk().screen()
  for island in Island.all {
    // The other one is in the filter. A row such as "1/1 Avoa" doesn't count.
    label = "{island.number()} {island.title}"
    expect screen.count(label) - screen.count("/{label}") == 2
  }
}

test "the chart has the islands from west to east" {
  screen = Player.at_small_desk().after(start_waiting).screen()
  lines = screen.lines()[2..]
  columns = Island.all.flat_map(island => {
    lines.filter_map(line => line[..try line.find_bytes(island.title)].char_count())
  })

  expect columns.size == 8 and columns.is_sorted()
}

test "the hour is replayed on the chart, and then the report comes by itself" {
  var player = Player.at_small_desk().after(start_searching(:brill))
  player.wait(10 * 40ms)
  expect player.sees("Brill is searching") and not player.sees("306►")
  player.wait(20 * 40ms)
  expect player.sees("Sat 12:30") and player.sees("306►")
  player.wait(34 * 40ms)
  expect player.sees("Brill's shed had") and player.play().case.game.hours_left == 2
}
