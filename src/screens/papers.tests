// The case file and the handbook, as they're opened and scrolled. It's view/papers.tests that
// compares their words with the rules.
import /src/cases
import /src/helpers { small_case }
import /src/islands { Island }
import /src/levels { Level }
import /test/keys { down, end, enter, esc, page_down }
import ./player { Player, close_report, pass_hours, search, skip_replay, squeezed }

// Returns the rows of text that are inside a page's border.
fn paper_rows(player: Player) -> List<Text> {
  player.screen()
    .lines()
    .filter(line => line.starts_with("│"))
    .map(line => squeezed(line.replace("│", "").replace("┃", "")))
    .filter(row => not row.is_empty())
}

test "the case file has the missing bags, and every crew's habits" {
  player = Player.at_small_desk().after("c")
  expect player.sees("Mr Test's red suitcase, 20 kg, was checked in for flight 300, Sat 07:01")
  expect player.sees("15 kg, from flight 301, Sat 08:01, Avoa to Cawdy")
  expect player.reads("2 Brill only on planes heading east hasty crew")
  expect player.reads("8 Hask on the very next plane out")
}

test "the case file is true of a suitcase that catches up with its own flight" {
  (level, number) = each((Level.trainee, 2395), (Level.agent, 629), (Level.chief, 106))
  player = Player.at_case_file(level, number)
  expect paper_rows(player).join(" ").contains("It went astray.") and not player.sees("scroll")
}

test "such a suitcase is on its own flight's sheet, and in the ending" {
  var player = Player.at_desk(:trainee, 2395)
  player.open("380 3/3")
  expect player.sees("Fri 17:09 380 3/3") and player.reads("Really aboard 8 89")
  player.press(pass_hours(5))
  expect player.sees("Flew on 380, Fenn → Gullo, landing at 17:29.")
}

test "the header has every other stray's weight, and the case file points out a twin" {
  player = Player.at_case_file(:chief, 5)
  known = cases.deal(:chief, 5).game.records()
  weights = known.also_missing.map(other => "{other.kg}").sorted().join(", ")
  expect player.sees("Other strays {weights} kg")
  screen = player.screen()
  twins = screen.lines().filter(line => line.contains("The same weight!"))
  expect twins.size == 1 and twins[0].contains("{known.suitcase.kg} kg, from")
}

test "the case file ends with the searches that missed, and scrolls to them" {
  var player = Player.at_desk(:chief, 1).after("c")
  expect not player.sees("Your searches") and not player.sees("scroll")

  player.press("{enter}{search(:cawdy)}{close_report}{search(:brill)}{close_report}c")
  expect player.row(23).contains("↑↓ scroll")
  for island in Island.all { expect player.sees("{island.number()} {island.title}") }

  player.press(each(down.repeat(4), page_down, end))
  expect paper_rows(player).last_items(3) == [
    "Your searches",
    "11:00 Cawdy's shed had only other people's bags: 17 kg.",
    "12:00 Brill's shed had no strays in it at all.",
  ]
}

test "a wait and a catch aren't among the searches" {
  var player = Player.at_desk(:chief, 1).after("{pass_hours(1)}c{end}")
  expect not player.sees("Your searches")
  player.press("{enter}{search(:eskay)}")
  expect player.sees("Sat 12:00") and player.sees("★★★")
  player.read_ending()
  player.press(esc)
  player.press("c{end}")
  expect player.sees("Case file") and not player.sees("Your searches")
}

test "the case file says how to scroll just when it has to" {
  set_time_limit(120s)
  (level, misses) = (each(Level.all), each(0..=2))
  var player = Player.at_desk(level, 1, (each(80, 120), each(24..=28)))
  player.press("{search(:hask)}{close_report}".repeat(misses) + "c")
  top = player.screen()
  player.press(end)
  expect top.contains("Case file") and top.contains("↑↓ scroll") == (player.screen() != top)
}

test "whatever is ordered, the case file only gains the reports of the searches that missed" {
  var player = Player.with_case(small_case(), (80, 30))
  var expected = paper_rows(player)
  for ended in ["13:00", "14:00", "15:00"] {
    order = each("w", "2", "3", "5")
    player.press(enter)
    player.press("w{order}{enter}{skip_replay}")
    is_found = player.sees("Found")
    if order != "w" and not is_found {
      report = match order {
        "2" => "Brill's shed had only other people's bags: 15 kg."
        "3" => "Cawdy's shed had no strays in it at all."
        else => "Eskay's shed had no strays in it at all."
      }

      // The last hour leads to the ending, and not to a report.
      expect player.sees(report) or ended == "15:00"
      expected.push_unique("Your searches")
      expected.push("{ended} {report}")
    }

    if is_found or ended == "15:00" { player.read_ending() }
    player.press("{esc}c")
    expect paper_rows(player) == expected
    if is_found { return }
  }
}

test "the handbook scrolls to its last entry, and opens from the desk or the case file" {
  top = Player.at_small_desk().after(each("h", "?", "ch"))
  expect top.sees("misses its flight") and top.row(23).contains("↑↓ scroll")
  bottom = top.after(end)
  for words in ["wait for a sheet.", "isn't queried.", "closed or due."] {
    expect bottom.sees(words)
  }

  expect top.after(enter).sees("Flights, 1 of 9")
}

test "the handbook says why the suitcase was left, and its twin flew" {
  var player = Player.at_case_file(:chief, 63).after("h")
  handbook = paper_rows(player).join(" ")
  player.press("{enter}{pass_hours(3)}")
  player.press(end)
  expect paper_rows(player).last() == "Sat 11:57 Left at Avoa, as 429 was overweight."
  expect handbook.contains("two strays of the same weight, it leaves the suitcase first.")
}
