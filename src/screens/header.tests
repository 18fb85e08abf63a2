// The two rows at the top of every page: the clock, and what's lost.
import /src/cases { Case, Story }
import /src/clock
import /src/game { Game }
import /src/helpers { small_airline_at, small_case }
import /src/levels { Level }
import /test/keys { enter }
import ./player { Player, close_report, pass_hours, skip_replay }

test "the header has the time, the sailing and what's lost" {
  player = Player.at_small_desk()
  expect player.reads("Sat 12:00 The Dinghy sails at 15:00 ■■■")
  expect player.reads("Lost 20 kg on Sat's 300, Avoa to Cawdy Other strays 15 kg")
}

test "a long case number leaves room for the clock and all five hours" {
  expect Player.at_desk(:trainee, 10000000000000002).row(0)
    == " Trainee case 1000000000000… Sat 09:00   The Southern Star sails at 14:00 ■■■■■"
}

test "a short case number is shown whole, with the clock at the right" {
  expect Player.at_desk(:chief, 1).row(0)
    == " Chief case 1                  Sat 10:00   The Southern Star sails at 13:00 ■■■"
}

// It's the Player that checks the rest of the screen.
test "on every page of any case, only the case number is ever cut short" {
  set_time_limit(120s)
  (level, ship, columns) = (each(Level.all), each(cases.ships), each(80, 83))
  number = Size.largest() % 10.pow(each(1..=17))
  story = Story { ..small_case().story, ship }
  case = Case { level, number, story, game: Game.new(small_airline_at(9), level.hours) }
  var player = Player.with_case(case, (columns, 24))

  // The case file, the handbook, the desk, the orders, a replay, its report and the ending.
  to_ending = close_report + pass_hours(level.hours - 1)
  name = " {level.title} case {number}"
  for keys in ["", "h", enter, "w", enter, skip_replay, to_ending] {
    player.press(keys)
    game = player.play().case.game
    squares = "■".repeat(game.hours_left) + "□".repeat(level.hours - game.hours_left)
    now = clock.day_and_time_text(player.play().shown_time())
    times = " {now}   The {ship} sails at {clock.time_text(game.sails)} {squares}"
    top = player.row(0)
    expect top.ends_with(times)

    // The last column is a margin.
    room = columns - 1 - times.char_count()
    expect top.trim_suffix(times).trim_end()
      == if name.size <= room { name } else { "{name[..room - 1]}…" }
  }
}
