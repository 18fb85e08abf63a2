// Deals every case that the game can pick at random, and has both the detective and the tests'
// reader win each one.
import /src/cases
import /src/detective
import /src/levels { Level }
import /test/reader

fn main() {
  for level in Level.all {
    var slowest = 0s, wins_by_hour = List.filled(level.hours, 0)
    for number in 1..=cases.numbers_drawn {
      started = Clock.monotonic()
      case = cases.deal(level, number)
      slowest = max(slowest, Clock.monotonic() - started)
      ending = detective.play(case.game)
      if ending.stars() != 3 { panic("{level.name} case {number} wasn't won") }
      by_reader = reader.play(case.game)
      if by_reader.stars() != 3 or by_reader.hours_left < ending.hours_left {
        panic("the detective won {level.name} case {number} on more than the screen says")
      }

      wins_by_hour[ending.reports.size - 1] += 1
    }

    Console.print("{level.title}: wins by hour {wins_by_hour}, slowest deal {slowest}")
  }
}
