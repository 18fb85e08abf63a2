// A player for the tests, who knows the rules only from the words on the screen. It mustn't call
// the game's own rules, or a slip in one would change both.
import ./timetable { Leg }

// Says what these words promise of a stray that has lain in the shed for so many minutes. The chart
// has the islands from west to east in alphabetical order.
pub fn is_promised(wording: Str, leg: Leg, minutes_in_shed: Int) -> Bool {
  match wording {
    "on the very next plane out" => true
    "only on planes heading east" => leg.from.title < leg.to.title
    "only on planes heading west" => leg.to.title < leg.from.title
    "only on flights that start there" => leg.first_stop == leg.from
    "only on flights passing through" => leg.first_stop != leg.from
    "only after two hours in the shed" => minutes_in_shed >= 120
    else => panic("the reader has to be taught what this means: {wording}")
  }
}
