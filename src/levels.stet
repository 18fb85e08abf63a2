// How hard a case is.
import ./clock { Day }

// - The suitcase goes astray on `first_day`, and there are `hours` to find it.
// - `also_missing` counts the other lost bags. With `has_twin`, one weighs the same as the
//   suitcase.
// - By the start of play it has flown between `min_legs` legs and twice as many.
// - A careful player can win with `spare_hours` left.
pub table Level | title: Str | first_day: Day | hours: Size | also_missing: Size | has_twin: Bool
    | min_legs: Size | spare_hours: Size {
  trainee | "Trainee" | :friday    | 5 | 1 | false | 2 | 2
  agent   | "Agent"   | :thursday  | 4 | 3 | false | 5 | 1
  chief   | "Chief"   | :wednesday | 3 | 4 | true  | 8 | 0
}
