// How hard a case is.
import ./clock { Day }

// - The suitcase goes astray on `first_day`, and there are `hours` to find it.
// - `also_missing` counts the other lost bags. With `has_twin`, one weighs the same as the
//   suitcase.
pub table Level | title: Str | first_day: Day | hours: Size | also_missing: Size | has_twin: Bool {
  trainee       | "Trainee"  | :friday        | 5           | 1                  | false
  agent         | "Agent"    | :thursday      | 4           | 3                  | false
  chief         | "Chief"    | :wednesday     | 3           | 4                  | true
}
