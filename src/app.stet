// The state of the program. This module knows nothing about the screen.
import random
import ./timetable { Leg }

pub type App { pub readonly legs: List<Leg> }

pub fn App.new() -> App {
  var rng = random.new(1)
  App { legs: timetable.generate(edit rng, :friday) }
}
