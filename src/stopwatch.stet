// Adds up the real time for which it has been running.

pub type Stopwatch {
  pub readonly total: Duration = 0s,
  pub readonly last_reading: Duration? = none,  // It has none while it's stopped.
}

pub fn Stopwatch.new() -> Stopwatch { Stopwatch {} }

pub fn Stopwatch.is_running(self) -> Bool { @last_reading is not none }

// Counts the time since the last reading, if it was running. `keeps_running` says whether it is
// from now on.
pub fn Stopwatch.take_reading(edit self, now: Duration, keeps_running: Bool) {
  if @last_reading is some(then) { @total += now - then }
  @last_reading = if keeps_running { now } else { none }
}

// Stops it at its last reading.
pub fn Stopwatch.stop(edit self) { @last_reading = none }

test "it counts each spell that it ran for, and not the gaps between them" {
  var stopwatch = Stopwatch.new()
  for (now, keeps_running) in [(1s, false), (2s, true), (4s, true), (8s, false), (16s, true)] {
    stopwatch.take_reading(now, keeps_running)
  }

  expect stopwatch.total == 6s and stopwatch.is_running()
  stopwatch.stop()
  stopwatch.take_reading(32s, keeps_running: false)
  expect stopwatch.total == 6s and not stopwatch.is_running()
}
