// The game's own time, which has nothing to do with the computer's clock.

// A time, in minutes since midnight on the first Day.
pub type Minute = Int

pub const hour = 60
const minutes_per_day = 24 * hour

pub table Day | short: Str | date: Str {
  wednesday   | "Wed"      | "Wed 9"
  thursday    | "Thu"      | "Thu 10"
  friday      | "Fri"      | "Fri 11"
  saturday    | "Sat"      | "Sat 12"
}

// Every case is played on this day. The days before it are only in the records.
pub const today = Day.saturday

pub fn Day.at(self, hours: Int) -> Minute { Int(self) * minutes_per_day + hours * hour }

pub fn days_from(first: Day) -> List<Day> { Day.all.filter(day => Int(day) >= Int(first)) }

pub fn day_of(time: Minute) -> Day { Day.all[time / minutes_per_day] }

pub fn time_text(time: Minute) -> Text {
  "{(time % minutes_per_day / hour).zero_pad(2)}:{(time % hour).zero_pad(2)}"
}

pub fn day_and_time_text(time: Minute) -> Text { "{day_of(time).short} {time_text(time)}" }

expect day_and_time_text(Day.thursday.at(7) + 5) == "Thu 07:05"
expect day_and_time_text(today.at(0) - 1) == "Fri 23:59"
expect days_from(:friday) == [Day.friday, Day.saturday]
