import random
import ./draft
import ./helpers { small_airline_at }
import ./levels { Level }
import /test/reader

fn forecast(now: Int, time: Int) -> Island? {
  sure_shed(small_airline_at(now).records, clock.today.at(time))
}

test "it reads the sheets, and then looks ahead by the habits and the limits" {
  expect forecast(8, 9) == :brill
  expect forecast(10, 11) == :brill
  expect forecast(11, 12) == :eskay
  expect forecast(13, 14) == :cawdy
}

test "it can't foresee a hasty crew" { expect forecast(7, 8) is none }

test "it isn't sure of a plane that another stray might fill" {
  var known = small_airline_at(13).records
  known.legs[8].limit_kg = 34
  expect sure_shed(known, clock.today.at(14)) is none
  known.legs[8].limit_kg = 35
  expect sure_shed(known, clock.today.at(14)) == :cawdy
}

// The small case at one o'clock, if the other missing bag had weighed the same as the suitcase.
fn records_with_twin() -> Records {
  var known = small_airline_at(13).records
  known.also_missing[0].kg = 20
  known.legs[2].booked.kg = 20
  known.sheets[7].kg = 20
  known
}

test "it isn't fooled by a twin on another plane" {
  expect follow(records_with_twin(), clock.today.at(13))?.island == :eskay
}

test "it isn't sure of a plane that a twin might fill" {
  var known = records_with_twin()
  known.legs[8].limit_kg = 39
  expect sure_shed(known, clock.today.at(14)) is none
  known.legs[8].limit_kg = 40
  expect sure_shed(known, clock.today.at(14)) == :cawdy
}

test "it knows that a booked bag flies on a full plane, but not on one that's a kilo over" {
  var known = small_airline_at(7).records
  known.legs[0].limit_kg = 28
  expect follow(known, clock.today.at(7) + 10)?.island == :brill
  known.legs[0].limit_kg = 27
  expect follow(known, clock.today.at(7) + 10)?.island == :avoa
}

test "it waits while it's unsure, and then wins" {
  game = play(Game.new(small_airline_at(7), 3))
  expect game.reports.map(report => report.order) == [:wait, :search(:brill)] and game.is_found
}

test "whenever it's sure, it's right" (seed: Int, level: Level) {
  var rng = random.new(seed)
  var week = draft.airline(edit rng, level)
  week.run_for(level.first_day.at(6))
  while week.now < clock.today.at(20) {
    expected = follow(week.records, week.now + 60)
    week.run_for(60)
    if expected is some(bag) { expect bag == week.suitcase() }
  }
}

test "it's only sure of a shed if the handbook allows no other" (seed: Int, level: Level) {
  var rng = random.new(seed)
  var week = draft.airline(edit rng, level).later(clock.today.at(7))
  while week.now < clock.today.at(18) {
    if sure_shed(week.records, week.now + 60) is some(shed) {
      expect reader.only_shed(week.records, week.now + 60) == shed
    }

    week.run_for(60)
  }
}
