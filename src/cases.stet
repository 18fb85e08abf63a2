// Deals cases. The same level and number always give the same case.
import random { Rng }
import ./airline { Airline }
import ./clock
import ./detective
import ./draft
import ./game { Game }
import ./levels { Level }

// A case that's picked at random has a number from 1 to this, so that it's easy to pass on.
pub const numbers_drawn = 9999

// Play starts on one of these hours, so the ship always sails while planes are still flying.
const earliest_start = 9
const latest_start = 13

const owners = [
  "Mrs Okafor", "Dr Lindqvist", "Mr Achterberg", "Aunt Philippa", "Prof Nakamura", "Ms Delacroix",
  "Capt Mbeki", "Mr Quiroga",
]

const looks = ["green", "tartan", "battered", "yellow", "polka-dot", "leather", "striped", "wicker"]
pub const ships = ["Coral Queen", "Halcyon", "Marigold", "Blue Duchess", "Southern Star", "Nereid"]

const contents = [
  "a wedding dress, only slightly creased",
  "eleven jars of home-made marmalade",
  "the only copy of an unfinished novel",
  "a concertina and a spare set of teeth",
  "nine pairs of dancing shoes",
  "a fossil wrapped in a dinner jacket",
  "a year's supply of seasickness pills",
  "a stuffed puffin named Gerald",
]

pub data Story { owner: Text, look: Text, ship: Text, contents: Text }

pub data Case { level: Level, number: Size, story: Story, game: Game }

// Drafts weeks until one has a start that's both lively and fair.
pub fn deal(level: Level, number: Size) -> Case {
  claim is_fair(result.game, level)
  claim result.level == level, result.number == number
  claim not result.game.is_found, result.game.reports.is_empty()
  claim result.game.hours_left == level.hours

  // The rest is from README.md, and doesn't rely on `is_fair`, `is_lively` or the levels' spare
  // hours. The detective wins with one search, and with two hours, one or none to spare.
  claim if detective.play(result.game) returns ending {
    ending.is_found
      and ending.reports.count(report => report.order is :search(_)) == 1
      and result.game.sails - ending.now() >= match level {
        :trainee => 120
        :agent => 60
        :chief => 0
      }
  }

  // The suitcase flies during the first hour, and again in a later one.
  spec start = result.game.now()
  claim if result.game.week().later(60) returns after_an_hour {
    flies_between(after_an_hour, start, start + 60)
      and flies_between(after_an_hour.later(60 * (level.hours - 1)), start + 60, result.game.sails)
  }

  var rng = random.stream(number, Int(level))
  story = Story {
    owner: pick(edit rng, owners),
    look: pick(edit rng, looks),
    ship: pick(edit rng, ships),
    contents: pick(edit rng, contents),
  }

  loop {
    var week = draft.airline(edit rng, level)
    for start_hour in earliest_start..=latest_start {
      week.run_for(clock.today.at(start_hour) - week.now)
      if not is_lively(week, level) { continue }
      game = Game.new(week, level.hours)
      if is_fair(game, level) { return Case { level, number, story, game } }
    }
  }
}

fn pick(edit rng: Rng, choices: [Str]) -> Text { choices[rng.below(choices.size)] }

// The suitcase has left a trail worth following, and it won't sit still: it flies in the first
// hour, and again in a later one.
fn is_lively(week: Airline, level: Level) -> Bool {
  claim if result {
    first = week.later(60)
    flies_between(first, week.now, week.now + 60)
      and flies_between(
        first.later(60 * (level.hours - 1)),
        week.now + 60,
        week.now + 60 * level.hours,
      )
  }

  so_far = legs_flown(week)
  if not level.min_legs <= so_far <= 2 * level.min_legs { return false }
  var ahead = week.later(clock.hour)
  after_an_hour = legs_flown(ahead)
  spec midway = ahead
  ahead.run_for((level.hours - 1) * clock.hour)
  proof more_legs_mean_a_flight(week, midway)   // in the first hour
  proof more_legs_mean_a_flight(midway, ahead)  // and in the rest
  so_far < after_an_hour < legs_flown(ahead)
}

fn legs_flown(week: Airline) -> Size { week.trail.count(step => step.fate is :carried) }

// The detective catches the suitcase with a single search, and the level's hours to spare.
fn is_fair(game: Game, level: Level) -> Bool {
  ending = detective.play(game)
  ending.stars() == 3 and ending.hours_left >= level.spare_hours
}

spec fn flies_between(week: Airline, from: Int, until: Int) -> Bool {
  any step in week.trail { step.fate is :carried and from <= step.leg.departs < until }
}

proof fn more_legs_mean_a_flight(before: Airline, after: Airline) {
  require before.trail.is_prefix_of(after.trail)
  require every i in before.trail.size..after.trail.size {
    before.now <= after.trail[i].leg.departs < after.now
  }

  claim if legs_flown(before) < legs_flown(after) { flies_between(after, before.now, after.now) }
}
