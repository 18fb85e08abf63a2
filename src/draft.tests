import ./airline { Step }
import /test/reader

fn finished_week(seed: Int, level: Level) -> Airline {
  var rng = random.new(seed)
  var week = airline(edit rng, level)
  week.run_for(clock.today.at(24))
  week
}

test "the bags reported missing are the ones that never reach their owners" (
  seed: Int,
  level: Level,
) {
  week = finished_week(seed, level)
  expect week.records.also_missing.size == level.also_missing
  for at, bag in week.bags { expect (bag.spot is :collected) == (at > level.also_missing) }
}

test "the airline and the case file number the missing bags alike: the suitcase, then by weight" (
  seed: Int,
  level: Level,
) {
  var rng = random.new(seed)
  week = airline(edit rng, level)
  missing = week.records.missing()
  expect missing[0] == week.records.suitcase and missing.size == 1 + level.also_missing
  expect missing[1..].map(booking => booking.kg).is_sorted()
  expect week.bags[..missing.size] == missing.map(booking => booking.at_check_in())
}

test "no bag goes astray today, as the case file promises" (seed: Int, level: Level) {
  var rng = random.new(seed)
  var week = airline(edit rng, level)
  for time in [clock.today.at(0), clock.today.at(24)] {
    week.run_for(time - week.now)
    for at, bag in week.bags { expect bag.is_stray == (at <= level.also_missing) }
  }
}

// The steps at which a hasty crew had the suitcase aboard, as a stray, for the very next stop.
fn hasty_chances(week: Airline) -> List<Step> {
  var chances = List<Step>()
  for at in 1..week.trail.size {
    (before, leg) = (week.trail[at - 1], week.trail[at].leg)
    is_aboard = before.fate is :carried and before.leg.flight == leg.flight
    is_stray = leg.flight != week.records.suitcase.flight
    if is_aboard and is_stray and leg.is_last() and week.records.crews.at(leg.from).is_hasty {
      chances.push(week.trail[at])
    }
  }

  chances
}

test "a hasty crew unloads a stray at about half of its chances" {
  var chances = List<Step>()
  for seed in 0..100 { chances += hasty_chances(finished_week(seed, :chief)) }
  unloaded = chances.count(step => step.fate is :unloaded_early)
  expect chances.size >= 200 and 40 <= 100 * unloaded / chances.size <= 60
}

test "the missing bags are always where a reader of the handbook could expect them" (
  seed: Int,
  level: Level,
) {
  var rng = random.new(seed)
  var week = airline(edit rng, level).later(clock.today.at(7))
  while week.now < clock.today.at(18) {
    foreseen = reader.possible_worlds(week.records, week.now + 60)
    week.run_for(60)
    expect foreseen.has(week.bags[..=level.also_missing].map(as_lost))
  }
}

fn as_lost(bag: handling.Bag) -> reader.Lost {
  place: reader.Place = match bag.spot {
    :counter(tag) | :hold(tag) => :tagged(tag.flight, tag.to)
    :shed => :shed
    :collected => :with_owner
  }

  reader.Lost { kg: bag.kg, island: bag.island, arrives: bag.since, place, is_stray: bag.is_stray }
}

test "only the hardest level has a twin" (seed: Int, level: Level) {
  known = finished_week(seed, level).records
  expect known.also_missing.count(other => other.kg == known.suitcase.kg)
    == if level is :chief { 1 } else { 0 }
}

test "a sheet differs from its bookings only by missing bags" (seed: Int, level: Level) {
  known = finished_week(seed, level).records
  missing = known.missing()
  for at, leg in known.legs {
    booked = missing.filter(booking => booking.covers(leg))
    pieces = known.sheets[at].pieces - leg.booked.pieces + booked.size
    kg = known.sheets[at].kg - leg.booked.kg + booked.sum(booking => booking.kg)
    expect any_subset_has(missing.map(booking => booking.kg), pieces, kg)
  }
}

fn any_subset_has(weights: [Kg], pieces: Int, kg: Int) -> Bool {
  first = weights.first() else return pieces == 0 and kg == 0
  any_subset_has(weights[1..], pieces, kg) or any_subset_has(weights[1..], pieces - 1, kg - first)
}
