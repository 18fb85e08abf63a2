import ./helpers { small_airline_at }

test "the sheets count and weigh what was aboard" {
  sheets = small_airline_at(14).records.sheets.map(sheet => (sheet.pieces, sheet.kg))
  expect sheets == [(2, 28), (1, 8), (0, 0), (0, 0), (0, 0), (2, 29), (1, 20), (1, 15), (1, 20)]
}

test "the trail has each departure that touched the suitcase" {
  steps = small_airline_at(14).trail.map(step => "{step.leg.flight} {step.fate.name}")
  expect steps.join(", ")
    == "300 carried, 300 unloaded_early, 303 left_behind, 304 carried, 304 carried, 305 carried"
}

test "only planes that have left have a sheet" {
  expect small_airline_at(7).records.sheets.size == 0
  expect small_airline_at(12).records.sheets.size == 7
}

test "a sheet is filed once the minute of its departure is over" {
  var week = small_airline_at(7)
  week.run_for(1)
  expect week.records.sheets.size == 0 and week.now == week.records.legs[0].departs
  week.run_for(1)
  expect week.records.sheets.size == 1
}

test "the week goes the same way however its time is cut up" (spells: List<u8>) {
  var in_spells = small_airline_at(7), at_once = small_airline_at(7)
  for minutes in spells { in_spells.run_for(minutes) }
  at_once.run_for(spells.sum(minutes => Int(minutes)))
  expect in_spells == at_once
}

test "a shed holds strays, and not the bags that their owners collected" {
  expect small_airline_at(13).others_in_shed(:brill) == [15]
  expect small_airline_at(13).others_in_shed(:cawdy).is_empty()
  expect small_airline_at(13).others_in_shed(:eskay).is_empty()
}
