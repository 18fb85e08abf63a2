fn timetable_for(seed: Int) -> List<Leg> {
  var rng = random.new(seed)
  generate(edit rng, :friday)
}

test "each plane leaves from where it last landed, and not before it has" (seed: Int) {
  for plane in Plane.all {
    legs = timetable_for(seed).filter(leg => leg.plane == plane)
    expect legs.size > 10 and legs.all(leg => leg.departs < leg.lands)
    for i in 1..legs.size {
      expect legs[i].from == legs[i - 1].to and legs[i].departs > legs[i - 1].lands
    }
  }
}

test "a flight's number names one route, which calls nowhere twice" (seed: Int) {
  for _, legs in timetable_for(seed).group_by(leg => leg.flight) {
    stops = [legs[0].from] + legs.map(leg => leg.to)
    expect 1 <= legs.size <= 3 and Set.of(stops).size == stops.size
    expect legs.all(leg => leg.first_stop == stops[0] and leg.last_stop == stops[legs.size])
  }
}

test "departures are in order, and nothing ties or happens on the hour" (seed: Int) {
  legs = timetable_for(seed)
  times = legs.map(leg => leg.departs) + legs.map(leg => leg.lands)
  expect times[..legs.size].is_sorted() and Set.of(times).size == times.size
  expect times.all(time => time % 60 != 0)
}
