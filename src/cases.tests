import ./islands { Island }
import /test/reader

test "a case can be won by one search, from the records" (level: Level, number: Size) {
  start = deal(level, number).game
  expect start.status() is :searching and start.hours_left == level.hours
  ending = detective.play(start)
  expect ending.is_found and ending.now() <= start.sails
  expect ending.reports.count(report => report.order is :search(_)) == 1
}

test "a reader of the handbook wins without guessing, with the level's hours to spare" {
  (level, spare_hours) = each((Level.trainee, 2), (Level.agent, 1), (Level.chief, 0))
  ending = reader.play(deal(level, each(1..=25)).game)
  expect ending.stars() == 3 and ending.hours_left >= spare_hours
}

test "a number names one case" {
  level = each(Level.all)
  expect deal(level, 7) == deal(level, 7)
  expect deal(level, 7).game.records() != deal(level, 8).game.records()
}

test "searching the same shed all day seldom wins" {
  level = each(Level.all)
  var wins = 0
  for number in 1..=25 {
    start = deal(level, number).game
    for island in Island.all {
      var game = copy start
      while game.status() is :searching { game.spend_hour(:search(island)) }
      if game.is_found { wins += 1 }
    }
  }

  expect wins < 25 * Island.all.size / 3
}

test "each level has its hours and its length of trail, and the suitcase flies on" {
  (level, hours, fewest_legs) =
    each((Level.trainee, 5, 2), (Level.agent, 4, 5), (Level.chief, 3, 8))
  var game = deal(level, each(1..=12)).game
  start = game.now()
  while game.status() is :searching { game.spend_hour(:wait) }
  expect game.reports.size == hours and game.sails <= clock.today.at(18)

  trail = game.trail() else panic("the ship has sailed")
  takeoffs = trail.filter(step => step.fate is :carried).map(step => step.leg.departs - start)
  expect fewest_legs <= takeoffs.count(minute => minute < 0) <= 2 * fewest_legs
  expect takeoffs.any(minute => 0 <= minute < 60) and takeoffs.any(minute => minute >= 60)
}
