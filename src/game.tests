import ./helpers { small_airline_at }

fn after_orders(start_hour: Int, orders: [Order]) -> Game {
  var game = Game.new(small_airline_at(start_hour), 3)
  for order in orders { game.spend_hour(order) }
  game
}

test "a bag that lands during the search is found" {
  game = after_orders(11, [:search(:eskay)])
  expect game.status() is :found and game.now() == clock.today.at(12) and game.stars() == 3
}

test "a bag that flies out during the search is missed" {
  expect after_orders(11, [:search(:brill)]).status() is :searching
  expect after_orders(13, [:search(:eskay)]).status() is :searching
}

test "a bag that only passes through isn't found" {
  expect after_orders(11, [:search(:dunna)]).status() is :searching
}

test "a search reports the other strays that it turns up" {
  expect after_orders(12, [:search(:brill)]).reports[0].other_kg == [15]
}

test "the last hour still counts, and misses cost stars where waits don't" {
  expect after_orders(11, [:wait, :wait, :search(:cawdy)]).stars() == 3
  expect after_orders(11, [:wait, :search(:avoa), :search(:cawdy)]).stars() == 2
  expect after_orders(11, [:search(:avoa), :search(:avoa), :search(:cawdy)]).stars() == 1
}

test "nothing can be found once the ship has sailed" {
  game = after_orders(11, [:wait, :wait, :wait, :search(:cawdy)])
  expect game.status() is :sailed and game.now() == game.sails and game.stars() == 0
}

test "the trail is a secret until the case is over" {
  expect after_orders(11, [:wait]).trail() is none
  expect after_orders(11, [:search(:eskay)]).trail() is some(steps) and steps.size == 5
}

test "a third miss costs no more stars" {
  var game = Game.new(small_airline_at(9), 4)
  for island in [Island.hask, :hask, :hask, :eskay] { game.spend_hour(:search(island)) }
  expect game.is_found and game.stars() == 1
}

test "a stray that a search turns up stays where it is" {
  game = after_orders(12, [:search(:brill), :search(:brill)])
  expect game.reports[1].other_kg == [15] and game.airline == small_airline_at(14)
}
