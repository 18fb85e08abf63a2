import ./helpers { easygoing, hasty, middle_leg, passing_through, stray }

fn is_sent(bag: Bag, habit: habits.Habit, leg: Leg) -> Bool {
  load([bag], leg, Crew { habit, is_hasty: false }, []) == [Fate.carried]
}

test "each habit sends a stray on its own kind of plane" {
  west = Leg { ..middle_leg, to: :avoa, first_stop: :brill }
  sent_east = habits.Habit.all.filter(habit => is_sent(stray(20), habit, middle_leg))
  sent_west = habits.Habit.all.filter(habit => is_sent(stray(20), habit, west))
  expect sent_east.map(habit => habit.name) == ["any_plane", "eastbound", "passing"]
  expect sent_west.map(habit => habit.name) == ["any_plane", "westbound", "starting"]
  expect is_sent(Bag { ..stray(20), since: 480 }, :rested, middle_leg)
  expect not is_sent(Bag { ..stray(20), since: 481 }, :rested, middle_leg)
}

test "a bag can't board before it has landed, or on another island" {
  expect not is_sent(Bag { ..stray(20), since: 601 }, :any_plane, middle_leg)
  expect not is_sent(Bag { ..stray(20), island: :cawdy }, :any_plane, middle_leg)
}

test "a bag on one plane doesn't change to another" {
  expect not is_sent(passing_through(9, :dunna), :any_plane, Leg { ..middle_leg, flight: 102 })
}

test "an overweight plane leaves strays first, heaviest first, until it fits" {
  bags = [stray(15), passing_through(30, :dunna), stray(25), stray(5)]
  expect load(bags, middle_leg, easygoing, []) == [Fate.carried, :carried, :left_behind, :carried]
  expect weigh(bags, load(bags, middle_leg, easygoing, [])) == Load { pieces: 3, kg: 50 }
}

test "a booked bag is left only once every stray is, and then becomes one" {
  bags = [passing_through(22, :dunna), passing_through(30, :dunna), stray(5)]
  expect load(bags, middle_leg, easygoing, []) == [Fate.carried, :left_behind, :left_behind]
  expect bags[1].after(middle_leg, :left_behind) == Bag { ..stray(30), since: 600 }
  expect bags[2].after(middle_leg, :left_behind) == bags[2]
}

test "only a hasty crew unloads early, and only by one stop" {
  bags = [passing_through(9, :cawdy), passing_through(9, :dunna), passing_through(9, :cawdy)]
  expect load(bags, middle_leg, hasty, [0, 1]) == [Fate.unloaded_early, :carried, :carried]
  expect load(bags, middle_leg, easygoing, [0, 1]) == [Fate.carried, :carried, :carried]
}

test "a stray rides to the last stop's shed, and a booked bag to its owner" {
  last_leg = Leg { ..middle_leg, from: :cawdy, to: :dunna, departs: 630, lands: 650 }
  midway = stray(20).after(middle_leg, :carried)
  expect not midway.is_in_shed(:cawdy, 625)
  landed = midway.after(last_leg, :carried)
  expect landed.is_in_shed(:dunna, 650) and not landed.is_in_shed(:dunna, 649)
  expect passing_through(9, :cawdy).after(middle_leg, :carried).spot is :collected
}
