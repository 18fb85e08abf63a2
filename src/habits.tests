import ./handling { Bag }
import ./helpers { flown, middle_leg, stray }
import /test/reader

test "each habit moves a stray just when its wording says so" {
  habit = each(Habit.all)
  minutes = each(1, 119, 120, 359, 360)

  // The flight ends in the east either way, so this also shows that it's the leg's heading that
  // counts.
  leg = Leg { ..middle_leg, to: each(Island.avoa, :cawdy), first_stop: each(Island.brill, :eskay) }
  bag = Bag { ..stray(20), since: leg.departs - minutes }
  has_moved = flown([bag], leg, Crew { habit, is_hasty: false })[0].island == leg.to
  expect has_moved == reader.is_promised(habit.wording, leg, minutes)
}
