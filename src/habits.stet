// How each island's ground crew treats stray bags. All of this is shown to the player.
import ./clock { Minute }
import ./islands { Island }
import ./timetable { Leg }

// Which planes a crew sends its shed's strays out on. The wording follows "sends strays".
pub table Habit | wording: Str {
  any_plane     | "on the very next plane out"
  eastbound     | "only on planes heading east"
  westbound     | "only on planes heading west"
  starting      | "only on flights that start there"
  passing       | "only on flights passing through"
  rested        | "only after two hours in the shed"
}

// Only a hasty crew ever unloads a bag a stop early.
pub data Crew { habit: Habit, is_hasty: Bool }

pub data Crews { by_island: [Crew; 8] }

pub fn Crews.at(self, island: Island) -> Crew { @by_island[Int(island)] }

// Says whether a stray that has been in the shed since `since` is brought out for this leg.
pub fn Habit.sends_on(self, leg: Leg, since: Minute) -> Bool {
  match self {
    :any_plane => true
    :eastbound => leg.heads_east()
    :westbound => not leg.heads_east()
    :starting => leg.is_first()
    :passing => not leg.is_first()
    :rested => leg.departs - since >= 2 * clock.hour
  }
}
