// What follows from the player's pencil marks. It does the sums, and leaves the deducing to the
// player, so it never reads a sheet that's closed.
import ./desk { Desk }
import ./records { Records }
import ./timetable { Load }

// Returns what an opened sheet has beyond the ordinary bags and the ones that are marked on it.
pub fn unexplained(place: Desk, known: Records, at: Size) -> Load? {
  if not place.opened.has(at) { return none }
  bags = known.missing()
  marked = place.marked_bags(known, at)
  pencilled = Load { pieces: marked.size, kg: marked.sum(bag => bags[bag].kg) }
  known.sheets[at].minus(known.ordinary_load(known.legs[at])).minus(pencilled)
}
