// How the suitcase's pencil marks compare with where it really went.
import ./desk { Desk }
import ./game { Game }
import ./handling { the_suitcase }

// Only legs that have left are counted.
pub data Tally {
  flown: Size,  // the suitcase's legs
  right: Size,  // the marks that are on those
  wrong: Size,  // and the ones that aren't
}

// There's none while the case is open, or if the suitcase has no marks.
pub fn Tally.of(place: Desk, game: Game) -> Tally? {
  trail = try game.trail()
  known = game.records()
  marked = place.marked_legs(known, the_suitcase)
  if marked.is_empty() { return none }

  flown = trail.filter(step => step.fate is :carried).map(step => step.leg)
  departed = marked.filter(at => at < known.sheets.size)
  right = departed.count(at => flown.has(known.legs[at]))
  Tally { flown: flown.size, right, wrong: departed.size - right }
}
