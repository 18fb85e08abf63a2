// Each entry of the handbook is quoted in full, beside examples of the game doing what it says.
import random
import /src/desk { Desk }
import /src/detective
import /src/draft
import /src/game { Game }
import /src/habits { Crew }
import /src/handling { Bag, Fate, Tag }
import /src/helpers { flown, hasty, middle_leg, passing_through, small_airline_at, stray }
import /src/levels { Level }
import /src/notebook
import /src/timetable { Leg, Load }

fn says(topic: Str, sentences: [Str]) -> Bool {
  handbook_entries.any(((title, rule)) => title == topic and rule == sentences.join(" "))
}

test "the handbook shows the entries that are tested here, and no others" {
  expect handbook_entries.map(entry => entry.0).join(" ")
    == "Strays Weight Haste Sheds Sheets Searches Notebook"

  var session = ui.Session.new((80, 33))  // This is tall enough that it needn't scroll.
  screen = session.render((edit provider) => with ui.View = edit provider { _ = handbook() }).text()
  shown = screen.lines().filter(line => line.starts_with("│")).join(" ").replace("│", "")
  expect shown.words().list().join(" ")
    == handbook_entries.map(((topic, rule)) => "{topic} {rule}").join(" ")
}

test "the handbook is right about strays" {
  expect says("Strays", [
    "A bag that misses its flight lies in that island's shed until a plane leaves that suits the crew.",
    "It's then tagged to that flight's last stop, and reaches the shed there as it lands.",
    "Leg 1/3 starts a flight, and 3/3 ends it.",
    "A stray stays a stray, even on its own flight or at the island that it was booked to.",
  ])

  missed = flown([passing_through(60, :dunna)], middle_leg)[0]
  expect missed.island is :brill and missed.spot is :shed

  midway = flown([stray(20)], middle_leg)
  expect midway[0].spot == :hold(Tag { flight: 101, to: :dunna })
  last_leg = Leg { ..middle_leg, from: :cawdy, to: :dunna, departs: 630, lands: 650 }
  expect flown(midway, last_leg) == [Bag { ..stray(20), island: :dunna, since: 650 }]
}

// Returns the weights that a plane with this limit leaves, of two strays and two booked bags.
fn left_by(limit_kg: Size) -> List<Int> {
  bags = [stray(5), passing_through(30, :dunna), stray(15), passing_through(20, :dunna)]
  flown(bags, Leg { ..middle_leg, limit_kg }).filter(bag => bag.island is :brill).map(bag => bag.kg)
}

test "the handbook is right about weight" {
  expect says("Weight", [
    "At any stop, an overweight plane leaves bags behind until it fits:",
    "strays before booked bags, and the heaviest first.",
    "If that's a tie, as between two strays of the same weight, it leaves the suitcase first.",
  ])

  expect left_by(70).is_empty()
  expect left_by(69) == [15] and left_by(55) == [15]
  expect left_by(54) == [5, 15] and left_by(50) == [5, 15]
  expect left_by(49) == [5, 30, 15] and left_by(20) == [5, 30, 15]
  expect left_by(19) == [5, 30, 15, 20]

  // There's room for one of these. A suitcase that's still booked doesn't tie with a stray.
  expect flown([stray(30), stray(30)], middle_leg)[0].island is :brill
  expect flown([passing_through(30, :dunna), stray(30)], middle_leg)[0].island is :cawdy
}

test "the handbook is right about haste" {
  expect says("Haste", [
    "A hasty crew sometimes unloads a bag from the plane that brought it in,",
    "if it's tagged to the very next stop.",
  ])

  bags = [passing_through(9, :cawdy), passing_through(8, :dunna), passing_through(7, :cawdy)]
  after = flown(bags, middle_leg, hasty, [0, 1])
  expect after[0] == Bag { ..stray(9), since: middle_leg.departs }
  expect after[1].island is :cawdy and after[2].island is :cawdy

  // This one is aboard for the very next stop too, but the crew has only just loaded it.
  expect flown([stray(20)], Leg { ..middle_leg, last_stop: :cawdy }, hasty, [0])[0].island is :cawdy
}

test "the handbook is right about sheds" {
  expect says("Sheds", [
    "A bag that's left behind or unloaded early reaches the shed as that plane leaves,",
    "unless it was there already: then its wait goes on.",
    "A wait of exactly two hours is long enough.",
  ])

  landed = flown([stray(20)], Leg { ..middle_leg, last_stop: :cawdy })[0]
  expect landed.spot is :shed and landed.since == middle_leg.lands

  left = flown([passing_through(60, :dunna), stray(60)], middle_leg)
  expect left == [Bag { ..stray(60), since: middle_leg.departs }, stray(60)]

  waiting = [120, 119].map(minutes => Bag { ..stray(20), since: middle_leg.departs - minutes })
  sent = flown(waiting, middle_leg, Crew { habit: :rested, is_hasty: false })
  expect sent[0].island is :cawdy and sent[1].island is :brill
}

test "the handbook is right about sheets" {
  expect says("Sheets", [
    "They never lie.",
    "A difference is the strays aboard, less the booked bags that aren't.",
    "So +2 +37 is two strays of 37 kg in all, unless the flight is in the case file.",
    "There a missing 20 kg bag shows as -1 -20,",
    "or as 0 +3 with a 23 kg stray in its place,",
    "or not at all with a stray of its own weight.",
  ])

  known = small_airline_at(8).records
  expect known.sheets[1].minus(known.legs[1].booked) == Load { pieces: -1, kg: -20 }

  var strays = [stray(20), stray(17)]
  (sheet, _) = handling.fly(edit strays, middle_leg, hasty, [])
  expect sheet.minus(middle_leg.booked) == Load { pieces: 2, kg: 37 }

  for (kg, difference) in [(23, 3), (20, 0)] {
    var in_its_place = [stray(kg)]
    (aboard, _) = handling.fly(edit in_its_place, middle_leg, hasty, [])
    expect aboard.minus(Load { pieces: 1, kg: 20 }) == Load { pieces: 0, kg: difference }
  }
}

test "the handbook is right about searches" {
  expect says("Searches", [
    "Reading is free.",
    "A search takes an hour, and finds what's in the shed as that hour ends,",
    "so look ahead at the flights that are due.",
    "No case needs a guess, but you may have to wait for a sheet.",
  ])

  // At eleven the suitcase is still at Brill, and due out to Eskay.
  island = each(Island.brill, :eskay)
  var game = Game.new(small_airline_at(11), 3)
  game.spend_hour(:search(island))
  expect game.now() == clock.today.at(12) and game.is_found == (island is :eskay)
  expect detective.play(Game.new(small_airline_at(7), 3)).reports[0].order is :wait
}

test "the handbook is right about the notebook" {
  expect says("Notebook", [
    "Unexplained is what was aboard, less the booked bags that aren't in the case file,",
    "less the bags that you marked.",
    "The notebook queries a leg that doesn't fit the one above it,",
    "the crew's habit or a sheet that you've opened.",
    "Skipping a plane that would have taken the bag isn't queried.",
    "From the trail's end, f passes over each departure whose sheet you've opened,",
    "if no pieces or kg are unexplained. It stops at any other, even if it's closed or due.",
  ])

  // The suitcase is marked out of Avoa on 306, though 300 took it from there hours before.
  known = small_airline_at(13).records
  var place = Desk.new(clock.today)
  place.go_to_leg(known, 7)
  place.toggle_mark(known)
  expect notebook.entries(place, known)[0].query is none

  // Only the 15 kg bag was aboard.
  place.open_sheet(known)
  expect notebook.entries(place, known)[0].query == :sheet(Load { pieces: 0, kg: -5 })

  // From Brill, 300 left the suitcase behind, 302 flew empty, and 303 is due at 10:01.
  morning = small_airline_at(10).records
  place = Desk.new(clock.today)
  place.toggle_mark(morning)
  for at in [1, 3, 4] {
    expect notebook.next_lead(place, morning) == :leg(at)
    place.go_to_leg(morning, at)
    place.open_sheet(morning)
  }

  expect notebook.next_lead(place, morning) == :leg(4)
}

// The rest takes a sentence at its word, and tries it on every kind of bag that a plane can meet.

fn has_words(words: Str) -> Bool { handbook_entries.any(entry => entry.1.contains(words)) }

// A bag that's due on the middle leg, from the shed, the counter or the hold.
fn each_due_bag() -> Bag {
  tag = Tag { flight: 101, to: each(:cawdy, :dunna) }
  each(
    stray(20),
    Bag { ..stray(20), spot: :hold(tag) },
    Bag { ..stray(20), spot: :hold(tag), is_stray: false },
    Bag { ..stray(20), spot: :counter(tag), is_stray: false },
  )
}

// Returns each time that the handbook gives for the start of this bag's wait in a shed.
fn promised_starts(bag: Bag, leg: Leg, fate: Fate) -> List<Int> {
  is_left = fate is :left_behind | :unloaded_early
  was_in_shed = bag.spot is :shed
  readings = [
    ("last stop, and reaches the shed there as it lands", fate is :carried, leg.lands),
    (
      "left behind or unloaded early reaches the shed as that plane leaves",
      is_left and not was_in_shed,
      leg.departs,
    ),
    ("unless it was there already: then its wait goes on", is_left and was_in_shed, bag.since),
  ]

  readings.filter(((words, applies, _)) => applies and has_words(words)).map(reading => reading.2)
}

test "however a bag ends up in a shed, the handbook gives the true start of its wait" {
  bag = each_due_bag()
  leg = Leg { ..middle_leg, last_stop: each(:cawdy, :dunna), limit_kg: each(19, 20) }
  var bags = [bag]
  (_, fates) = handling.fly(edit bags, leg, each(helpers.easygoing, hasty), [0])
  if bags[0].spot is :shed {
    expect promised_starts(bag, leg, fates[0]) == [bags[0].since]
  }
}

test "a hasty crew can unload just the bags that the handbook warns of" {
  bag = each_due_bag()
  leg = Leg { ..middle_leg, last_stop: each(:cawdy, :dunna) }
  expect has_words("from the plane that brought it in, if it's tagged to the very next stop")
  is_warned_of = bag.spot is :hold(tag) and tag.to == leg.to
  expect (flown([bag], leg, hasty, [0])[0].island == leg.from) == is_warned_of
}

// Of two bags, the handbook says to leave the one that ranks higher. The suitcase is at 0.
fn promised_rank(bags: [Bag], at: Size) -> (Bool, Int, Bool) {
  (
    has_words("strays before booked bags") and bags[at].is_stray,
    if has_words("and the heaviest first") { bags[at].kg } else { 0 },
    has_words("If that's a tie") and has_words("it leaves the suitcase first") and at == 0,
  )
}

// Returns whether the suitcase flies, for each way of leaving bags that the handbook allows.
fn promised_flights(bags: [Bag], aboard: [Size], limit_kg: Int) -> List<Bool> {
  if aboard.sum(at => bags[at].kg) <= limit_kg { return [aboard.has(0)] }
  aboard
    .filter(at => aboard.all(other => promised_rank(bags, other) <= promised_rank(bags, at)))
    .flat_map(left => promised_flights(bags, aboard.filter(at => at != left), limit_kg))
}

fn each_offered_bag() -> Bag {
  kg: handling.Kg = each(3, 4)
  each(stray(kg), passing_through(kg, :dunna))
}

test "whatever is offered with it, the handbook settles whether the suitcase is left" {
  bags = [each_offered_bag(), each_offered_bag(), each_offered_bag()]
  for limit_kg in 0..=12 {
    flies = flown(bags, Leg { ..middle_leg, limit_kg })[0].island == middle_leg.to
    expect Set.of(promised_flights(bags, [0, 1, 2], limit_kg)) == Set.of([flies])
  }
}

test "every sheet's difference means what the handbook says" (seed: Int, level: Level) {
  expect has_words("the strays aboard, less the booked bags that aren't")
  expect has_words("two strays of 37 kg in all, unless the flight is in the case file")
  week = helpers.whole_week(seed, level)
  known = week.records
  in_case_file = known.missing().map(booking => booking.flight)
  for at, leg in known.legs {
    difference = known.sheets[at].minus(leg.booked)
    strays = load_of(week.hold(at).filter(bag => bag.is_stray))
    not_aboard = leg.booked.minus(load_of(week.hold(at).filter(bag => not bag.is_stray)))
    expect difference == strays.minus(not_aboard)
    if not in_case_file.has(leg.flight) { expect difference == strays }
  }
}

fn load_of(bags: [Bag]) -> Load { Load { pieces: bags.size, kg: bags.sum(bag => bag.kg) } }

test "what the case file says became of the suitcase is true all day" (seed: Int, level: Level) {
  var rng = random.new(seed), session = ui.Session.new((200, 24))
  week = draft.airline(edit rng, level).later(clock.today.at(0))
  case = Case { ..helpers.small_case(), game: Game.new(week, 24) }
  screen = session.render((edit provider) => with ui.View = edit provider { _ = case_file(case) })
  shown = screen.text()
  story = shown.cut_text("{trip_text(week.records.suitcase)}. ").1 else panic("it gives the trip")
  expect story.cut_text(" Open that flight's sheets").0 == "It went astray."
  expect week.suitcase().is_stray and week.later(24 * 60).suitcase().is_stray
}

test "the handbook warns of a stray that looks as if it's been put right" (
  seed: Int,
  level: Level,
) {
  week = helpers.whole_week(seed, level)
  missing = week.records.missing()
  for at, leg in week.records.legs {
    for move in week.moves[at].filter(move => move.before.is_stray) {
      expect move.after.is_stray and move.after.spot is not :collected
      booking = missing[move.bag]
      if leg.flight == booking.flight or leg.to == booking.to {
        expect has_words(
          "stays a stray, even on its own flight or at the island that it was booked to"
        )
      }
    }
  }
}
