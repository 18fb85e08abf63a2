// The detective reads the records directly, so a case is only fair if the screen has them all.
import /src/cases
import /src/clock
import /src/islands { Island }
import /src/levels { Level }
import /test/keys { down, enter, left }
import ./player { Player, squeezed }

test "every fact that the detective uses is on an 80 by 24 screen" {
  level = each(Level.all)
  var player = Player.at_case_file(level, 5)
  known = cases.deal(level, 5).game.records()
  expect player.sees("The only other bags astray (no more will go astray today)")
  for booking in known.missing() {
    when = clock.day_and_time_text(booking.departs)
    expect player.reads("{booking.kg} kg, ")
    expect player.reads(
      "flight {booking.flight}, {when}, {booking.from.title} to {booking.to.title}"
    )
  }

  for island in Island.all {
    crew = known.crews.at(island)
    expect player.reads("{island.title} {crew.habit.wording}")
    expect player.reads("{island.title} {crew.habit.wording} hasty") == crew.is_hasty
  }

  player.press("{enter}{left}")  // This shows every date.
  for at, leg in known.legs {
    player.press(if at == 0 { enter } else { "{down}{enter}" })
    screen = squeezed(player.screen())
    route = [leg.first_stop.title] + known.legs_of(leg.flight).map(other => other.to.title)
    expect screen.contains("{clock.day_and_time_text(leg.departs)} {leg.flight} ")
    expect screen.contains("{leg.from.title} → {leg.to.title} {clock.time_text(leg.lands)}")
    hop = route.find(leg.to.title) else panic("a leg is on its flight's route")
    expect screen.contains("{leg.flight} {hop}/{route.size - 1} {leg.from.title} ")
    heading = if leg.from.title < leg.to.title { "east" } else { "west" }
    expect screen.contains("{leg.flight}, heading {heading}")
    expect screen.contains(route.join(" → ")) and screen.contains("Limit {leg.limit_kg} ")
    expect screen.contains("Booked {leg.booked.pieces} {leg.booked.kg} ")
    if known.sheets.get(at) is some(sheet) {
      expect screen.contains("Really aboard {sheet.pieces} {sheet.kg} ")
    } else {
      expect not screen.contains("Really aboard")
    }
  }
}

test "the desk and the order show each island's own crew" {
  var player = Player.at_desk(:agent, 5)
  crews = cases.deal(:agent, 5).game.records().crews.by_island
  for at, island in Island.all {
    player.press("{at + 1}")
    haste = if crews[at].is_hasty { " Its crew is hasty." } else { "" }
    expect player.row(4).trim() == "{island.title} sends strays {crews[at].habit.wording}.{haste}"
  }

  dialog = squeezed(player.after("s").screen())
  for at, island in Island.all {
    haste = if crews[at].is_hasty { ", hasty" } else { "" }
    expect dialog.contains("{at + 1} Search {island.title} {crews[at].habit.wording}{haste} │")
  }
}
