// The chart of the islands, which stretches to the room that it's given.
import extra/term_ui as ui
import extra/tui { Frame, Style }
import /src/clock { Minute }
import /src/islands { Island }
import /src/timetable { Leg }
import ./ink

const sea = Style { color: :blue, dim: true }
const land = Style { color: :green }
const label_width = 7

// How far down the chart each island is, in quarters.
table southing(island: Island) -> Int {
  :brill or :eskay => 0
  :gullo           => 1
  :dunna           => 2
  :avoa or :hask   => 3
  :cawdy or :fenn  => 4
}

// Shows the course of one leg.
pub fn of_leg(leg: Leg?, chosen: Island?) {
  ui.panel("Chart", height: :fill, () => ui.canvas((edit frame) => {
    draw_sea(edit frame)
    if leg is some(shown) { draw_course(edit frame, shown, shown.lands) }
    for island in Island.all {
      style = if island == leg?.to {
        ink.key
      } else if island == leg?.from {
        ink.strong
      } else {
        land
      }

      draw_island(edit frame, island, Style { ..style, reverse: island == chosen })
    }
  }))
}

// Shows every plane that's in the air at this time.
pub fn of_traffic(title: Str, legs: [Leg], time: Minute, searched: Island?) {
  flying = legs.filter(leg => leg.departs <= time < leg.lands)
  ui.panel(title, height: :fill, padding: (4, 1), () => ui.canvas((edit frame) => {
    draw_sea(edit frame)
    for leg in flying { draw_course(edit frame, leg, time) }
    for leg in flying {
      (column, row) = position(frame, leg, time)
      plane = if leg.heads_east() { "{leg.flight}►" } else { "◄{leg.flight}" }
      frame.put(column - 2, row, plane, ink.key)
    }

    // These come last, so that a plane slips behind an island as it lands.
    for island in Island.all {
      draw_island(
        edit frame,
        island,
        if island == searched { Style { ..ink.suitcase, reverse: true } } else { land },
      )
    }
  }))
}

// A tall chart has room to draw a hill above each name.
fn hill_rows(frame: Frame) -> Int {
  if frame.rows >= 10 { 1 } else { 0 }
}

// Returns the cell in the middle of an island's name.
fn center(frame: Frame, island: Island) -> (Int, Int) {
  column = label_width / 2 + (frame.columns - label_width) * Int(island) / (Island.all.size - 1)
  (column, hill_rows(frame) + (frame.rows - 1 - hill_rows(frame)) * southing(island) / 4)
}

fn position(frame: Frame, leg: Leg, time: Minute) -> (Int, Int) {
  (from, to) = (center(frame, leg.from), center(frame, leg.to))
  (flown, whole) = (time - leg.departs, leg.lands - leg.departs)
  (part_way(from.0, to.0, flown, whole), part_way(from.1, to.1, flown, whole))
}

// Rounds to the nearest cell.
fn part_way(from: Int, to: Int, part: Int, whole: Int) -> Int {
  from + (2 * (to - from) * part + whole).floor_div(2 * whole)
}

expect [part_way(2, 9, 0, 4), part_way(2, 9, 1, 4), part_way(9, 2, 4, 4)] == [2, 4, 2]

fn draw_sea(edit frame: Frame) {
  for row in 0..frame.rows {
    for column in 0..frame.columns {
      // This scatters the waves, and leaves them in the same cells from frame to frame.
      if (7 * column + 13 * row + 3 * row * row) % 23 == 0 { frame.put(column, row, "~", sea) }
    }
  }
}

fn draw_course(edit frame: Frame, leg: Leg, until: Minute) {
  for time in leg.departs..=until {
    (column, row) = position(frame, leg, time)
    frame.put(column, row, "·", ink.key)
  }
}

fn draw_island(edit frame: Frame, island: Island, style: Style) {
  (column, row) = center(frame, island)
  left = column - label_width / 2
  if hill_rows(frame) > 0 {
    frame.put(left, row - 1, if Int(island) % 2 == 0 { "▁▃▆▄▂▁" } else { "▁▂▃▅▇▃" }, land)
  }

  frame.put(left, row, "{island.number()} {island.title}", style)
}
