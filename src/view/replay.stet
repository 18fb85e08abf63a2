// The replay of the hour that was just spent.
import /src/clock { Minute }
import /src/game { Order }
import /src/records { Records }
import ./chart

pub fn page(known: Records, order: Order, time: Minute) {
  match order {
    :search(island) =>
      chart.of_traffic("{island.title} is searching its shed", known.legs, time, island)
    :wait => chart.of_traffic("Waiting", known.legs, time, none)
  }
}
