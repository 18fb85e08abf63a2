// The desk: the filters, and below them the flights, beside the selected leg's sheet and chart.
import extra/term_ui as ui
import /src/desk { Desk }
import /src/records { Records }
import ./chart
import ./flights
import ./sheet

pub fn show(place: Desk, known: Records) {
  flights.filters(place, known)
  ui.row(height: :fill, () => {
    flights.list(place, known)
    ui.column(width: :fill, () => {
      sheet.panel(place, known)
      chart.of_leg(place.selected_leg(known).map(at => known.legs[at]), place.island)
    })
  })
}
