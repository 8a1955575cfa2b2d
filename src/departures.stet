// The page of the flights that have yet to take off.
import extra/term_ui as ui
import ./app { App }
import ./exercise_time { second_text }
import ./traffic { Flight }
import ./watch { Watch }

const columns = [
  ui.TableColumn { title: "Flight", width: :fixed(9) },
  ui.TableColumn { title: "Airport", width: :fixed(10) },
  ui.TableColumn { title: "Take-off", width: :fixed(10) },
  ui.TableColumn { title: "Hold", width: :fixed(8) },
  ui.TableColumn { title: "" },
]

pub fn show(edit app: App) {
  flights = app.listed_flights()
  count = flights.size.with_noun("departure", "departures")
  ui.panel("{count} (h holds one, and r on the chart suggests holds)", height: :fill, () => {
    app.flight_row = ui.table_list(
      "departures",
      columns,
      flights.size,
      app.flight_row,
      (row, column) => { ui.label(cell_text(app, flights[row], column)) },
    )
  })
}

fn cell_text(app: App, flight: Flight, column: Size) -> Text {
  match column {
    0 => flight.callsign
    1 => flight.airport()?.title else panic("a departure has an airport")
    2 => second_text(flight.take_off())
    3 => if flight.hold == 0 { "none" } else { "{flight.hold} min" }
    else => remark(app, flight)
  }
}

fn remark(app: App, flight: Flight) -> Str {
  if app.preview is some(:holds(proposed)) and proposed.holds.has(flight.callsign) {
    return "PREVIEW"
  }

  if flight.can_be_held(app.watch.now()) { "" } else { "too late to change" }
}

// How many of the page's flights are held, and for how long in all. It's none if there aren't any.
pub fn held_text(watch: Watch) -> Text? {
  held = watch.held_departures()
  if held.is_empty() { return none }
  "{held.size.with_noun("flight", "flights")} held for {held.sum(flight => flight.hold)} min"
}
