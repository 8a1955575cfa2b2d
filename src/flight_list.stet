// Lists the flights behind the selected count, and follows one of them through the sectors.
import extra/term_ui as ui
import ./app { App }
import ./exercise_time { Minute, Span, minute_text, second_text }
import ./route { Passage, Route }
import ./styles
import ./traffic { Flight }

const columns = [
  ui.TableColumn { title: "Flight", width: :fixed(7) },
  ui.TableColumn { title: "Level", width: :fixed(5) },
  ui.TableColumn { title: "Sector" },
  ui.TableColumn { title: "Hold", width: :fixed(10) },
]

pub fn show(edit app: App) {
  (block, minute) = (app.block(), app.cursor)
  flights = app.listed_flights()
  title = "{flights.size.with_noun("flight", "flights")} in {block.title} at {minute_text(minute)}"
  ui.row(height: :fill, () => {
    ui.panel(title, width: :fixed(36), () => {
      app.flight_row = ui.table_list(
        "flights",
        columns,
        flights.size,
        app.flight_row,
        (row, column) => {
          ui.label(cell_text(flights[row], app.watch.now(), minute, column))
        },
      )
    })

    if flights.get(app.flight_row) is some(flight) { route_panel(flight, minute) }
  })
}

fn cell_text(flight: Flight, now: Minute, minute: Minute, column: Size) -> Text {
  during = Span.of_minute(minute).shared_with(flight.route.span())
  match column {
    0 => flight.callsign
    1 => level_text(flight.route.point_at(during.start).level)
    2 => sectors_text(flight.route, during)
    else => hold_text(flight, now)
  }
}

fn hold_text(flight: Flight, now: Minute) -> Text {
  match (flight.hold, flight.can_be_held(now)) {
    (0, true) => "can hold"
    (0, false) => "-"
    (minutes, true) => "{minutes} min"
    (minutes, false) => "{minutes} (fixed)"
  }
}

fn level_text(level: Int) -> Text { "FL{level.zero_pad(3)}" }

fn sectors_text(route: Route, during: Span) -> Text {
  route.visits()
    .filter(visit => during.overlaps(Span { start: visit.entry.time, end: visit.exit.time }))
    .map(visit => visit.sector.code)
    .join("→")
}

// Leaving one sector for the next is one line.
fn route_panel(flight: Flight, minute: Minute) {
  visits = flight.route.visits()
  ui.panel("{flight.callsign} through the sectors", width: :fill, () => {
    for i, visit in visits {
      from: Str = if visits.get(i - 1) is some(last) and last.exit.time == visit.entry.time {
        last.sector.code
      } else {
        "  "
      }

      passage_line("{from}→{visit.sector.code}", visit.entry, minute)
      if visits.get(i + 1) is some(next) and next.entry.time == visit.exit.time { continue }
      passage_line("{visit.sector.code}→  ", visit.exit, minute)
    }
  })
}

fn passage_line(sectors: Str, passage: Passage, minute: Minute) {
  point = passage.point
  place = "{level_text(point.level)} {"{point.east}E".pad_start(4)} {"{point.north}N".pad_start(4)}"
  is_past = passage.time < Span.of_minute(minute).start
  ui.label(
    "{second_text(passage.time)} {sectors} {passage.manner.title.pad_end(10)} {place}",
    style: if is_past { styles.muted } else { styles.plain },
  )
}
