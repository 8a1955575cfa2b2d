// Drives the display with no terminal, for the tests of what it shows.
import extra/term_ui as ui
import ../airways { Exercise }
import ../app { App }
import ../overload_model { OverloadLines, expected_lines }
import ../running_clock { RunningClock }
import ../schedule { Staff }
import ../view { show }
import ../watch { Watch }
import ./reading { departure_rows }

pub const test_pace = 5s
pub const left = "\x1b[D"
pub const right = "\x1b[C"
pub const up = "\x1b[A"
pub const down = "\x1b[B"
pub const escape = "\x1b"

pub data Desk { app: App, clock: RunningClock, session: ui.Session }

pub fn Desk.new(exercise: Exercise = 1, staff: Staff = 4, size: (Int, Int) = (80, 24)) -> Desk {
  var desk = Desk {
    app: App.new(Watch.new(exercise, staff)),
    clock: RunningClock.new(test_pace),
    session: ui.Session.new(size),
  }

  _ = desk.screen()
  desk
}

pub fn Desk.screen(edit self) -> Text {
  @session
    .render((edit provider) => with ui.View = edit provider { show(edit @app, edit @clock) })
    .text()
}

pub fn Desk.press(edit self, keys: Str) -> Text {
  @session.send_keys(keys)
  @screen()
}

pub fn Desk.wait(edit self, time: Duration) -> Text {
  @session.advance(time)
  @screen()
}

pub fn Desk.wait_a_minute(edit self) -> Text { @wait(test_pace) }

// Opens a list with `keys`, moves down to the flight and presses h.
pub fn Desk.hold(edit self, callsign: Str, keys: Str = "d") -> Text {
  _ = @press(keys)
  row = @app.listed_flights().find_where(flight => flight.callsign == callsign)
    else panic("{callsign} isn't listed")
  @press(down.repeat(row) + "h")
}

// Holds three of exercise 1's flights, for 5, 3 and 15 minutes. By 06:12 the feed has canceled the
// first, and delayed the others.
pub fn Desk.hold_flights_with_updates(edit self) {
  for (callsign, keys) in [("HRN4342", ""), ("KES2607", "[["), ("KES3084", "]]]]]]]]]]")] {
    _ = @hold(callsign)
    _ = @press("{keys}\r")
  }
}

// Every row of the Departures page, which has to be open.
pub fn Desk.all_departure_rows(edit self) -> List<Text> {
  var rows = Set.of(departure_rows(@screen()))
  for _ in @app.listed_flights() { rows.extend(departure_rows(@press(down))) }
  rows.keys()
}

pub fn Desk.expected(self) -> OverloadLines { expected_lines(@app.shown(), @app.plan()) }
