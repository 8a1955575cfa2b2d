// These tests drive the display with no terminal.
import ./airways { Exercise }
import ./schedule { Staff }

const test_pace = 5s

type Desk { app: App, session: ui.Session }

fn Desk.new(exercise: Exercise = 1, staff: Staff = 4, size: (Int, Int) = (80, 24)) -> Desk {
  var desk = Desk { app: App.new(Watch.new(exercise, staff)), session: ui.Session.new(size) }
  _ = desk.screen()
  desk
}

fn Desk.screen(edit self) -> Text {
  @session
    .render((edit provider) => with ui.View = edit provider { show(edit @app, test_pace) })
    .text()
}

fn Desk.press(edit self, keys: Str) -> Text {
  @session.send_keys(keys)
  @screen()
}

fn Desk.wait_a_minute(edit self) -> Text {
  @session.advance(test_pace)
  @screen()
}

test "the clock runs until it's paused, and n steps it" {
  var desk = Desk()
  expect desk.screen().contains("06:00 running")
  expect desk.wait_a_minute().contains("06:01 running")
  _ = desk.press(" ")
  expect desk.wait_a_minute().contains("06:01 PAUSED")
  expect desk.press("nn").contains("06:03 PAUSED")
}

test "the latest flight update is shown" {
  var desk = Desk()
  screen = desk.press("nnnnn")
  expect desk.app.watch.updates.last() is some(update)
    and update.minute > 360
    and screen.contains("{update.callsign} {update.news}")
}
