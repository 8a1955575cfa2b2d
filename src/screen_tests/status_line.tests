// The line that has the latest updates, or what the last key did.
import ./desk { Desk }

test "the latest flight update is shown" {
  var desk = Desk()
  screen = desk.press("nnnnn")
  expect desk.app.watch.updates.last() is some(update)
    and update.minute > 360
    and screen.contains("{update.callsign} {update.news}")
}
