// The line that has the latest updates, or what the last key did.
import ./desk { Desk }

fn status_of(screen: Str) -> Text { screen.lines()[22] }

test "the latest flight update is shown" {
  var desk = Desk()
  screen = desk.press("nnnnn")
  expect desk.app.watch.updates.last() is some(update)
    and update.minute > 360
    and screen.contains("{update.callsign} {update.news}")
}

test "the newest update comes first, and a notice covers the updates for a few seconds" {
  updates = " 06:00 KES1124 delayed 4 min  ·  05:59 SKU6202 delayed 7 min"
  notice = " No change is scheduled."
  var desk = Desk(18)
  expect status_of(desk.screen()) == updates
  expect status_of(desk.press(" x")) == notice
  expect status_of(desk.wait(3s)) == notice
  expect status_of(desk.wait(2s)) == updates
}
