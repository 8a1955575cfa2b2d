// The Departures page.
import ./desk { Desk, escape }
import ./reading { departure_rows }

test "d lists the departures by take-off time, and stops the clock" {
  var desk = Desk()
  screen = desk.press("d")
  expect screen.contains("25 departures") and screen.contains("Unavoidable 6 min")
  expect departure_rows(screen)[..3] == [
    "KES6377 Westport 06:16:33 none",
    "ALB1801 Westport 06:17:13 none",
    "PFN3636 Norham 06:17:27 none",
  ]
  expect desk.wait_a_minute().contains("06:00 WAITING")

  desk.session.resize((80, 50))
  rows = departure_rows(desk.screen())
  expect rows.size == 25 and rows.map(row => "{row.words().list()[2]}").is_sorted()
  expect desk.press(each("d", escape)).contains("▶ALL")
}

test "a departure is marked once it's too late to change, and listed through its take-off minute" {
  var desk = Desk()
  expect departure_rows(desk.press("nnnnnnd")).has("KES6377 Westport 06:16:33 none")

  too_late = "KES6377 Westport 06:16:33 none too late to change"
  expect departure_rows(desk.press("dnd")).has(too_late)
  expect departure_rows(desk.press("dnnnnnnnnnd")).has(too_late)
  expect not departure_rows(desk.press("dnd")).any(row => row.starts_with("KES6377"))
}
