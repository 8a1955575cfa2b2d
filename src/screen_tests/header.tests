// The top line, and its count of held flights.
import ./desk { Desk, escape }
import ./reading { preview_text }

test "the header has room for the largest exercise number" {
  var desk = Desk(4_294_967_295)
  expect desk.screen().contains("#4294967295  ") and desk.screen().contains("Handover 10 min")
}

test "every page counts the holds that are set, until their flights leave the Departures page" {
  var desk = Desk()
  expect not desk.hold("KES6377").lines()[0].contains("held")
  expect desk.press("\r").lines()[0].ends_with("1 flight held for 5 min  1 of 4 staff in use")
  for key in ["f", "d", "?", "?", "a", escape] {
    expect desk.press(key).contains("1 flight held for 5 min")
  }

  expect desk.press("n".repeat(21)).contains("1 flight held for 5 min")
  expect desk.press("n").lines()[0].ends_with("   1 of 4 staff in use  Handover 10 min")
}

test "the count of holds follows the updates" {
  var desk = Desk()
  desk.hold_flights_with_updates()
  expect desk.screen().contains("3 flights held for 23 min")
  expect desk.press("nnn").contains("2 flights held for 18 min")
  expect desk.press("n").contains("1 flight held for 15 min")
  expect desk.press("nnnnnnnn").contains("1 flight held for 5 min")
}

test "the header has room for every departure's longest hold, and keeps what else fits" {
  var desk = Desk(4_294_967_295)
  for flight in copy desk.app.watch.traffic.flights {
    if not flight.can_be_held(360) { continue }
    _ = desk.hold(flight.callsign)
    _ = desk.press("]".repeat(15) + "\r")
  }

  count = desk.app.watch.traffic.flights.count(flight => flight.hold == 20)
  held = "{count} flights held for {count * 20} min"
  header = desk.screen().lines()[0]
  expect count >= 10
    and header.contains("#4294967295  ")
    and header.ends_with("{held}  1 of 4 staff")

  desk.session.resize((120, 24))
  expect desk.screen().contains("{held}  1 of 4 staff in use  Handover 10 min")

  // So has the preview of releasing them.
  desk.session.resize((80, 24))
  expect preview_text(desk.press("u"))
    == ["Release {count} flights, which saves {count * 20} min of hold. d marks each."]
}
