// Holding one flight with h, and changing or releasing that hold.
import ../schedule { Schedule }
import ../watch { Watch }
import ./desk { Desk, down, escape, right }
import ./reading { departure_rows, figures, preview_text }

// These go to WL at 06:41, with the advice previewed.
const to_west_low_peak = "a....{right}{down}"

test "h says why a flight can't be held, and opens no preview" {
  var desk = Desk()
  screen = desk.hold("TRN1299", "{to_west_low_peak}f")
  expect screen.contains("11 flights in WL at 06:41")
  expect screen.contains("TRN1299 can't be held: it comes from outside the airspace.")
  expect desk.app.preview == :schedule(:advice)

  desk = Desk()
  expect desk.hold("KES6554", "f").contains("KES6554 can't be held: it took off at 05:39:36.")
  expect desk.hold("KES6377", "fnnnnnnnd")
    .contains("KES6377 can't be held: take-off at 06:16:33 is under 10 min away.")
  expect desk.app.preview is none
}

test "h in an empty list says so, and leaves the list and the preview open" {
  var desk = Desk(18, 6)
  before = desk.press("G.{down}f")
  expect before.contains("0 flights in WL at 06:10")

  screen = desk.press("h")
  expect screen.contains("There's no flight to hold.")
  expect screen.contains("0 flights in WL at 06:10")
  expect preview_text(screen) == preview_text(before) and desk.app.preview is some(:schedule(_))
}

test "h previews five minutes on the chart, and Esc changes nothing" {
  var desk = Desk()
  (before, watch) = (desk.screen(), copy desk.app.watch)
  screen = desk.hold("KES4292")
  expect screen.contains("Hold KES4292 for 5 min, to take off at 06:46:26.")
  expect screen.contains("▶ALL") and figures(screen) == ["8 to 6", "0 to 0"]
  expect screen.contains("enter set  escape back  ? help  q quit")
  expect desk.wait_a_minute().contains("06:00 WAITING")
  expect desk.press(escape) == before and desk.app.watch == watch
}

test "Enter sets the previewed hold, which takes the flight out of the peak" {
  var desk = Desk()
  previewed = desk.hold("KES4292", "{to_west_low_peak}f").lines()[1..18].join("\n")
  expect desk.press("\r").lines()[1..18].join("\n") == previewed
  expect desk.screen().contains("Held.") and desk.app.watch.schedule == Schedule.new(360, 4)

  desk.session.resize((80, 40))
  screen = desk.press("af")
  expect screen.contains("10 flights in WL at 06:41") and not screen.contains("KES4292")
}

test "a hold that's worse says so, and Enter still sets it" {
  var desk = Desk()
  expect figures(desk.hold("HRN4342")) == ["8 to 13, WORSE", "0 to 0"]
  expect desk.press("\r").contains("13 advised.")
}

test "a peak that's pushed off the chart shows in the later figure" {
  var desk = Desk(18)
  expect figures(desk.hold("WRN7460")) == ["26 to 23", "8 to 13, WORSE"]
}

test "a hold can be changed only as far as ten minutes' notice and twenty in all allow" {
  var desk = Desk()
  expect desk.hold("KES6377", "nnnnnnd").contains("Hold KES6377 for 5 min")

  desk = Desk()
  _ = desk.hold("KES6377")
  expect departure_rows(desk.press("]]]]]\rd")).has("KES6377 Westport 06:26:33 10 min")

  expect desk.hold("KES6377", "d{"n".repeat(12)}d").contains("Hold KES6377 for 10 min")
  expect desk.press("[".repeat(11)).contains("for 6 min, to take off at 06:22:33.")
  expect desk.press("0").contains("too late to release it") and desk.screen().contains("for 6 min")
  expect desk.press("]".repeat(16)).contains("for 20 min, to take off at 06:36:33.")

  _ = desk.press(escape)
  _ = desk.hold("KES6377", "nnnnd")
  expect desk.press("[").contains("for 10 min") and desk.press("]").contains("for 11 min")

  _ = desk.press(escape)
  expect desk.hold("KES6377", "nd")
    .contains("KES6377's hold can't be changed: take-off at 06:26:33 is under 10 min away.")
}

test "a hold of 0 releases the flight, once Enter is pressed" {
  var desk = Desk()
  _ = desk.hold("KES4292")
  _ = desk.hold("KES4292", "\rd")
  expect desk.press("\r").contains("That changes nothing.")

  _ = desk.hold("KES4292")
  screen = desk.press(each("0", "[[[[[[["))
  expect screen.contains("No hold for KES4292, to take off at 06:41:26.")
  expect figures(screen) == ["6 to 8, WORSE", "0 to 0"] and desk.app.watch != Watch.new(1, 4)
  expect desk.press("\r").contains("Released.") and desk.app.watch == Watch.new(1, 4)
}

test "a new preview takes the place of the open one" {
  var desk = Desk()
  _ = desk.hold("KES4292", "gd")
  expect figures(desk.hold("HRN4342")) == ["8 to 13, WORSE", "0 to 0"]
  expect desk.hold("HRN4342", "]]d").contains("Hold HRN4342 for 5 min")

  _ = desk.press(each("a\r", "g\r"))
  expect desk.app.watch.traffic == Watch.new(1, 4).traffic
  expect not desk.app.watch.schedule.booked.is_empty()
}
