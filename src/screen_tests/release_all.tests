// Releasing all the holds with u.
import ../airways { Exercise }
import ../exercise_time { second_text }
import ../schedule { Schedule }
import ../watch { Watch }
import ./desk { Desk, escape }
import ./reading { departure_rows, figures, overload_lines, preview_text }

fn Desk.take_off(self, callsign: Str) -> Text {
  second_text(@app.watch.traffic.find(callsign)?.take_off() else panic("the flight is known"))
}

test "u says when there's nothing to release, and leaves the open preview" {
  nothing = "There's nothing to release: no departure is held."
  var desk = Desk()
  expect desk.press(each("u", "du")).contains(nothing) and desk.app.preview is none

  desk = Desk()
  screen = desk.press("ru")
  expect screen.contains(nothing) and screen.contains("06:00 WAITING")
  expect desk.press("\r").contains("3 flights held for 15 min")
  expect desk.press("d").contains("06:00 WAITING")
  expect desk.press("d ").contains("06:00 PAUSED")
}

test "u previews releasing every hold, which d marks, and Esc changes nothing" {
  var desk = Desk()
  _ = desk.press("r\r")
  watch = copy desk.app.watch
  screen = desk.press(each("u", "du", "au", "dh]]u", "uu"))
  expect preview_text(screen) == ["Release 3 flights, which saves 15 min of hold. d marks each."]
  expect figures(screen) == ["0 to 8, WORSE", "0 to 0"] and screen.contains("▶ALL")
  for key in ["]", "[", "0"] { expect desk.press(key) == screen }
  expect desk.wait_a_minute() == screen

  expect desk.press("d").contains("h hold  u release all")
  expect desk.all_departure_rows().filter(row => row.ends_with("PREVIEW")) == [
    "KES2607 Norham 06:35:05 none PREVIEW",
    "KES4292 Westport 06:41:26 none PREVIEW",
    "SKU7762 Westport 06:48:26 none PREVIEW",
  ]

  _ = desk.press(escape)
  expect desk.press(escape).contains("3 flights held for 15 min")
  expect desk.app.preview is none and desk.app.watch == watch
}

test "u does nothing in the list behind a peak, or in the help" {
  var desk = Desk()
  screen = desk.press("r\r" + each("f", "?"))
  expect desk.press("u") == screen and desk.app.preview is none
}

test "Enter releases the holds even if that's worse, and leaves the schedule alone" {
  var desk = Desk()
  screen = desk.press("a\rr\rdu\r")
  expect screen.contains("Released.") and not screen.lines()[0].contains("held")
  expect screen.contains("Unavoidable 6 min. Worst WL +2 at 06:48: no grouping clears it")
  expect screen.contains("Scheduled   06:23 WEST/NORTH/SOUTH, 06:36 WH/WL/NORTH/SOUTH\n")
  expect desk.app.watch.traffic == Watch.new(1, 4).traffic
}

test "when more staff arrive, u clears the way for a fresh suggestion" {
  var desk = Desk(staff: 1)
  expect desk.press("r\r").contains("17 flights held for 300 min")

  screen = desk.press("+++u")
  expect preview_text(screen) == ["Release 17 flights, which saves 300 min of hold. d marks each."]
  expect figures(screen) == ["17 to 8", "0 to 0"]
  expect preview_text(desk.press("\rr")) == ["Hold KES2607 3 min, KES4292 9 min, SKU7762 3 min."]
}

test "u takes the place of a grouping's preview, which isn't scheduled" {
  var desk = Desk(18)
  _ = desk.hold("WRN7460")
  screen = desk.press("\rgu")
  expect preview_text(screen) == ["Release 1 flight, which saves 5 min of hold. d marks each."]
  expect figures(screen) == ["23 to 26, WORSE", "13 to 8"]

  _ = desk.press("\r")
  expect desk.take_off("WRN7460") == "06:43:51" and desk.app.watch.schedule == Schedule.new(360, 4)
}

test "u releases what the updates have left of the holds, and no announced delay" {
  var desk = Desk()
  desk.hold_flights_with_updates()
  screen = desk.press("n".repeat(12) + "u")
  expect preview_text(screen) == ["Release 1 flight, which saves 5 min of hold. d marks each."]

  _ = desk.press("\r")
  expect desk.take_off("KES3084") == "06:30:05" and desk.take_off("KES2607") == "06:47:05"
}

test "u keeps a hold that's too late to release, and says so" {
  var desk = Desk()
  _ = desk.hold("KES6377")
  _ = desk.hold("KES4292", "\rd")
  expect preview_text(desk.press("\rnnnnnnu"))
    == ["Release 2 flights, which saves 10 min of hold. d marks each."]

  _ = desk.press(escape)
  expect preview_text(desk.press("nu")) == [
    "Release 1 flight, which saves 5 min of hold. d marks each.",
    "1 flight stays held: a take-off needs 10 min notice.",
  ]
  expect departure_rows(desk.press("d")).has("KES6377 Westport 06:21:33 5 min")
  expect desk.press("d\r").contains("1 flight held for 5 min")
  expect desk.take_off("KES6377") == "06:21:33" and desk.take_off("KES4292") == "06:41:26"

  expect desk.press("gu").contains("nothing to release in time: a take-off needs 10 min notice.")
  expect desk.app.preview is some(:schedule(_))

  // Once it has taken off, it's no longer a held departure.
  _ = desk.press(escape)
  expect desk.press("n".repeat(15) + "u").contains("nothing to release: no departure is held.")
}

test "u counts the flights that it releases, and those that stay held" {
  var desk = Desk(staff: 1)
  expect preview_text(desk.press("r\r" + "n".repeat(20) + "u")) == [
    "Release 10 flights, which saves 156 min of hold. d marks each.",
    "6 flights stay held: a take-off needs 10 min notice.",
  ]
}

// Each round holds more flights, lets the updates come for a while, and then releases what it can.
test "u releases just the holds that have the notice, and its counts are true, through a rush" {
  set_time_limit(120s)
  exercise: Exercise = each(1, 2, 18)
  var desk = Desk(exercise, 1), mixed_rounds = 0
  for minutes in [0, 3, 9, 14, 22, 35] {
    _ = desk.press("r\r")
    for _ in 0..minutes { desk.app.advance() }
    before = copy desk.app.watch
    screen = desk.press("u")
    shown = copy desk.app.shown()
    expect desk.app.watch == before and overload_lines(screen) == desk.expected()
    _ = desk.press("\r")
    expect desk.app.watch == shown and shown.schedule == before.schedule

    var flights = 0, saved = 0, kept = 0
    for i, was in before.traffic.flights {
      (flight, own_time) = (shown.traffic.flights[i], was.filed.fixes[0].time)
      if was.hold > 0 and own_time >= before.now() * 60 + 600 {
        expect flight.hold == 0 and flight.route == was.filed
        flights += 1
        saved += (was.take_off() - own_time) / 60
      } else {
        expect flight == was
        if was.hold > 0 and was.take_off() >= before.now() * 60 { kept += 1 }
      }
    }

    if flights == 0 {
      expect screen.contains("nothing to release")
      continue
    }

    expect screen.contains("Release {flights} flight") and screen.contains("saves {saved} min")
    expect screen.contains(" held: ") == (kept > 0) and not screen.contains("…")
    if kept > 0 {
      expect preview_text(screen)[1].starts_with("{kept} flight")
      mixed_rounds += 1
    }
  }

  expect mixed_rounds > 0
}
