// These tests drive the display with no terminal.
import ./airspace { Grouping }
import ./airways { Exercise }
import ./clock { second_text }
import ./schedule { Staff }
import ./screen_tests/desk { Desk, down, escape, right }
import ./screen_tests/reading { departure_rows, figures, line_of, overload_lines, preview_text }

test "a screen of any size can be drawn" {
  var desk = Desk()
  for columns in [0, 1, 17, 76, 77, 80, 137, 400] {
    for rows in [0, 1, 10, 23, 24, 25, 120] {
      desk.session.resize((columns, rows))
      screen = desk.screen()
      if columns >= 80 and rows >= 24 {
        expect screen.contains("▶ALL") and screen.lines()[rows - 1].ends_with("? help  q quit")
      }

      if columns >= 17 and rows >= 1 { expect line_of(screen, "Unavoidable")[13] == '6' }
    }
  }
}

// This is enough presses for several handovers.
type KeyChoices = List<u8> where it.size <= 120

test "no keys hide an overload, or open a grouping without its staff or a whole handover" (
  exercise: Exercise,
  staff: Staff,
  choices: KeyChoices,
) {
  set_time_limit(120s)
  var desk = Desk(exercise, staff)

  // What the controllers have been told that they'll work, in each of the next ten minutes.
  var told = Map<Int, Grouping>()
  for choice in choices {
    events = desk.session.active_events().filter(event => event is not :key(:char('q'), _))
    desk.session.send_event(events[choice % events.size])
    expect overload_lines(desk.wait_a_minute()) == desk.expected()

    plan = desk.app.watch.schedule
    for minute in plan.now..plan.now + 10 {
      _ = told.get_or_insert(minute, plan.grouping_at(minute))
    }

    expect plan.open == told[plan.now] and plan.open.blocks.size <= plan.staff
  }
}

// These go to WL at 06:41, with the advice previewed.
const to_west_low_peak = "a....{right}{down}"

test "h says why a flight can't be held, and opens no preview" {
  var desk = Desk()
  screen = desk.hold("TRN1299", "{to_west_low_peak}f")
  expect screen.contains("11 flights in WL at 06:41")
  expect screen.contains("TRN1299 can't be held: it comes from outside the airspace.")
  expect desk.app.preview == :schedule(:advice)

  desk = Desk()
  expect desk.hold("KES6554", "f").contains("KES6554 can't be held: it took off at 05:39:36.")
  expect desk.hold("KES6377", "fnnnnnnnd")
    .contains("KES6377 can't be held: take-off at 06:16:33 is under 10 min away.")
  expect desk.app.preview is none
}

test "h previews five minutes on the chart, and Esc changes nothing" {
  var desk = Desk()
  (before, watch) = (desk.screen(), copy desk.app.watch)
  screen = desk.hold("KES4292")
  expect screen.contains("Hold KES4292 for 5 min, to take off at 06:46:26.")
  expect screen.contains("▶ALL") and figures(screen) == ["8 to 6", "0 to 0"]
  expect screen.contains("enter set  escape back  ? help  q quit")
  expect desk.wait_a_minute().contains("06:00 WAITING")
  expect desk.press(escape) == before and desk.app.watch == watch
}

test "Enter sets the previewed hold, which takes the flight out of the peak" {
  var desk = Desk()
  previewed = desk.hold("KES4292", "{to_west_low_peak}f").lines()[1..18].join("\n")
  expect desk.press("\r").lines()[1..18].join("\n") == previewed
  expect desk.screen().contains("Held.") and desk.app.watch.schedule == Schedule.new(360, 4)

  desk.session.resize((80, 40))
  screen = desk.press("af")
  expect screen.contains("10 flights in WL at 06:41") and not screen.contains("KES4292")
}

test "a hold that's worse says so, and Enter still sets it" {
  var desk = Desk()
  expect figures(desk.hold("HRN4342")) == ["8 to 13, WORSE", "0 to 0"]
  expect desk.press("\r").contains("13 advised.")
}

test "a peak that's pushed off the chart shows in the later figure" {
  var desk = Desk(18)
  expect figures(desk.hold("WRN7460")) == ["26 to 23", "8 to 13, WORSE"]
}

test "a hold can be changed only as far as ten minutes' notice and twenty in all allow" {
  var desk = Desk()
  expect desk.hold("KES6377", "nnnnnnd").contains("Hold KES6377 for 5 min")

  desk = Desk()
  _ = desk.hold("KES6377")
  expect departure_rows(desk.press("]]]]]\rd")).has("KES6377 Westport 06:26:33 10 min")

  expect desk.hold("KES6377", "d{"n".repeat(12)}d").contains("Hold KES6377 for 10 min")
  expect desk.press("[".repeat(11)).contains("for 6 min, to take off at 06:22:33.")
  expect desk.press("0").contains("too late to release it") and desk.screen().contains("for 6 min")
  expect desk.press("]".repeat(16)).contains("for 20 min, to take off at 06:36:33.")

  _ = desk.press(escape)
  _ = desk.hold("KES6377", "nnnnd")
  expect desk.press("[").contains("for 10 min") and desk.press("]").contains("for 11 min")

  _ = desk.press(escape)
  expect desk.hold("KES6377", "nd")
    .contains("KES6377's hold can't be changed: take-off at 06:26:33 is under 10 min away.")
}

test "a hold of 0 releases the flight, once Enter is pressed" {
  var desk = Desk()
  _ = desk.hold("KES4292")
  _ = desk.hold("KES4292", "\rd")
  expect desk.press("\r").contains("That changes nothing.")

  _ = desk.hold("KES4292")
  screen = desk.press(each("0", "[[[[[[["))
  expect screen.contains("No hold for KES4292, to take off at 06:41:26.")
  expect figures(screen) == ["6 to 8, WORSE", "0 to 0"] and desk.app.watch != Watch.new(1, 4)
  expect desk.press("\r").contains("Released.") and desk.app.watch == Watch.new(1, 4)
}

test "a new preview takes the place of the open one" {
  var desk = Desk()
  _ = desk.hold("KES4292", "gd")
  expect figures(desk.hold("HRN4342")) == ["8 to 13, WORSE", "0 to 0"]
  expect desk.hold("HRN4342", "]]d").contains("Hold HRN4342 for 5 min")

  _ = desk.press(each("a\r", "g\r"))
  expect desk.app.watch.traffic == Watch.new(1, 4).traffic
  expect not desk.app.watch.schedule.booked.is_empty()
}

test "r previews the suggested holds, and Enter sets them and schedules nothing" {
  var desk = Desk()
  var screen = desk.press(each("r", "gr", "dhr", "r[]]0"))
  expect preview_text(screen) == ["Hold KES2607 3 min, KES4292 9 min, SKU7762 3 min."]
  expect figures(screen) == ["8 to 0", "0 to 0"] and screen.contains("None this hour")
  expect desk.app.watch == Watch.new(1, 4)

  screen = desk.press("\r")
  expect screen.contains("3 flights held for 15 min") and screen.contains("None this hour")
  expect desk.app.watch.schedule == Schedule.new(360, 4)
  expect desk.press("r").contains("No holds to suggest") and desk.app.preview is none
}

const no_single_hold =
  "No single new or longer hold cuts the overload without adding to a later one."

test "r leaves the overload that holds would only push past the hour" {
  var desk = Desk(18)
  var screen = desk.press("r")
  expect screen.contains("Hold HRN6958 6 min, PFN5873 10 min, SKU6202 3 min.")
  expect figures(screen) == ["26 to 8", "8 to 8"]

  desk = Desk(4)
  screen = desk.press("r")
  expect screen.contains(no_single_hold)
  expect screen.contains("27 advised.") and desk.app.preview is none
}

fn Desk.hold_of(self, callsign: Str) -> Int {
  @app.watch.traffic.find(callsign)?.hold else panic("the flight is known")
}

test "r leaves out a hold that its other picks make needless" {
  var desk = Desk(28, 2)
  expect figures(desk.press("r")) == ["547 to 364", "8 to 0"]
  expect desk.press("\r").contains("13 flights held for 243 min") and desk.hold_of("HRN4767") == 0

  desk = Desk(34, 2)
  expect figures(desk.press("r")) == ["486 to 286", "6 to 0"]
  expect desk.press("\r").contains("22 flights held for 235 min")
  for callsign in ["ALB7183", "GUL2255", "GUL6554", "SKU7660"] {
    expect desk.hold_of(callsign) == 0
  }
}

test "r finds a new hold that helps only if the advice regroups" {
  set_time_limit(120s)
  var desk = Desk(30)
  expect preview_text(desk.press("r")) == ["Hold HRN8591 3 min, WRN5119 19 min."]

  screen = desk.press("\rr")
  expect screen.contains("Hold PFN7131 19 min.") and figures(screen) == ["3 to 2", "0 to 0"]
  expect desk.press("\rr").contains(no_single_hold) and desk.app.preview is none
}

test "r finds a longer hold that helps only if the advice regroups" {
  set_time_limit(120s)
  var desk = Desk(48, 2)
  expect figures(desk.press("r"))[0] == "42 to 1"
  expect desk.press("\r").contains("8 flights held for 65 min") and desk.hold_of("HRN3084") == 11

  screen = desk.press("r")
  expect screen.contains("Hold HRN3084 15 min.") and figures(screen) == ["1 to 0", "0 to 0"]
  expect desk.press("\rr").contains("No holds to suggest: the advice leaves no overload.")
}

test "every suggested hold can be read at 80 by 24, however many there are" {
  set_time_limit(120s)
  var longest = 0
  for (exercise, staff) in [(1, 1), (1, 2), (1, 3), (2, 1), (2, 2), (3, 2), (3, 3), (5, 2)] {
    var desk = Desk(u32(exercise), staff)
    screen = desk.press("r")
    some(:holds(proposed)) = copy desk.app.preview else continue
    expect not screen.contains("…")
    longest = max(longest, proposed.holds.size)

    var unnamed = 0
    _ = desk.press("d")
    rows = desk.all_departure_rows()
    for callsign, hold in proposed.holds {
      expect rows.any(row => row.starts_with(callsign) and row.ends_with(" {hold} min PREVIEW"))
      if not screen.contains("{callsign} {hold} min") { unnamed += 1 }
    }

    expect unnamed == 0 or screen.contains("and {unnamed} more, which d lists.")
  }

  expect longest > 9
}

test "u says when there's nothing to release, and leaves the open preview" {
  nothing = "There's nothing to release: no departure is held."
  var desk = Desk()
  expect desk.press(each("u", "du")).contains(nothing) and desk.app.preview is none

  desk = Desk()
  screen = desk.press("ru")
  expect screen.contains(nothing) and screen.contains("06:00 WAITING")
  expect desk.press("\r").contains("3 flights held for 15 min")
  expect desk.press("d").contains("06:00 WAITING")
  expect desk.press("d ").contains("06:00 PAUSED")
}

test "u previews releasing every hold, which d marks, and Esc changes nothing" {
  var desk = Desk()
  _ = desk.press("r\r")
  watch = copy desk.app.watch
  screen = desk.press(each("u", "du", "au", "dh]]u", "uu"))
  expect preview_text(screen) == ["Release 3 flights, which saves 15 min of hold. d marks each."]
  expect figures(screen) == ["0 to 8, WORSE", "0 to 0"] and screen.contains("▶ALL")
  for key in ["]", "[", "0"] { expect desk.press(key) == screen }
  expect desk.wait_a_minute() == screen

  expect desk.press("d").contains("h hold  u release all")
  expect desk.all_departure_rows().filter(row => row.ends_with("PREVIEW")) == [
    "KES2607 Norham 06:35:05 none PREVIEW",
    "KES4292 Westport 06:41:26 none PREVIEW",
    "SKU7762 Westport 06:48:26 none PREVIEW",
  ]

  _ = desk.press(escape)
  expect desk.press(escape).contains("3 flights held for 15 min")
  expect desk.app.preview is none and desk.app.watch == watch
}

test "u does nothing in the list behind a peak, or in the help" {
  var desk = Desk()
  screen = desk.press("r\r" + each("f", "?"))
  expect desk.press("u") == screen and desk.app.preview is none
}

test "Enter releases the holds even if that's worse, and leaves the schedule alone" {
  var desk = Desk()
  screen = desk.press("a\rr\rdu\r")
  expect screen.contains("Released.") and not screen.lines()[0].contains("held")
  expect screen.contains("Unavoidable 6 min. Worst WL +2 at 06:48: no grouping clears it")
  expect screen.contains("Scheduled   06:23 WEST/NORTH/SOUTH, 06:36 WH/WL/NORTH/SOUTH\n")
  expect desk.app.watch.traffic == Watch.new(1, 4).traffic
}

test "when more staff arrive, u clears the way for a fresh suggestion" {
  var desk = Desk(staff: 1)
  expect desk.press("r\r").contains("17 flights held for 300 min")

  screen = desk.press("+++u")
  expect preview_text(screen) == ["Release 17 flights, which saves 300 min of hold. d marks each."]
  expect figures(screen) == ["17 to 8", "0 to 0"]
  expect preview_text(desk.press("\rr")) == ["Hold KES2607 3 min, KES4292 9 min, SKU7762 3 min."]
}

fn Desk.take_off(self, callsign: Str) -> Text {
  second_text(@app.watch.traffic.find(callsign)?.take_off() else panic("the flight is known"))
}

test "u takes the place of a grouping's preview, which isn't scheduled" {
  var desk = Desk(18)
  _ = desk.hold("WRN7460")
  screen = desk.press("\rgu")
  expect preview_text(screen) == ["Release 1 flight, which saves 5 min of hold. d marks each."]
  expect figures(screen) == ["23 to 26, WORSE", "13 to 8"]

  _ = desk.press("\r")
  expect desk.take_off("WRN7460") == "06:43:51" and desk.app.watch.schedule == Schedule.new(360, 4)
}

test "u releases what the updates have left of the holds, and no announced delay" {
  var desk = Desk()
  desk.hold_flights_with_updates()
  screen = desk.press("n".repeat(12) + "u")
  expect preview_text(screen) == ["Release 1 flight, which saves 5 min of hold. d marks each."]

  _ = desk.press("\r")
  expect desk.take_off("KES3084") == "06:30:05" and desk.take_off("KES2607") == "06:47:05"
}

test "u keeps a hold that's too late to release, and says so" {
  var desk = Desk()
  _ = desk.hold("KES6377")
  _ = desk.hold("KES4292", "\rd")
  expect preview_text(desk.press("\rnnnnnnu"))
    == ["Release 2 flights, which saves 10 min of hold. d marks each."]

  _ = desk.press(escape)
  expect preview_text(desk.press("nu")) == [
    "Release 1 flight, which saves 5 min of hold. d marks each.",
    "1 flight stays held: a take-off needs 10 min notice.",
  ]
  expect departure_rows(desk.press("d")).has("KES6377 Westport 06:21:33 5 min")
  expect desk.press("d\r").contains("1 flight held for 5 min")
  expect desk.take_off("KES6377") == "06:21:33" and desk.take_off("KES4292") == "06:41:26"

  expect desk.press("gu").contains("nothing to release in time: a take-off needs 10 min notice.")
  expect desk.app.preview is some(:schedule(_))

  // Once it has taken off, it's no longer a held departure.
  _ = desk.press(escape)
  expect desk.press("n".repeat(15) + "u").contains("nothing to release: no departure is held.")
}

// Single keys at random would seldom get as far as setting a hold.
const hold_key_runs: [Str] = [
  "dh",
  "d{down}{down}{down}h",
  "d{down.repeat(9)}h",
  "fh",
  "..f{down}h",
  "r",
  "u",
  "a",
  "g",
  "[",
  "]",
  "]]]]]]]]",
  "0",
  "\r",
  "\r",
  "\r",
  escape,
  "n",
  "nnnnn",
]

type HoldKeyChoices = List<u8> where it.size <= 60

test "only Enter sets a hold, which is the one that was shown, and has ten minutes' notice" (
  exercise: Exercise,
  staff: Staff,
  choices: HoldKeyChoices,
) {
  set_time_limit(120s)
  var desk = Desk(exercise, staff)
  for choice in choices {
    keys = hold_key_runs[choice % hold_key_runs.size]
    (before, shown) = (copy desk.app.watch, copy desk.app.shown().traffic)
    is_enter = keys == "\r" and desk.app.page is :chart
    expect overload_lines(desk.press(keys)) == desk.expected()

    after = desk.app.watch
    if after.now() == before.now() {
      expect after.traffic == if is_enter { shown } else { before.traffic }
    }

    for flight in after.traffic.flights {
      was = before.traffic.find(flight.callsign) else continue
      expect is_enter or flight.hold <= was.hold
      if is_enter and flight.route != was.route {
        expect min(flight.take_off(), was.take_off()) >= before.now() * 60 + 600
      }
    }
  }
}

// Each round holds more flights, lets the updates come for a while, and then releases what it can.
test "u releases just the holds that have the notice, and its counts are true, through a rush" {
  set_time_limit(120s)
  exercise: Exercise = each(1, 2, 18)
  var desk = Desk(exercise, 1), mixed_rounds = 0
  for minutes in [0, 3, 9, 14, 22, 35] {
    _ = desk.press("r\r")
    for _ in 0..minutes { desk.app.advance() }
    before = copy desk.app.watch
    screen = desk.press("u")
    shown = copy desk.app.shown()
    expect desk.app.watch == before and overload_lines(screen) == desk.expected()
    _ = desk.press("\r")
    expect desk.app.watch == shown and shown.schedule == before.schedule

    var flights = 0, saved = 0, kept = 0
    for i, was in before.traffic.flights {
      (flight, own_time) = (shown.traffic.flights[i], was.filed.fixes[0].time)
      if was.hold > 0 and own_time >= before.now() * 60 + 600 {
        expect flight.hold == 0 and flight.route == was.filed
        flights += 1
        saved += (was.take_off() - own_time) / 60
      } else {
        expect flight == was
        if was.hold > 0 and was.take_off() >= before.now() * 60 { kept += 1 }
      }
    }

    if flights == 0 {
      expect screen.contains("nothing to release")
      continue
    }

    expect screen.contains("Release {flights} flight") and screen.contains("saves {saved} min")
    expect screen.contains(" held: ") == (kept > 0) and not screen.contains("…")
    if kept > 0 {
      expect preview_text(screen)[1].starts_with("{kept} flight")
      mixed_rounds += 1
    }
  }

  expect mixed_rounds > 0
}
