// The holds that r suggests.
import ../schedule { Schedule }
import ../watch { Watch }
import ./desk { Desk }
import ./reading { figures, preview_text }

const no_single_hold =
  "No single new or longer hold cuts the overload without adding to a later one."

fn Desk.hold_of(self, callsign: Str) -> Int {
  @app.watch.traffic.find(callsign)?.hold else panic("the flight is known")
}

test "r previews the suggested holds, and Enter sets them and schedules nothing" {
  var desk = Desk()
  var screen = desk.press(each("r", "gr", "dhr", "r[]]0"))
  expect preview_text(screen) == ["Hold KES2607 3 min, KES4292 9 min, SKU7762 3 min."]
  expect figures(screen) == ["8 to 0", "0 to 0"] and screen.contains("None this hour")
  expect desk.app.watch == Watch.new(1, 4)

  screen = desk.press("\r")
  expect screen.contains("3 flights held for 15 min") and screen.contains("None this hour")
  expect desk.app.watch.schedule == Schedule.new(360, 4)
  expect desk.press("r").contains("No holds to suggest") and desk.app.preview is none
}

test "r leaves the overload that holds would only push past the hour" {
  var desk = Desk(18)
  var screen = desk.press("r")
  expect screen.contains("Hold HRN6958 6 min, PFN5873 10 min, SKU6202 3 min.")
  expect figures(screen) == ["26 to 8", "8 to 8"]

  desk = Desk(4)
  screen = desk.press("r")
  expect screen.contains(no_single_hold)
  expect screen.contains("27 advised.") and desk.app.preview is none
}

test "r leaves out a hold that its other picks make needless" {
  var desk = Desk(28, 2)
  expect figures(desk.press("r")) == ["547 to 364", "8 to 0"]
  expect desk.press("\r").contains("13 flights held for 243 min") and desk.hold_of("HRN4767") == 0

  desk = Desk(34, 2)
  expect figures(desk.press("r")) == ["486 to 286", "6 to 0"]
  expect desk.press("\r").contains("22 flights held for 235 min")
  for callsign in ["ALB7183", "GUL2255", "GUL6554", "SKU7660"] {
    expect desk.hold_of(callsign) == 0
  }
}

test "r finds a new hold that helps only if the advice regroups" {
  set_time_limit(120s)
  var desk = Desk(30)
  expect preview_text(desk.press("r")) == ["Hold HRN8591 3 min, WRN5119 19 min."]

  screen = desk.press("\rr")
  expect screen.contains("Hold PFN7131 19 min.") and figures(screen) == ["3 to 2", "0 to 0"]
  expect desk.press("\rr").contains(no_single_hold) and desk.app.preview is none
}

test "r finds a longer hold that helps only if the advice regroups" {
  set_time_limit(120s)
  var desk = Desk(48, 2)
  expect figures(desk.press("r"))[0] == "42 to 1"
  expect desk.press("\r").contains("8 flights held for 65 min") and desk.hold_of("HRN3084") == 11

  screen = desk.press("r")
  expect screen.contains("Hold HRN3084 15 min.") and figures(screen) == ["1 to 0", "0 to 0"]
  expect desk.press("\rr").contains("No holds to suggest: the advice leaves no overload.")
}

test "r names all of seven holds, but only five of eight" {
  var desk = Desk(4, 2)
  screen = desk.press("r")
  expect preview_text(screen) == [
    "Hold ALB1251 6 min, ALB7862 10 min, GUL4092 7 min,",
    "HRN7837 9 min, KES3940 9 min, PFN2557 20 min, SKU8339 20 min.",
  ]
  expect figures(screen)[0] == "120 to 62"

  desk = Desk(48, 2)
  expect preview_text(desk.press("r"))[1]
    == "PFN4367 4 min, PFN6554 9 min, and 3 more, which d lists."
}

test "every suggested hold can be read at 80 by 24, however many there are" {
  set_time_limit(120s)
  var longest = 0
  for (exercise, staff) in [(1, 1), (1, 2), (1, 3), (2, 1), (2, 2), (3, 2), (3, 3), (5, 2)] {
    var desk = Desk(u32(exercise), staff)
    screen = desk.press("r")
    some(:holds(proposed)) = copy desk.app.preview else continue
    expect not screen.contains("…")
    longest = max(longest, proposed.holds.size)

    var unnamed = 0
    _ = desk.press("d")
    rows = desk.all_departure_rows()
    for callsign, hold in proposed.holds {
      expect rows.any(row => row.starts_with(callsign) and row.ends_with(" {hold} min PREVIEW"))
      if not screen.contains("{callsign} {hold} min") { unnamed += 1 }
    }

    expect unnamed == 0 or screen.contains("and {unnamed} more, which d lists.")
  }

  expect longest > 9
}
