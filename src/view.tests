// What has to hold of the whole display, at any size and after any keys. The tests of each line,
// page and key are in screen_tests/.
import ./airspace { Grouping }
import ./airways { Exercise }
import ./schedule { Staff }
import ./screen_tests/desk { Desk, down, escape }
import ./screen_tests/reading { line_of, overload_lines }

test "a screen of any size can be drawn" {
  var desk = Desk()
  for columns in [0, 1, 17, 76, 77, 80, 137, 400] {
    for rows in [0, 1, 10, 23, 24, 25, 120] {
      desk.session.resize((columns, rows))
      screen = desk.screen()
      if columns >= 80 and rows >= 24 {
        expect screen.contains("▶ALL") and screen.lines()[rows - 1].ends_with("? help  q quit")
      }

      if columns >= 17 and rows >= 1 { expect line_of(screen, "Unavoidable")[13] == '6' }
    }
  }
}

// This is enough presses for several handovers.
type KeyChoices = List<u8> where it.size <= 120

test "no keys hide an overload, or open a grouping without its staff or a whole handover" (
  exercise: Exercise,
  staff: Staff,
  choices: KeyChoices,
) {
  set_time_limit(120s)
  var desk = Desk(exercise, staff)

  // What the controllers have been told that they'll work, in each of the next ten minutes.
  var told = Map<Int, Grouping>()
  for choice in choices {
    events = desk.session.active_events().filter(event => event is not :key(:char('q'), _))
    desk.session.send_event(events[choice % events.size])
    expect overload_lines(desk.wait_a_minute()) == desk.expected()

    plan = desk.app.watch.schedule
    for minute in plan.now..plan.now + 10 {
      _ = told.get_or_insert(minute, plan.grouping_at(minute))
    }

    expect plan.open == told[plan.now] and plan.open.blocks.size <= plan.staff
  }
}

// Single keys at random would seldom get as far as setting a hold.
const hold_key_runs: [Str] = [
  "dh",
  "d{down}{down}{down}h",
  "d{down.repeat(9)}h",
  "fh",
  "..f{down}h",
  "r",
  "u",
  "a",
  "g",
  "[",
  "]",
  "]]]]]]]]",
  "0",
  "\r",
  "\r",
  "\r",
  escape,
  "n",
  "nnnnn",
]

type HoldKeyChoices = List<u8> where it.size <= 60

test "only Enter sets a hold, which is the one that was shown, and has ten minutes' notice" (
  exercise: Exercise,
  staff: Staff,
  choices: HoldKeyChoices,
) {
  set_time_limit(120s)
  var desk = Desk(exercise, staff)
  for choice in choices {
    keys = hold_key_runs[choice % hold_key_runs.size]
    (before, shown) = (copy desk.app.watch, copy desk.app.shown().traffic)
    is_enter = keys == "\r" and desk.app.page is :chart
    expect overload_lines(desk.press(keys)) == desk.expected()

    after = desk.app.watch
    if after.now() == before.now() {
      expect after.traffic == if is_enter { shown } else { before.traffic }
    }

    for flight in after.traffic.flights {
      was = before.traffic.find(flight.callsign) else continue
      expect is_enter or flight.hold <= was.hold
      if is_enter and flight.route != was.route {
        expect min(flight.take_off(), was.take_off()) >= before.now() * 60 + 600
      }
    }
  }
}
