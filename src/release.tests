import ./exercise_time { Second }
import ./helpers { route_of }
import ./traffic { Hold }

// Departures from Westport, each with its own take-off time and its hold.
fn held_traffic(departures: [(Text, Second, Hold)]) -> Traffic {
  var known = Traffic.new(), holds: Holds = Map()
  for (callsign, time, hold) in departures {
    known.file(callsign, route_of([(time, 40, 70, 0), (time + 180, 50, 70, 0)]))
    holds[callsign] = hold
  }

  known.with_holds(holds, -60) else panic("an hour is notice enough")
}

fn released(known: Traffic, now: Minute) -> Traffic {
  known.with_holds(releases(known, now), now) else panic("a release is allowed")
}

test "every hold is released, and only the held flights are counted" {
  before = held_traffic([("ONE", 900, 1), ("FREE", 900, 0), ("TWO", 1200, 20)])
  after = released(before, 0)
  expect after == held_traffic([("ONE", 900, 0), ("FREE", 900, 0), ("TWO", 1200, 0)])
  expect Saving.between(before, after) == Saving { flights: 2, minutes: 21 }
  expect releases(after, 0).is_empty() and releases(Traffic.new(), 0).is_empty()
}

test "a hold stays whole if the flight's own take-off is under ten minutes away, or past" {
  own_time = each(599, 0, -300, -1500)
  before = held_traffic([("LATE", own_time, 20), ("ONE", 600, 5)])
  after = released(before, 0)
  expect after == held_traffic([("LATE", own_time, 20), ("ONE", 600, 0)])
  expect Saving.between(before, after) == Saving { flights: 1, minutes: 5 }
}

test "a release leaves an announced delay, which counts toward the notice" {
  var before = held_traffic([("ONE", 300, 15)])
  before.file("ONE", route_of([(900, 40, 70, 0), (1080, 50, 70, 0)]), delay: 10)
  after = released(before, 0)
  expect after.flights[0].take_off() == 900
  expect Saving.between(before, after) == Saving { flights: 1, minutes: 5 }
}
