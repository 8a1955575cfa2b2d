// Releasing all the holds at once: which of them can go, and what that comes to.
import ./exercise_time { Minute }
import ./traffic { Holds, Traffic, may_hold }

pub spec fn can_release(traffic: Traffic, now: Int) -> Bool {
  traffic.flights.any(flight => flight.hold > 0 and may_hold(flight, 0, now))
}

// A hold of 0 for each held flight that can still go back to its own take-off time with notice.
pub fn releases(traffic: Traffic, now: Minute) -> Holds {
  claim traffic.permits(result, now)
  claim result.is_empty() == not can_release(traffic, now)
  claim every _, hold in result { hold == 0 }
  claim every flight in traffic.flights {
    result.has(flight.callsign) == (flight.hold > 0 and may_hold(flight, 0, now))
  }

  released = traffic.flights.filter(flight => flight.hold > 0 and flight.allows(0, now))
  Map.of(released, flight => (flight.callsign, 0))
}

// Every flight that may go back to its own take-off time has no hold, and the others keep theirs.
pub spec fn is_released(after: Traffic, before: Traffic, now: Int) -> Bool {
  after.flights.size == before.flights.size and every i, was in before.flights {
    after.flights[i].hold == if may_hold(was, 0, now) { 0 } else { was.hold }
  }
}

// How many flights a release frees, and how many minutes of hold that saves.
pub data Saving { flights: Int, minutes: Int }

// It's measured on the traffic itself, so it can't differ from what the release does.
pub fn Saving.between(before: Traffic, after: Traffic) -> Saving {
  claim every now: Minute {
    if is_released(after, before, now) {
      result.flights == before.flights.count(was => was.hold > 0 and may_hold(was, 0, now))
        and result.minutes
          == before.flights.sum(was => if may_hold(was, 0, now) { was.hold } else { 0 })
    }
  }

  Saving {
    flights: held_flights(before) - held_flights(after),
    minutes: held_minutes(before) - held_minutes(after),
  }
}

fn held_flights(traffic: Traffic) -> Int { traffic.flights.count(flight => flight.hold > 0) }

fn held_minutes(traffic: Traffic) -> Int { traffic.flights.sum(flight => flight.hold) }
