// Releasing all the holds at once: which of them can go, and what that comes to.
import ./clock { Minute }
import ./traffic { Holds, Traffic, may_hold }

// A hold of 0 for each held flight that can still go back to its own take-off time with notice.
pub fn releases(traffic: Traffic, now: Minute) -> Holds {
  claim traffic.permits(result, now)
  claim every _, hold in result { hold == 0 }
  claim every flight in traffic.flights {
    result.has(flight.callsign) == (flight.hold > 0 and may_hold(flight, 0, now))
  }

  released = traffic.flights.filter(flight => flight.hold > 0 and flight.allows(0, now))
  Map.of(released, flight => (flight.callsign, 0))
}

// How many flights a release frees, and how many minutes of hold that saves.
pub data Saving { flights: Int, minutes: Int }

// It's measured on the traffic itself, so it can't differ from what the release does.
pub fn Saving.between(before: Traffic, after: Traffic) -> Saving {
  Saving {
    flights: held_flights(before) - held_flights(after),
    minutes: held_minutes(before) - held_minutes(after),
  }
}

fn held_flights(traffic: Traffic) -> Int { traffic.flights.count(flight => flight.hold > 0) }

fn held_minutes(traffic: Traffic) -> Int { traffic.flights.sum(flight => flight.hold) }
