// The flights that are known, their holds, and which of them are in a block in a given minute.
import ./airspace { Airport, Block, Sector }
import ./exercise_time { Minute, Second, Span }
import ./route { Route, is_delayed, is_inside }

pub const longest_hold = 20
pub const hold_notice_minutes = 10

// How many minutes a departure is kept on the ground. It's 0 for a flight that isn't held.
pub type Hold = Int where 0 <= it <= longest_hold

// New holds, by callsign. Each takes the place of the flight's present one.
pub type Holds = Map<Text, Hold>

// `filed` is the route that the feed last announced, and `route` is the one that's flown. `stays`
// has a list for each sector.
pub type Flight {
  pub readonly callsign: Text,
  pub readonly filed: Route,
  pub readonly hold: Hold,
  pub readonly route: Route,
  stays: List<List<Span>>,
}
  claim is_delayed(@route, @filed, @hold)
  claim @stays.size == Sector.all.size
  claim every sector: Sector {
    every time: Second {
      @stays[Int(sector)].any(stay => stay.has(time)) == is_inside(@route, sector.volume(), time)
    }
  }

fn Flight.new(callsign: Str, take filed: Route, hold: Hold) -> Flight {
  claim result.callsign == callsign and result.filed == filed and result.hold == hold

  route = filed.delayed(hold)
  stays = Sector.all.map(sector => route.stays_in(sector.volume()))
  Flight { callsign, filed, hold, route, stays }
}

// Where it takes off, or none if it comes from outside the airspace.
pub fn Flight.airport(self) -> Airport? {
  Airport.all.first_where(airport => airport.point == @filed.fixes[0].point)
}

pub fn Flight.take_off(self) -> Second { @route.span().start }

// Whether it takes off from one of the airports, in the present minute or later.
pub fn Flight.is_departing(self, now: Minute) -> Bool {
  @airport() is not none and @take_off() >= Span.of_minute(now).start
}

// The figures are written out, so that a slip in a constant can't change the rule too.
pub spec fn may_hold(flight: Flight, hold: Int, now: Int) -> Bool {
  first = flight.filed.fixes[0]
  (any airport: Airport { airport.point == first.point })
    and 0 <= hold <= 20
    and first.time + min(flight.hold, hold) * 60 >= now * 60 + 600
}

// Whether its hold can be set to so many minutes.
pub fn Flight.allows(self, hold: Int, now: Minute) -> Bool {
  claim result == may_hold(self, hold, now)

  earliest = Span.of_minute(now + hold_notice_minutes).start
  @airport() is not none
    and 0 <= hold <= longest_hold
    and @take_off() >= earliest
    and @filed.span().start + hold * 60 >= earliest
}

// Whether there's still time to set, change or release a hold.
pub fn Flight.can_be_held(self, now: Minute) -> Bool { @allows(@hold, now) }

// Whether the route is inside any of the block's sectors in any second of the minute.
pub spec fn is_present(route: Route, block: Block, minute: Int) -> Bool {
  any sector: Sector { block.has(sector) and is_in_sector(route, sector, minute) }
}

spec fn is_in_sector(route: Route, sector: Sector, minute: Int) -> Bool {
  any time: Second {
    minute * 60 <= time < minute * 60 + 60 and is_inside(route, sector.volume(), time)
  }
}

fn Flight.touches(self, sector: Sector, minute: Minute) -> Bool {
  claim result == is_in_sector(@route, sector, minute)

  during = Span.of_minute(minute)
  @stays[Int(sector)].any(stay => stay.overlaps(during))
}

pub fn Flight.is_in(self, block: Block, minute: Minute) -> Bool {
  claim result == is_present(@route, block, minute)

  Sector.all.any(sector => block.has(sector) and @touches(sector, minute))
}

pub type Traffic { pub readonly flights: List<Flight> }
  // No flight is known twice, however often it's updated.
  claim every flight in @flights {
    @flights.count(other => other.callsign == flight.callsign) == 1
  }

pub fn Traffic.new() -> Traffic { Traffic { flights: [] } }

pub fn Traffic.find(self, callsign: Str) -> read Flight? {
  @flights.first_where(flight => flight.callsign == callsign)
}

pub spec fn Traffic.knows(self, callsign: Text, route: Route) -> Bool {
  @flights.any(flight => flight.callsign == callsign and flight.filed == route)
}

// It's 0 for a flight that isn't known.
pub spec fn Traffic.hold_of(self, callsign: Text) -> Int {
  @flights.first_where(flight => flight.callsign == callsign)?.hold else 0
}

// Adds a flight, or gives a new route to one that's already known. If that route is an announced
// `delay` of so many minutes, they come out of the hold.
pub fn Traffic.file(edit self, callsign: Str, take route: Route, delay: Size = 0) {
  claim every other: Text {
    @hold_of(other) == max((old self).hold_of(other) - if other == callsign { delay } else { 0 }, 0)
  }

  claim @flights.any(flight => flight.callsign == callsign and flight.filed == route)
  claim every flight in old @flights { flight.callsign == callsign or @flights.has(flight) }
  claim every flight in @flights {
    if flight.callsign == callsign { flight.filed == route } else { (old @flights).has(flight) }
  }

  hold = max((@find(callsign)?.hold else 0) - delay, 0)
  @cancel(callsign)
  @flights.push(Flight.new(callsign, route, hold))
}

pub fn Traffic.cancel(edit self, callsign: Str) {
  claim @flights == (old @flights).filter(flight => flight.callsign != callsign)
  claim every other: Text {
    @hold_of(other) == if other == callsign { 0 } else { (old self).hold_of(other) }
  }

  @flights.retain(flight => flight.callsign != callsign)
}

// The same flights, on the same filed routes. Any that has moved is a departure, and both its old
// take-off and its new one are at least ten minutes away.
pub spec fn moves_with_notice(after: Traffic, before: Traffic, now: Int) -> Bool {
  after.flights.size == before.flights.size and every i, was in before.flights {
    flight = after.flights[i]
    flight.callsign == was.callsign
      and flight.filed == was.filed
      and (flight == was
        or (any airport: Airport { airport.point == was.route.fixes[0].point })
          and min(was.route.fixes[0].time, flight.route.fixes[0].time) >= now * 60 + 600)
  }
}

// Each of `holds` is set, and every other flight keeps the hold that it had.
pub spec fn has_holds(after: Traffic, before: Traffic, holds: Holds) -> Bool {
  after.flights.size == before.flights.size and every i, was in before.flights {
    after.flights[i].hold == (holds.get(was.callsign) else was.hold)
  }
}

pub spec fn Traffic.permits(self, holds: Holds, now: Int) -> Bool {
  every callsign, hold in holds {
    @flights.any(flight => flight.callsign == callsign and may_hold(flight, hold, now))
  }
}

// Returns none if any of the holds isn't allowed. The flights keep their order, since the feed
// picks among them by position.
pub fn Traffic.with_holds(self, holds: Holds, now: Minute) -> Traffic? {
  claim (result is not none) == @permits(holds, now)
  claim if result is some(held) {
    has_holds(held, self, holds) and moves_with_notice(held, self, now)
  }

  for callsign, hold in holds {
    if not (try @find(callsign)).allows(hold, now) { return none }
  }

  Traffic {
    flights: @flights.map(flight => {
      hold = holds.get(flight.callsign) else return flight
      Flight.new(flight.callsign, flight.filed, hold)
    }),
  }
}

spec fn is_gone(route: Route, now: Int) -> Bool {
  every block: Block {
    every minute: Minute {
      if minute >= now { not is_present(route, block, minute) }
    }
  }
}

pub fn Traffic.forget_finished(edit self, now: Minute) {
  claim @flights == (old @flights).filter(flight => flight.route.span().end > now * 60)

  // No flight is dropped while it could still count, now or later.
  claim every flight in old @flights { @flights.has(flight) or is_gone(flight.route, now) }

  prove every flight in @flights {
    if flight.route.span().end <= now * 60 { is_gone(flight.route, now) }
  }

  start = Span.of_minute(now).start
  @flights.retain(flight => flight.route.span().end > start)
}

// A minute, no earlier than `start`, from which none of the known flights counts anywhere.
pub fn Traffic.empty_from(self, start: Minute) -> Minute {
  claim result >= start and every flight in @flights { is_gone(flight.route, result) }

  max(@flights.map(flight => flight.route.span().end.ceil_div(60)).max() else start, start)
}

pub fn Traffic.occupancy(self, block: Block, minute: Minute) -> Size {
  // A flight counts once, however many of the block's sectors it's in during the minute.
  claim result == @flights.count(flight => is_present(flight.route, block, minute))

  @flights.count(flight => flight.is_in(block, minute))
}

pub fn Traffic.flights_in(self, block: Block, minute: Minute) -> List<Flight> {
  // These are the flights that `occupancy` counts.
  claim result == @flights.filter(flight => is_present(flight.route, block, minute))

  @flights.filter(flight => flight.is_in(block, minute))
}
