// The flights that are known, and which of them are in a block in a given minute.
import ./airspace { Block, Sector }
import ./clock { Minute, Second, Span }
import ./route { Route, is_inside }

// `stays` has a list for each sector.
pub type Flight { pub readonly callsign: Text, pub readonly route: Route, stays: List<List<Span>> }
  claim @stays.size == Sector.all.size
  claim every sector: Sector {
    every time: Second {
      @stays[Int(sector)].any(stay => stay.has(time)) == is_inside(@route, sector.volume(), time)
    }
  }

fn Flight.new(callsign: Str, take route: Route) -> Flight {
  claim result.callsign == callsign and result.route == route

  stays = Sector.all.map(sector => route.stays_in(sector.volume()))
  Flight { callsign, route, stays }
}

// Whether the route is inside any of the block's sectors in any second of the minute.
pub spec fn is_present(route: Route, block: Block, minute: Int) -> Bool {
  any sector: Sector { block.has(sector) and is_in_sector(route, sector, minute) }
}

spec fn is_in_sector(route: Route, sector: Sector, minute: Int) -> Bool {
  any time: Second {
    minute * 60 <= time < minute * 60 + 60 and is_inside(route, sector.volume(), time)
  }
}

fn Flight.touches(self, sector: Sector, minute: Minute) -> Bool {
  claim result == is_in_sector(@route, sector, minute)

  during = Span.of_minute(minute)
  @stays[Int(sector)].any(stay => stay.overlaps(during))
}

fn Flight.is_in(self, block: Block, minute: Minute) -> Bool {
  claim result == is_present(@route, block, minute)

  Sector.all.any(sector => block.has(sector) and @touches(sector, minute))
}

pub type Traffic { pub readonly flights: List<Flight> }
  // No flight is known twice, however often it's updated.
  claim every flight in @flights {
    @flights.count(other => other.callsign == flight.callsign) == 1
  }

pub fn Traffic.new() -> Traffic { Traffic { flights: [] } }

pub spec fn Traffic.knows(self, callsign: Text, route: Route) -> Bool {
  @flights.any(flight => flight.callsign == callsign and flight.route == route)
}

// Adds a flight, or gives a new route to one that's already known.
pub fn Traffic.file(edit self, callsign: Str, take route: Route) {
  claim @flights.any(flight => flight.callsign == callsign and flight.route == route)
  claim every flight in old @flights { flight.callsign == callsign or @flights.has(flight) }
  claim every flight in @flights {
    if flight.callsign == callsign { flight.route == route } else { (old @flights).has(flight) }
  }

  @cancel(callsign)
  @flights.push(Flight.new(callsign, route))
}

pub fn Traffic.cancel(edit self, callsign: Str) {
  claim @flights == (old @flights).filter(flight => flight.callsign != callsign)

  @flights.retain(flight => flight.callsign != callsign)
}

spec fn is_gone(route: Route, now: Int) -> Bool {
  every block: Block {
    every minute: Minute {
      if minute >= now { not is_present(route, block, minute) }
    }
  }
}

pub fn Traffic.forget_finished(edit self, now: Minute) {
  claim @flights == (old @flights).filter(flight => flight.route.span().end > now * 60)

  // No flight is dropped while it could still count, now or later.
  claim every flight in old @flights { @flights.has(flight) or is_gone(flight.route, now) }

  prove every flight in @flights {
    if flight.route.span().end <= now * 60 { is_gone(flight.route, now) }
  }

  start = Span.of_minute(now).start
  @flights.retain(flight => flight.route.span().end > start)
}

pub fn Traffic.occupancy(self, block: Block, minute: Minute) -> Size {
  // A flight counts once, however many of the block's sectors it's in during the minute.
  claim result == @flights.count(flight => is_present(flight.route, block, minute))

  @flights.count(flight => flight.is_in(block, minute))
}

pub fn Traffic.flights_in(self, block: Block, minute: Minute) -> List<Flight> {
  // These are the flights that `occupancy` counts.
  claim result == @flights.filter(flight => is_present(flight.route, block, minute))

  @flights.filter(flight => flight.is_in(block, minute))
}
