// What the stages share: the flights to try, and how to tell what a hold is worth.
part of suggestion

// They're in order of callsign, which settles ties.
fn holdable_flights(watch: Watch) -> List<Flight> {
  claim every flight in watch.traffic.flights {
    if may_hold(flight, flight.hold, watch.schedule.now) { result.has(flight) }
  }

  watch.traffic.flights
    .filter(flight => flight.can_be_held(watch.now()))
    .sorted_by(flight => flight.callsign)
}

// The watch as a preview of these holds would show it.
fn held_watch(watch: Watch, holds: Holds) -> Watch {
  watch.with_holds(holds) else panic("only holds that are allowed are weighed")
}

// `added` more minutes of hold take `removed` flight-minutes of overload out of the hour.
data Gain { added: Int, removed: Int }

// It has to remove some. The most removed for each added minute wins, and then the fewest added.
fn Gain.beats(self, best: Gain?) -> Bool {
  other = best else return @removed > 0
  (@removed * other.added, other.added) > (other.removed * @added, @added)
}
