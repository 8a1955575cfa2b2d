// Suggests holds for the overload that the advice leaves. This file says what's promised of a
// suggestion, and each stage of making one has a part.
part suggestion/picks, suggestion/single_hold, suggestion/needless, suggestion/weighing

import ./airspace { Block, Grouping }
import ./exercise_time { Minute }
import ./forecast { Forecast }
import ./later { is_no_worse }
import ./traffic { Flight, Hold, Holds, longest_hold, may_hold }
import ./watch { Watch }

// The holds lower the advice's overload in the hour, and add to no sector's after it.
pub spec fn helps(held: Watch, watch: Watch) -> Bool {
  held.forecast.flight_minutes_over(held.advised)
      < watch.forecast.flight_minutes_over(watch.advised)
    and later.is_no_worse_spec(held.traffic, watch.traffic, watch.schedule.now)
}

// Leaving out the flight's hold, and keeping the rest, raises the advice's overload in the hour or
// a single sector's after it.
spec fn is_needed(watch: Watch, holds: Holds, callsign: Text) -> Bool {
  opaque
  watch.with_holds(holds) is some(held)
    and watch.with_holds(holds_except(holds, callsign)) is some(rest)
    and (rest.forecast.flight_minutes_over(rest.advised)
        > held.forecast.flight_minutes_over(held.advised)
      or not later.is_no_worse_spec(rest.traffic, held.traffic, watch.schedule.now))
}

// This hold, by itself, either isn't allowed or doesn't help.
spec fn is_no_use(watch: Watch, callsign: Text, hold: Hold) -> Bool {
  opaque
  not (watch.with_holds(single_hold(callsign, hold)) is some(held) and helps(held, watch))
}

// The longest hold is written out as 20, so that a slip in `longest_hold` can't change the rule
// too.
spec fn has_no_useful_hold(watch: Watch) -> Bool {
  every flight in watch.traffic.flights {
    every hold in flight.hold + 1..=20 { is_no_use(watch, flight.callsign, hold) }
  }
}

// The new and longer holds to suggest, or none if no single hold helps.
pub fn suggest(watch: Watch) -> Holds? {
  claim if result is some(holds) { watch.with_holds(holds) is some(held) and helps(held, watch) }

  // No flight is held for nothing.
  claim if result is some(holds) {
    every callsign, _ in holds { is_needed(watch, holds, callsign) }
  }

  // There's none only when no single new or longer hold would help.
  claim if result is none { has_no_useful_hold(watch) }

  var candidates = pick_holds(watch)
  if candidates.is_empty() { candidates = try best_single_hold(watch) }

  holds = without_needless(watch, candidates)
  held = held_watch(watch, holds)
  if held.advised_excess() >= watch.advised_excess()
      or not is_no_worse(held.traffic, watch.traffic, watch.now()) {
    panic("the suggested holds don't help")
  }

  holds
}
