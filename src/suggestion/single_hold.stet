// The fallback for when there are no picks. It works out the advice again for each hold, so it
// finds those that help only if the advice regroups.
part of suggestion

fn only(callsign: Text, hold: Hold) -> Holds {
  claim every other: Text {
    result.get(other) == if other == callsign { hold } else { none }
  }

  Map.of_pairs([(callsign, hold)])
}

// The one hold that removes the most for each added minute.
fn best_single_hold(watch: Watch) -> Holds? {
  claim if result is none { has_no_useful_hold(watch) }

  overload = watch.advised_excess()
  if overload == 0 { return none }

  flights = holdable_flights(watch)
  var best: Step? = none
  for position, flight in flights {
    invariant best is not none or every tried in flights[..position] {
      every hold in tried.hold + 1..=20 { is_no_use(watch, tried.callsign, hold) }
    }

    for hold in flight.hold + 1..=longest_hold {
      invariant best is not none
        or every shorter in flight.hold + 1..hold { is_no_use(watch, flight.callsign, shorter) }

      held = outcome(watch, only(flight.callsign, hold))
      step = Step { position, added: hold - flight.hold, removed: overload - held.advised_excess() }
      if step.beats(best) and is_no_worse(held.traffic, watch.traffic, watch.now()) { best = step }
    }
  }

  step = try best
  flight = flights[step.position]
  only(flight.callsign, flight.hold + step.added)
}
