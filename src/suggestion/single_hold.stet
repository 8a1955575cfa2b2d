// The fallback for when there are no picks. It works out the advice again for each hold, so it
// finds those that help only if the advice regroups.
part of suggestion

fn single_hold(callsign: Text, hold: Hold) -> Holds {
  claim every other: Text {
    result.get(other) == if other == callsign { hold } else { none }
  }

  Map.of_pairs([(callsign, hold)])
}

data SingleHold { holds: Holds, gain: Gain }

// The one hold that removes the most for each added minute.
fn best_single_hold(watch: Watch) -> Holds? {
  claim if result is none { has_no_useful_hold(watch) }

  overload = watch.advised_excess()
  if overload == 0 { return none }

  flights = holdable_flights(watch)
  var best: SingleHold? = none
  for done, flight in flights {
    invariant best is not none or every tried in flights[..done] {
      every hold in tried.hold + 1..=longest_hold { is_no_use(watch, tried.callsign, hold) }
    }

    for hold in flight.hold + 1..=longest_hold {
      invariant best is not none
        or every shorter in flight.hold + 1..hold { is_no_use(watch, flight.callsign, shorter) }

      holds = single_hold(flight.callsign, hold)
      held = held_watch(watch, holds)
      gain = Gain { added: hold - flight.hold, removed: overload - held.advised_excess() }
      if gain.beats(best?.gain) and is_no_worse(held.traffic, watch.traffic, watch.now()) {
        best = SingleHold { holds, gain }
      }
    }
  }

  best?.holds
}
