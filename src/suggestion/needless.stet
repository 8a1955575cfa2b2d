// Leaves out the holds that the others have made needless.
part of suggestion

fn holds_except(holds: Holds, callsign: Text) -> Holds {
  claim every other: Text {
    result.get(other) == if other == callsign { none } else { holds.get(other) }
  }

  var rest = copy holds
  _ = rest.swap_remove(callsign)
  rest
}

fn added_minutes(watch: Watch, holds: Holds, callsign: Str) -> Int {
  holds[callsign] - (watch.traffic.find(callsign)?.hold else panic("a held flight is known"))
}

// The needless hold that adds the most minutes. A tie goes to the first callsign.
fn most_needless(watch: Watch, holds: Holds) -> Text? {
  claim if result is none {
    every callsign, _ in holds { is_needed(watch, holds, callsign) }
  }

  held = held_watch(watch, holds)
  for callsign in holds.keys().sorted_by(each => (-added_minutes(watch, holds, each), each[..])) {
    rest = held_watch(watch, holds_except(holds, callsign))
    if rest.advised_excess() <= held.advised_excess()
        and is_no_worse(rest.traffic, held.traffic, watch.now()) {
      return callsign
    }

    prove is_needed(watch, holds, callsign)
  }

  none
}

// Leaving out one hold can make another needed, or needless, so the rest are judged afresh.
fn without_needless(watch: Watch, take holds: Holds) -> Holds {
  claim every callsign, _ in result { is_needed(watch, result, callsign) }

  while most_needless(watch, holds) is some(callsign) { holds = holds_except(holds, callsign) }
  holds
}
