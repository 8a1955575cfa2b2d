// Suggests holds for the overload that the advice leaves. Each step of the search weighs every hold
// of every departure, so it keeps its own counts. All that follows it uses the preview's figures.
import ./airspace { Block, Grouping }
import ./clock { Minute }
import ./later { is_no_worse }
import ./traffic { Flight, Hold, Holds, longest_hold, may_hold }
import ./watch { Watch }

// One minute's flights in each block.
type Counts = [Int; 12]

fn counts_by(count: fn(Block) -> Int) -> Counts {
  var counts = [0; 12]
  for block in Block.all { counts[Int(block)] = count(block) }
  counts
}

// `track` has the flight's own counts, for each minute from `take_off`.
data Departure { callsign: Text, hold: Int, take_off: Minute, track: List<Counts> }

fn Departure.of(flight: Flight) -> Departure {
  take_off = flight.take_off().floor_div(60)
  track = List.filled_by(
    flight.route.span().end.ceil_div(60) - take_off,
    flown => counts_by(block => if flight.is_in(block, take_off + flown) { 1 } else { 0 }),
  )
  Departure { callsign: flight.callsign, hold: flight.hold, take_off, track }
}

// It's in no block before its track or after it.
fn Departure.counts_at(self, minute: Minute) -> Counts {
  @track.get(minute - @take_off) else [0; 12]
}

// A minute's counts, once the departure has been held for `added` more minutes.
fn Departure.moved(self, counts: Counts, minute: Minute, added: Int) -> Counts {
  (was, will_be) = (@counts_at(minute), @counts_at(minute - added))
  counts_by(block => counts[Int(block)] - was[Int(block)] + will_be[Int(block)])
}

// `counts` has every minute from `now` that a hold could reach, and `advised` those of the hour.
data Outlook { now: Minute, counts: List<Counts>, advised: List<Grouping> }

fn Outlook.of(watch: Watch) -> Outlook {
  (now, known) = (watch.now(), watch.traffic)
  Outlook {
    now,
    counts: List.filled_by(
      known.empty_from(now) + longest_hold - now,
      ahead => counts_by(block => Int(known.occupancy(block, now + ahead))),
    ),
    advised: List.filled_by(
      watch.forecast.counts.size,
      ahead => watch.advised.grouping_at(now + ahead),
    ),
  }
}

// A block's excess is the largest of its own and its parts'.
fn block_excess(counts: Counts, block: Block) -> Int {
  var excess = 0
  for inner in Block.all {
    if block.contains(inner) { excess = max(excess, counts[Int(inner)] - inner.capacity) }
  }

  excess
}

// The flight-minutes that `added` more minutes of hold would remove from the hour. It's none if
// they'd raise a single sector's excess in any minute after it.
fn Outlook.relief(self, departure: Departure, added: Int) -> Int? {
  var removed = 0
  for minute in departure.take_off..departure.take_off + departure.track.size + added {
    before = @counts[minute - @now]
    after = departure.moved(before, minute, added)
    if after == before { continue }

    if @advised.get(minute - @now) is some(grouping) {
      removed += grouping.blocks.sum(
        block => block_excess(before, block) - block_excess(after, block)
      )
    } else if Grouping.all_split.blocks.any(
      single => block_excess(after, single) > block_excess(before, single)
    ) {
      return none
    }
  }

  removed
}

// `added` more minutes for the departure at `position` remove so many flight-minutes.
data Step { position: Size, added: Int, removed: Int }

// It has to remove some. The most removed for each added minute wins, and then the fewest added.
fn Step.beats(self, best: Step?) -> Bool {
  other = best else return @removed > 0
  (@removed * other.added, other.added) > (other.removed * @added, @added)
}

// A tie goes to the earlier of the departures.
fn Outlook.best_step(self, departures: [Departure]) -> Step? {
  var best: Step? = none
  for position, departure in departures {
    for added in 1..=longest_hold - departure.hold {
      step = Step { position, added, removed: @relief(departure, added) else continue }
      if step.beats(best) { best = step }
    }
  }

  best
}

// They're in order of callsign, which settles ties.
fn holdable_flights(watch: Watch) -> List<Flight> {
  claim every flight in watch.traffic.flights {
    if may_hold(flight, flight.hold, watch.schedule.now) { result.has(flight) }
  }

  watch.traffic.flights
    .filter(flight => flight.can_be_held(watch.now()))
    .sorted_by(flight => flight.callsign)
}

// Picks holds one at a time, under the groupings that are advised now.
fn search(watch: Watch) -> Holds {
  var outlook = Outlook.of(watch), holds: Holds = Map()
  var departures = holdable_flights(watch).map(flight => Departure.of(flight))
  while outlook.best_step(departures) is some(step) {
    edit departure = departures[step.position]
    for ahead, edit counts in outlook.counts {
      counts = departure.moved(counts, watch.now() + ahead, step.added)
    }

    departure.take_off += step.added
    departure.hold += step.added
    holds[departure.callsign] = departure.hold
  }

  holds
}

// The holds lower the advice's overload in the hour, and add to no sector's after it.
pub spec fn helps(held: Watch, watch: Watch) -> Bool {
  held.forecast.flight_minutes_over(held.advised)
      < watch.forecast.flight_minutes_over(watch.advised)
    and later.adds_nothing(held.traffic, watch.traffic, watch.schedule.now)
}

fn without(holds: Holds, callsign: Text) -> Holds {
  claim every other: Text {
    result.get(other) == if other == callsign { none } else { holds.get(other) }
  }

  var rest = copy holds
  _ = rest.swap_remove(callsign)
  rest
}

// Leaving out the flight's hold, and keeping the rest, raises the advice's overload in the hour or
// a single sector's after it.
spec fn is_needed(watch: Watch, holds: Holds, callsign: Text) -> Bool {
  opaque
  watch.with_holds(holds) is some(held)
    and watch.with_holds(without(holds, callsign)) is some(rest)
    and (rest.forecast.flight_minutes_over(rest.advised)
        > held.forecast.flight_minutes_over(held.advised)
      or not later.adds_nothing(rest.traffic, held.traffic, watch.schedule.now))
}

fn outcome(watch: Watch, holds: Holds) -> Watch {
  watch.with_holds(holds) else panic("the search tried a hold that isn't allowed")
}

fn added_minutes(watch: Watch, holds: Holds, callsign: Str) -> Int {
  holds[callsign] - (watch.traffic.find(callsign)?.hold else panic("a held flight is known"))
}

// The needless hold that adds the most minutes. A tie goes to the first callsign.
fn most_needless(watch: Watch, holds: Holds) -> Text? {
  claim if result is none {
    every callsign, _ in holds { is_needed(watch, holds, callsign) }
  }

  held = outcome(watch, holds)
  for callsign in holds.keys().sorted_by(each => (-added_minutes(watch, holds, each), each[..])) {
    rest = outcome(watch, without(holds, callsign))
    if rest.advised_excess() <= held.advised_excess()
        and is_no_worse(rest.traffic, held.traffic, watch.now()) {
      return callsign
    }

    prove is_needed(watch, holds, callsign)
  }

  none
}

// Leaving out one hold can make another needed, or needless, so the rest are judged afresh.
fn without_needless(watch: Watch, take holds: Holds) -> Holds {
  claim every callsign, _ in result { is_needed(watch, result, callsign) }

  while most_needless(watch, holds) is some(callsign) { holds = without(holds, callsign) }
  holds
}

fn only(callsign: Text, hold: Hold) -> Holds {
  claim every other: Text {
    result.get(other) == if other == callsign { hold } else { none }
  }

  Map.of_pairs([(callsign, hold)])
}

// This hold, by itself, either isn't allowed or doesn't help.
spec fn is_no_use(watch: Watch, callsign: Text, hold: Hold) -> Bool {
  opaque
  not (watch.with_holds(only(callsign, hold)) is some(held) and helps(held, watch))
}

spec fn has_no_useful_hold(watch: Watch) -> Bool {
  every flight in watch.traffic.flights {
    every hold in flight.hold + 1..=20 { is_no_use(watch, flight.callsign, hold) }
  }
}

// The one hold that removes the most for each added minute. Unlike the search, this works out the
// advice again for each hold, so it finds those that help only if the advice regroups.
fn best_single_hold(watch: Watch) -> Holds? {
  claim if result is none { has_no_useful_hold(watch) }

  overload = watch.advised_excess()
  if overload == 0 { return none }

  flights = holdable_flights(watch)
  var best: Step? = none
  for position, flight in flights {
    invariant best is not none or every tried in flights[..position] {
      every hold in tried.hold + 1..=20 { is_no_use(watch, tried.callsign, hold) }
    }

    for hold in flight.hold + 1..=longest_hold {
      invariant best is not none
        or every shorter in flight.hold + 1..hold { is_no_use(watch, flight.callsign, shorter) }

      held = outcome(watch, only(flight.callsign, hold))
      step = Step { position, added: hold - flight.hold, removed: overload - held.advised_excess() }
      if step.beats(best) and is_no_worse(held.traffic, watch.traffic, watch.now()) { best = step }
    }
  }

  step = try best
  flight = flights[step.position]
  only(flight.callsign, flight.hold + step.added)
}

// The new and longer holds to suggest, or none if no single hold helps.
pub fn suggest(watch: Watch) -> Holds? {
  claim if result is some(holds) { watch.with_holds(holds) is some(held) and helps(held, watch) }

  // No flight is held for nothing.
  claim if result is some(holds) {
    every callsign, _ in holds { is_needed(watch, holds, callsign) }
  }

  // There's none only when no single new or longer hold would help.
  claim if result is none { has_no_useful_hold(watch) }

  var picks = search(watch)
  if picks.is_empty() { picks = try best_single_hold(watch) }

  holds = without_needless(watch, picks)
  held = outcome(watch, holds)
  if held.advised_excess() >= watch.advised_excess()
      or not is_no_worse(held.traffic, watch.traffic, watch.now()) {
    panic("the search suggested holds that don't help")
  }

  holds
}
