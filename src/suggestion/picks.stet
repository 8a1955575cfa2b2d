// Picks holds quickly, by taking the advised groupings as fixed. Each pick weighs every hold of
// every departure, so this keeps its own counts. The other stages use the preview's figures.
part of suggestion

// One minute's flights in each block, in the order of `Block.all`.
type Counts = [Int; Block.all.size]

const no_flights: Counts = [0; Block.all.size]

fn counts_by(count: fn(Block) -> Int) -> Counts {
  var counts = no_flights
  for block in Block.all { counts[Int(block)] = count(block) }
  counts
}

// `track` has the flight's own counts, for each minute from `take_off`.
data Departure { callsign: Text, hold: Int, take_off: Minute, track: List<Counts> }

fn Departure.of(flight: Flight) -> Departure {
  take_off = flight.take_off().floor_div(60)
  track = List.filled_by(
    flight.route.span().end.ceil_div(60) - take_off,
    flown => counts_by(block => if flight.is_in(block, take_off + flown) { 1 } else { 0 }),
  )
  Departure { callsign: flight.callsign, hold: flight.hold, take_off, track }
}

// It's in no block before its track or after it.
fn Departure.counts_at(self, minute: Minute) -> Counts {
  @track.get(minute - @take_off) else no_flights
}

// A minute's counts, once the departure has been held for `added` more minutes.
fn Departure.moved(self, counts: Counts, minute: Minute, added: Int) -> Counts {
  (was, will_be) = (@counts_at(minute), @counts_at(minute - added))
  counts_by(block => counts[Int(block)] - was[Int(block)] + will_be[Int(block)])
}

// `counts` has every minute from `now` that a hold could reach, and `advised` those of the hour.
data Workload { now: Minute, counts: List<Counts>, advised: List<Grouping> }

fn Workload.of(watch: Watch) -> Workload {
  (now, known) = (watch.now(), watch.traffic)
  Workload {
    now,
    counts: List.filled_by(
      known.empty_from(now) + longest_hold - now,
      ahead => counts_by(block => Int(known.occupancy(block, now + ahead))),
    ),
    advised: List.filled_by(
      watch.forecast.counts.size,
      ahead => watch.advised.grouping_at(now + ahead),
    ),
  }
}

// A block's excess is the largest of its own and its parts'.
fn block_excess(counts: Counts, block: Block) -> Int {
  var excess = 0
  for inner in Block.all {
    if block.contains(inner) { excess = max(excess, counts[Int(inner)] - inner.capacity) }
  }

  excess
}

// A preview counts overload by `Forecast.excess`, so the picks have to agree with it, or they might
// not help.
pub proof fn block_excess_matches_forecast(
  counts: Counts,
  hour: Forecast,
  block: Block,
  minute: Minute,
) {
  claim if every each: Block { counts[Int(each)] == hour.count(each, minute) } {
    block_excess(counts, block) == hour.excess(block, minute)
  }
}

// The flight-minutes that `added` more minutes of hold would remove from the hour. It's none if
// they'd raise a single sector's excess in any minute after it.
fn Workload.relief(self, departure: Departure, added: Int) -> Int? {
  var removed = 0
  for minute in departure.take_off..departure.take_off + departure.track.size + added {
    before = @counts[minute - @now]
    after = departure.moved(before, minute, added)
    if after == before { continue }

    if @advised.get(minute - @now) is some(grouping) {
      removed += grouping.blocks.sum(
        block => block_excess(before, block) - block_excess(after, block)
      )
    } else if Grouping.all_split.blocks.any(
      single => block_excess(after, single) > block_excess(before, single)
    ) {
      return none
    }
  }

  removed
}

// `position` is the departure's place in the list that it was picked from.
data Pick { position: Size, gain: Gain }

// A tie goes to the earlier of the departures.
fn Workload.best_pick(self, departures: [Departure]) -> Pick? {
  var best: Pick? = none
  for position, departure in departures {
    for added in 1..=longest_hold - departure.hold {
      gain = Gain { added, removed: @relief(departure, added) else continue }
      if gain.beats(best?.gain) { best = Pick { position, gain } }
    }
  }

  best
}

// Picks holds one at a time, under the groupings that are advised now.
fn pick_holds(watch: Watch) -> Holds {
  var workload = Workload.of(watch), holds: Holds = Map()
  var departures = holdable_flights(watch).map(flight => Departure.of(flight))
  while workload.best_pick(departures) is some(Pick { position, gain }) {
    edit departure = departures[position]
    for ahead, edit counts in workload.counts {
      counts = departure.moved(counts, watch.now() + ahead, gain.added)
    }

    departure.take_off += gain.added
    departure.hold += gain.added
    holds[departure.callsign] = departure.hold
  }

  holds
}
