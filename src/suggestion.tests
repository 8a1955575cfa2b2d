import ./airways { Exercise }
import ./helpers { holding }
import ./schedule { Staff }
import ./traffic { Traffic }

fn suggested(watch: Watch) -> List<(Text, Int)> {
  holds = suggest(watch) else return []
  holds.map((callsign, hold) => (callsign, Int(hold))).sorted()
}

test "the suggested holds clear the first exercise, and then there's nothing to add" {
  watch = Watch.new(1, 4)
  expect suggested(watch) == [("KES2607", 3), ("KES4292", 9), ("SKU7762", 3)]

  held = try watch.with_holds(try suggest(watch))
  expect held.advised_excess() == 0 and suggest(held) is none
}

test "no hold is suggested that pushes overload past the hour" {
  expect suggested(Watch.new(18, 4)) == [("HRN6958", 6), ("PFN5873", 10), ("SKU6202", 3)]
  expect suggest(Watch.new(4, 4)) is none and Watch.new(4, 4).advised_excess() == 27
}

// The rest is a plain model of the search. It delays each route for real, and adds up the whole
// outlook again for every hold that it tries.

// This is longer than any flight is known before it ends, with its hold.
const modeled_minutes = 200

// A count for each minute and block.
type Table = List<List<Int>>

fn table_of(known: Traffic, now: Minute) -> Table {
  List.filled_by(
    modeled_minutes,
    ahead => Block.all.map(block => Int(known.occupancy(block, now + ahead))),
  )
}

// Each minute ahead and block in which the flight would count with this hold.
fn cells_of(flight: Flight, hold: Int, now: Minute) -> List<(Int, Int)> {
  var alone = Traffic.new(), cells = List<(Int, Int)>()
  route = flight.filed.delayed(hold)
  alone.file(flight.callsign, route)
  for minute in route.span().start / 60..=route.span().end / 60 {
    for block in Block.all {
      if alone.occupancy(block, minute) == 1 { cells.push((minute - now, Int(block))) }
    }
  }

  cells
}

// For each minute of the hour and block that's advised in it, the blocks whose capacity binds it.
fn worked_parts(watch: Watch) -> List<(Int, List<Block>)> {
  var worked = List<(Int, List<Block>)>()
  for ahead in 0..60 {
    for block in watch.advised.grouping_at(watch.now() + ahead).blocks {
      worked.push(
        (ahead, Block.all.filter(inner => block.has(inner.first) and block.has(inner.last)))
      )
    }
  }

  worked
}

fn over_in_hour(table: Table, worked: [(Int, List<Block>)]) -> Int {
  worked.sum(((ahead, parts)) => {
    max(parts.map(part => table[ahead][Int(part)] - part.capacity).max() else 0, 0)
  })
}

fn is_raised_later(after: Table, before: Table) -> Bool {
  singles = Block.all.filter(block => block.first == block.last)
  any ahead in 60..modeled_minutes {
    singles.any(
      single => after[ahead][Int(single)] > max(before[ahead][Int(single)], single.capacity)
    )
  }
}

fn modeled_departures(watch: Watch) -> List<Flight> {
  watch.traffic.flights.filter(
    flight => flight.route.fixes[0].point.level == 0
      and flight.route.fixes[0].time >= (watch.now() + 10) * 60
  )
}

fn modeled_picks(watch: Watch) -> List<(Text, Int)> {
  (now, worked) = (watch.now(), worked_parts(watch))
  var table = table_of(watch.traffic, now), holds = Map<Text, Int>()
  var cells = Map<(Text, Int), List<(Int, Int)>>()
  flights = modeled_departures(watch)
  for flight in flights {
    for hold in flight.hold..=20 { cells[(flight.callsign, hold)] = cells_of(flight, hold, now) }
  }

  loop {
    var options = List<(F64, Int, Text, Int, Table)>()
    before = over_in_hour(table, worked)
    for flight in flights {
      present = holds.get(flight.callsign) else flight.hold
      for hold in present + 1..=20 {
        var tried = copy table
        for (ahead, block) in cells[(flight.callsign, present)] { tried[ahead][block] -= 1 }
        for (ahead, block) in cells[(flight.callsign, hold)] { tried[ahead][block] += 1 }
        (removed, added) = (before - over_in_hour(tried, worked), hold - present)
        if removed > 0 and not is_raised_later(tried, table) {
          options.push((-F64(removed) / F64(added), added, flight.callsign, hold, tried))
        }
      }
    }

    best = options.min_by(option => (option.0, option.1, option.2[..])) else break
    holds[best.2] = best.3
    table = best.4
  }

  holds.map((callsign, hold) => (callsign, hold)).sorted()
}

fn is_worse_later(after: Watch, before: Watch) -> Bool {
  is_raised_later(table_of(after.traffic, after.now()), table_of(before.traffic, before.now()))
}

fn modeled_single_hold(watch: Watch) -> List<(Text, Int)> {
  var options = List<(F64, Int, Text, Int)>()
  for flight in modeled_departures(watch) {
    for hold in flight.hold + 1..=20 {
      held = holding(watch, [(flight.callsign, hold)])
      (removed, added) = (watch.advised_excess() - held.advised_excess(), hold - flight.hold)
      if removed > 0 and not is_worse_later(held, watch) {
        options.push((-F64(removed) / F64(added), added, flight.callsign, hold))
      }
    }
  }

  best = options.min_by(option => (option.0, option.1, option.2[..])) else return []
  [(best.2, best.3)]
}

fn modeled(watch: Watch) -> List<(Text, Int)> {
  var holds = modeled_picks(watch)
  if holds.is_empty() { return modeled_single_hold(watch) }

  // The sort is stable, so equals stay in order of callsign.
  holds.sort_by(((callsign, hold)) => (watch.traffic.find(callsign)?.hold else 0) - hold)
  loop {
    held = holding(watch, holds)
    needless = holds.find_where(left_out => {
      rest = holding(watch, holds.filter(other => other != left_out))
      rest.advised_excess() <= held.advised_excess() and not is_worse_later(rest, held)
    })

    holds.remove(needless else return holds.sorted())
  }
}

test "the search agrees with a plain model, as the clock runs and its holds are set" {
  set_time_limit(120s)
  (exercise, staff): (Exercise, Staff) = each((0, 1), (2, 2), (3, 3), (5, 4), (6, 6), (18, 5))
  var watch = Watch.new(exercise, staff), found = 0
  for _ in 0..3 {
    expected = modeled(watch)
    expect suggested(watch) == expected
    found += expected.size

    if suggest(watch) is some(holds) { watch = try watch.with_holds(holds) }
    for _ in 0..9 { watch.advance() }
  }

  expect found > 0
}

// The second suggestion has a needless pick in exercise 41, and no picks at all in the others.
test "it agrees with the model when it's asked again and again, until it finds nothing" {
  set_time_limit(120s)
  var watch = Watch.new(each(14, 41, 56), 2), rounds = 0
  loop {
    holds = suggested(watch)
    expect holds == modeled(watch)
    if holds.is_empty() { break }

    watch = holding(watch, holds)
    rounds += 1
  }

  expect rounds >= 2
}
