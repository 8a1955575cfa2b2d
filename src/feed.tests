import ./airspace { Point }
import ./route { Fix }
import ./traffic { Holds }

fn updates_of(exercise: Exercise, minutes: Int) -> List<Update> {
  var known = Traffic.new(), updates = List<Update>()
  for now in 0..minutes { updates.append(receive(edit known, exercise, now)) }
  updates
}

test "an exercise repeats exactly, and differs from the next" {
  expect updates_of(1, 60) == updates_of(1, 60)
  expect updates_of(1, 60) != updates_of(2, 60)
}

test "every kind of update turns up" {
  updates = updates_of(1, 480)
  for kind in ["filed for", "filed late", "delayed", "canceled", "cleared to", "given a direct"] {
    expect updates.any(update => update.news.starts_with(kind))
  }
}

test "no update takes another flight's callsign, or changes where a flight has already been" {
  exercise: Exercise = each(0, 1, 4_294_967_295)
  var known = Traffic.new()
  for now in 0..1500 {
    before = Map.of(known.flights, flight => (flight.callsign, flight.route))
    for update in receive(edit known, exercise, now) {
      expect before.has(update.callsign) != update.news.starts_with("filed")
      earlier = before.get(update.callsign) else continue
      for time in earlier.span().start..=now * 60 by 30 {
        expect update.route is some(amended) and amended.point_at(time) == earlier.point_at(time)
      }
    }

    expect known.flights.size < 300
  }
}

fn routes_of(known: Traffic) -> Map<Text, Route> {
  Map.of(known.flights, flight => (flight.callsign, flight.route))
}

// The news that would be true of this change to a route, if there's any.
fn news_of(before: Route, after: Route?) -> Text? {
  amended = after else return "canceled"
  (planned, points) = (before.fixes.map(fix => fix.point), amended.fixes.map(fix => fix.point))
  delay = (amended.span().start - before.span().start) / 60
  if delay > 0
      and amended.fixes == before.fixes.map(fix => Fix { ..fix, time: fix.time + delay * 60 }) {
    return "delayed {delay} min"
  }

  for i in 1..planned.size - 1 {
    (earlier, later) = (planned[..i], planned[i + 1..])
    if points == earlier + later { return "given a direct route" }
    cleared = Point { ..planned[i], level: points[i].level }
    if cleared != planned[i] and points == earlier + [cleared] + later {
      return "cleared to FL{cleared.level}"
    }
  }

  none
}

test "each update does to the traffic what its news says, and nothing else changes" {
  exercise: Exercise = each(0, 1, 4_294_967_295)
  var known = Traffic.new(), expected = Map<Text, Route>(), kinds = Set<Text>()
  for now in 0..480 {
    for update in receive(edit known, exercise, now) {
      kinds.add(update.news.cut(' ').0)
      if expected.swap_remove(update.callsign) is some(before) {
        expect news_of(before, update.route) == update.news
      } else {
        expect update.route is some(filed)
          and update.news.ends_with(" for {minute_text(filed.span().start / 60)}")
      }

      if update.route is some(announced) { expected[update.callsign] = announced }
    }

    expected.retain((_, flown) => flown.span().end > now * 60)
    expect routes_of(known) == expected
  }

  expect kinds.keys().sorted() == ["canceled", "cleared", "delayed", "filed", "given"]
}

// Gives about one in ten of the departures a hold of any length that's allowed.
fn random_holds(edit rng: Rng, known: Traffic, now: Minute) -> Holds {
  var holds: Holds = Map()
  for flight in known.flights {
    hold = rng.below(21)
    if rng.chance(0.1) and flight.allows(hold, now) { holds[flight.callsign] = hold }
  }

  holds
}

test "whatever is held, the updates are the same, and each flight is that far behind its route" {
  exercise: Exercise = each(0, 1, 4_294_967_295)
  var known = Traffic.new(), unheld = Traffic.new(), rng = random.new(exercise)
  var filed = Map<Text, Route>(), holds = Map<Text, Int>(), met = Set<Text>()
  for now in 0..360 {
    before = routes_of(known)
    updates = receive(edit known, exercise, now)
    expect updates == receive(edit unheld, exercise, now)
    for update in updates {
      (callsign, words) = (update.callsign, update.news.words().list())
      hold = holds.swap_remove(callsign) else 0
      if hold > 0 { met.add(words[0]) }

      _ = filed.swap_remove(callsign)
      filed[callsign] = update.route else continue
      delay = if words[0] == "delayed" { try words[1].to_int() } else { 0 }
      holds[callsign] = max(hold - delay, 0)

      // It hasn't changed where the held flight has really been.
      earlier = before.get(callsign) else continue
      for time in earlier.span().start..=now * 60 by 30 {
        expect known.find(callsign)?.route.point_at(time) == earlier.point_at(time)
      }
    }

    var flown = Map<Text, Route>()
    for callsign, route in filed {
      start = route.span().start + holds[callsign] * 60
      moved = timed_route(start, route.fixes.map(fix => fix.point))
      if moved.span().end > now * 60 { flown[callsign] = moved }
    }

    expect routes_of(known) == flown
    filed.retain((callsign, _) => flown.has(callsign))

    added = random_holds(edit rng, known, now)
    known = try known.with_holds(added, now)
    for callsign, hold in added { holds[callsign] = hold }
  }

  expect met.keys().sorted() == ["canceled", "cleared", "delayed", "given"]
}
