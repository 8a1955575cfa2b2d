fn updates_of(exercise: Exercise, minutes: Int) -> List<Update> {
  var known = Traffic.new(), updates = List<Update>()
  for now in 0..minutes { updates.append(receive(edit known, exercise, now)) }
  updates
}

test "an exercise repeats exactly, and differs from the next" {
  expect updates_of(1, 60) == updates_of(1, 60)
  expect updates_of(1, 60) != updates_of(2, 60)
}

test "every kind of update turns up" {
  updates = updates_of(1, 480)
  for kind in ["filed for", "filed late", "delayed", "canceled", "cleared to", "given a direct"] {
    expect updates.any(update => update.news.starts_with(kind))
  }
}

test "no update takes another flight's callsign, or changes where a flight has already been" {
  exercise: Exercise = each(0, 1, 4_294_967_295)
  var known = Traffic.new()
  for now in 0..1500 {
    before = Map.of(known.flights, flight => (flight.callsign, flight.route))
    for update in receive(edit known, exercise, now) {
      expect before.has(update.callsign) != update.news.starts_with("filed")
      earlier = before.get(update.callsign) else continue
      for time in earlier.span().start..=now * 60 by 30 {
        expect update.route is some(amended) and amended.point_at(time) == earlier.point_at(time)
      }
    }

    expect known.flights.size < 300
  }
}
