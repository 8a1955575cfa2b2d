import ./helpers { route_of }

// So many flights are in WL from minute `from` up to minute `to`.
fn add_flights(edit known: Traffic, flights: Int, from: Minute, to: Minute) {
  for _ in 0..flights {
    known.file("F{known.flights.size}", route_of([
      (from * 60, 10, 10, 100),
      (to * 60, 90, 10, 100),
    ]))
  }
}

test "the later overload starts where the hour ends, and runs to the last flight's last minute" {
  var known = Traffic.new()
  expect total_excess(known, 0) == 0

  add_flights(edit known, 12, 50, 63)
  expect total_excess(known, 0) == 2 * 3 and total_excess(known, 3) == 0

  add_flights(edit known, 11, 500, 504)
  expect total_excess(known, 0) == 2 * 3 + 4
}

test "moving a sector's excess to another later minute is worse, though the total is the same" {
  var before = Traffic.new(), after = Traffic.new()
  add_flights(edit before, 11, 70, 73)
  add_flights(edit after, 11, 71, 74)
  expect total_excess(after, 0) == total_excess(before, 0) and not is_no_worse(after, before, 0)
  expect is_no_worse(before, before, 0) and is_no_worse(after, before, 14)
}
