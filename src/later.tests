import ./helpers { route_of }

// So many flights are in WL from minute `from` up to minute `to`.
fn add_flights(edit known: Traffic, flights: Int, from: Minute, to: Minute) {
  for _ in 0..flights {
    known.file("F{known.flights.size}", route_of([
      (from * 60, 10, 10, 100),
      (to * 60, 90, 10, 100),
    ]))
  }
}

test "the later overload starts where the hour ends, and runs to the last flight's last minute" {
  var known = Traffic.new()
  expect total_excess(known, 0) == 0

  add_flights(edit known, 12, 50, 63)
  expect total_excess(known, 0) == 2 * 3 and total_excess(known, 3) == 0

  add_flights(edit known, 11, 500, 504)
  expect total_excess(known, 0) == 2 * 3 + 4
}
