import ./helpers { route_of }

// It's in WH from 00:01:00, crosses into NH at 00:02:30, and is gone at 00:04:00.
fn eastbound(delay: Second = 0) -> Route {
  route_of([(60 + delay, 91, 100, 350), (240 + delay, 109, 100, 350)])
}

fn first_minutes(traffic: Traffic, block: Block) -> List<Size> {
  List.filled_by(6, minute => traffic.occupancy(block, minute))
}

test "a flight that crosses an internal border counts once in the combined block" {
  var traffic = Traffic.new()
  traffic.file("ONE", eastbound())
  expect first_minutes(traffic, :west_high) == [0, 1, 1, 0, 0, 0]
  expect first_minutes(traffic, :north_high) == [0, 0, 1, 1, 0, 0]
  expect first_minutes(traffic, each(:northwest, :whole)) == [0, 1, 1, 1, 0, 0]
  expect first_minutes(traffic, :south) == [0, 0, 0, 0, 0, 0]
}

test "a flight that climbs and comes back down within a minute counts once" {
  var traffic = Traffic.new()
  traffic.file("ONE", route_of([(0, 10, 10, 240), (30, 13, 10, 250), (60, 16, 10, 240)]))
  expect traffic.occupancy(each(:west_low, :west_high, :west), 0) == 1
}

test "a new route replaces the old one, and a cancellation removes only its own flight" {
  var traffic = Traffic.new()
  traffic.file("ONE", eastbound())
  traffic.file("TWO", eastbound())
  traffic.file("ONE", eastbound(delay: 120))
  expect first_minutes(traffic, :whole) == [0, 1, 1, 2, 1, 1]

  traffic.cancel("TWO")
  traffic.cancel("UNKNOWN")
  expect traffic.flights_in(:whole, 3).map(flight => flight.callsign) == ["ONE"]
}

test "a flight is forgotten only once it no longer counts" {
  var traffic = Traffic.new()
  traffic.file("ONE", eastbound())
  traffic.file("TWO", eastbound(delay: 1))
  traffic.forget_finished(4)
  expect traffic.flights.map(flight => flight.callsign) == ["TWO"]
}

// It leaves Westport at `time`, and is in WL until it lands three minutes later.
fn departure(time: Second) -> Route { route_of([(time, 40, 70, 0), (time + 180, 50, 70, 0)]) }

fn holding(traffic: Traffic, callsign: Text, hold: Hold, now: Minute) -> Traffic? {
  traffic.with_holds(Map.of_pairs([(callsign, hold)]), now)
}

test "a held flight counts once, that much later, and a release puts it back" {
  var traffic = Traffic.new()
  traffic.file("ONE", departure(60))
  traffic.file("TWO", departure(0))
  held = holding(traffic, "ONE", 2, -10) else panic("it's allowed")
  expect first_minutes(traffic, :west_low) == [1, 2, 2, 1, 0, 0]
  expect first_minutes(held, :west_low) == [1, 1, 1, 1, 1, 1]
  expect holding(held, "ONE", 0, -10) == traffic
}

test "both take-offs need ten minutes' notice, to the second" {
  var traffic = Traffic.new()
  traffic.file("ONE", departure(600))
  traffic.file("TWO", departure(599))
  expect holding(traffic, "TWO", 20, 0) is none

  held = holding(traffic, "ONE", 5, 0) else panic("it's allowed")
  expect holding(held, "ONE", 3, 3) is not none and holding(held, "ONE", 2, 3) is none
  expect holding(held, "ONE", 20, 5) is not none and holding(held, "ONE", 20, 6) is none
}

test "a set of holds is refused whole if one is for a flight that's unknown or from outside" {
  var traffic = Traffic.new()
  traffic.file("ONE", departure(6000))
  traffic.file("OVER", eastbound(delay: 6000))
  holds: Holds = Map.of_pairs([("ONE", 5), (each("OVER", "UNKNOWN"), 5)])
  expect traffic.with_holds(holds, 0) is none
}
