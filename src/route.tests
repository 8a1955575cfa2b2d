import ./helpers { route_of }

fn visits_of(fixes: [(Int, Int, Int, Int)]) -> List<Text> {
  route_of(fixes).visits().map(visit => {
    (entry, exit) = (visit.entry, visit.exit)
    "{visit.sector.code} {entry.time} {entry.manner.title}, {exit.time} {exit.manner.title}"
  })
}

test "a level flight crosses from one sector straight into the next" {
  expect visits_of([(0, -10, 100, 350), (2600, 250, 100, 350)])
    == ["WH 100 crossing, 1100 crossing", "NH 1100 crossing, 2500 crossing"]
}

test "a departure climbs into the sector above, and an arrival descends out of it" {
  expect visits_of([(0, 10, 40, 0), (600, 60, 40, 300), (1400, 140, 40, 300), (2000, 200, 40, 0)])
    == [
      "WL 0 takeoff, 490 climbing",
      "WH 490 climbing, 1000 crossing",
      "SH 1000 crossing, 1511 descending",
      "SL 1511 descending, 2000 landing",
    ]
}

test "a passage says where it happens" {
  visits = route_of([(0, 10, 40, 0), (600, 70, 100, 300)]).visits()
  expect visits[1].entry.point == Point { east: 59, north: 89, level: 245 }
}

test "a flight that leaves a sector and comes back visits it twice" {
  expect visits_of([(0, 90, 40, 300), (200, 110, 40, 300), (400, 90, 40, 300)]) == [
    "WH 0 takeoff, 100 crossing",
    "SH 100 crossing, 301 crossing",
    "WH 301 crossing, 400 landing",
  ]
}

test "a flight along a border is in one sector, and one that passes by is in none" {
  expect visits_of([(0, 110, 80, 245), (100, 200, 80, 245)]) == ["NH 0 takeoff, 100 landing"]
  expect visits_of([(0, -10, 40, 460), (100, 250, 40, 460)]).is_empty()
  expect visits_of([(0, -30, 10, 300), (100, 10, -30, 300)]).is_empty()
}

// The steps between these put many fixes exactly on a border.
type Step = Int where -1 <= it <= 14
type LegLength = Int where 1 <= it <= 90
data Hop { length: LegLength, east: Step, north: Step, level: Step }

test "the visits agree with following the flight second by second" (
  first: Hop,
  second: Hop,
  rest: List<Hop>,
) {
  var fixes = List<(Int, Int, Int, Int)>(), arrival = -100
  hops: List<Hop> = [first, second]
  for hop in hops + rest {
    arrival += hop.length
    fixes.push((arrival, hop.east * 20, hop.north * 16, hop.level * 35))
  }

  flown = route_of(fixes)
  var followed = List<(Sector, Int, Int)>()
  for time in flown.span().start..flown.span().end {
    point = flown.point_at(time)
    sector = Sector.all.first_where(each => each.volume().has(point)) else continue
    if followed.last() is some(last) and last.0 == sector and last.2 == time {
      followed[followed.size - 1].2 += 1
    } else {
      followed.push((sector, time, time + 1))
    }
  }

  expect flown.visits().map(visit => (visit.sector, visit.entry.time, visit.exit.time)) == followed
}
