import random
import ./airspace { Sector }
import ./helpers { Load, forecast_of, load }

fn advised(loads: [Load], plan: Schedule) -> List<(Minute, Grouping)> {
  recommend(forecast_of(loads), plan).booked.map(change => (change.at, change.grouping))
}

fn Schedule.changed(self, from: Minute, grouping: Grouping) -> Schedule {
  @with_change(from, grouping) else panic("there are too few controllers")
}

// Too much for ALL or NORTHWEST, but not for WEST and EAST.
fn rush(from: helpers.LoadMinute, to: helpers.LoadMinute) -> List<Load> {
  [load(:west_high, 10, from, to), load(:north_high, 10, from, to)]
}

test "a quiet hour needs no change" {
  expect advised([load(:west_low, 5, 0, 60)], Schedule.new(0, 6)).is_empty()
}

test "a block is split for a rush, with no more controllers than it takes, and combined afterward" {
  expect advised(rush(20, 35), Schedule.new(0, each(2, 6))) == [(20, :west_apart), (35, :combined)]
}

test "a short lull isn't worth two handovers" {
  expect advised(rush(20, 30) + rush(42, 60), Schedule.new(0, 2)) == [(20, :west_apart)]
}

test "an overload that comes too soon doesn't shorten the handover" {
  expect advised(rush(3, 60), Schedule.new(0, 2)) == [(10, :west_apart)]
}

test "a lone controller is never told to split" {
  expect advised(rush(20, 60), Schedule.new(0, 1)).is_empty()
}

test "a wrong booking is replaced, but a handover that has begun is finished first" {
  var plan = Schedule.new(-5, 2).changed(10, :south_apart)
  for _ in 0..5 { plan.advance() }
  expect advised(rush(0, 60), plan) == [(10, :west_apart)]

  plan = Schedule.new(-5, 2).changed(5, :south_apart)
  for _ in 0..5 { plan.advance() }
  expect advised(rush(0, 60), plan) == [(15, :west_apart)]
}

test "a booking that's a little early is kept, and one that's a minute late isn't" {
  expect advised(rush(20, 60), Schedule.new(0, 2).changed(17, :west_apart)) == [(17, :west_apart)]
  expect advised(rush(20, 60), Schedule.new(0, 2).changed(21, :west_apart)) == [(20, :west_apart)]
}

// The least overload from `minute` on, found by trying every plan. `current` can't be changed
// before the minute `free`.
fn least_overload(hour: Forecast, staff: Int, minute: Int, current: Grouping, free: Int) -> Int {
  if minute == hour.counts.size { return 0 }

  over = current.blocks.sum(block => max(hour.counts[minute][Int(block)] - block.capacity, 0))
  var least = over + least_overload(hour, staff, minute + 1, current, free)
  if minute < free { return least }

  for next in Grouping.all {
    if next != current and next.blocks.size <= staff {
      least = min(least, least_overload(hour, staff, minute, next, minute + 10))
    }
  }

  least
}

test "no plan has less overload than the recommended one" {
  staff: Staff = each(1..=6)
  var rng = random.stream(staff, each(0..12)), loads = List<Load>()
  for _ in 0..16 {
    from = rng.below(34)
    loads.push(load(Sector.all[rng.below(6)], rng.between(3, 10), from, from + rng.between(1, 14)))
  }

  // This is long enough for three changes.
  hour = forecast_of(loads, minutes: 34)
  expect hour.total_excess(recommend(hour, Schedule.new(0, staff)))
    == least_overload(hour, staff, 0, :combined, 10)
}
