import random
import ./airspace { Block, Sector }
import ./helpers { Load, forecast_of, load }

fn advised(loads: [Load], plan: Schedule) -> List<(Minute, Grouping)> {
  recommend(forecast_of(loads), plan).booked.map(change => (change.at, change.grouping))
}

fn Schedule.changed(self, from: Minute, grouping: Grouping) -> Schedule {
  @with_change(from, grouping) else panic("there are too few controllers")
}

// Too much for ALL or NORTHWEST, but not for WEST and EAST.
fn rush(from: helpers.LoadMinute, to: helpers.LoadMinute) -> List<Load> {
  [load(:west_high, 10, from, to), load(:north_high, 10, from, to)]
}

test "a quiet hour needs no change" {
  expect advised([load(:west_low, 5, 0, 60)], Schedule.new(0, 6)).is_empty()
}

test "a block is split for a rush, with no more controllers than it takes, and combined afterward" {
  expect advised(rush(20, 35), Schedule.new(0, each(2, 6))) == [(20, :west_apart), (35, :combined)]
}

test "a short lull isn't worth two handovers" {
  expect advised(rush(20, 30) + rush(42, 60), Schedule.new(0, 2)) == [(20, :west_apart)]
}

test "an overload that comes too soon doesn't shorten the handover" {
  expect advised(rush(3, 60), Schedule.new(0, 2)) == [(10, :west_apart)]
}

test "a lone controller is never told to split" {
  expect advised(rush(20, 60), Schedule.new(0, 1)).is_empty()
}

test "a wrong booking is replaced, but a handover that has begun is finished first" {
  var plan = Schedule.new(-5, 2).changed(10, :south_apart)
  for _ in 0..5 { plan.advance() }
  expect advised(rush(0, 60), plan) == [(10, :west_apart)]

  plan = Schedule.new(-5, 2).changed(5, :south_apart)
  for _ in 0..5 { plan.advance() }
  expect advised(rush(0, 60), plan) == [(15, :west_apart)]
}

test "a booking that's a little early is kept, and one that's a minute late isn't" {
  expect advised(rush(20, 60), Schedule.new(0, 2).changed(17, :west_apart)) == [(17, :west_apart)]
  expect advised(rush(20, 60), Schedule.new(0, 2).changed(21, :west_apart)) == [(20, :west_apart)]
}

// `counts` has one minute's flights in each block.
fn flights_over(grouping: Grouping, counts: [Size]) -> Int {
  var total = 0
  for block in grouping.blocks {
    var most = 0
    for i, inner in Block.all {
      if block.contains(inner) { most = max(most, counts[i] - inner.capacity) }
    }

    total += most
  }

  total
}

// The least overload from `minute` on, found by trying every plan. `current` can't be changed
// before the minute `free`.
fn least_overload(hour: Forecast, staff: Int, minute: Int, current: Grouping, free: Int) -> Int {
  if minute == hour.counts.size { return 0 }

  over = flights_over(current, hour.counts[minute])
  var least = over + least_overload(hour, staff, minute + 1, current, free)
  if minute < free { return least }

  for next in Grouping.all {
    if next != current and next.blocks.size <= staff {
      least = min(least, least_overload(hour, staff, minute, next, minute + 10))
    }
  }

  least
}

fn random_forecast(edit rng: random.Rng, minutes: Size, load_count: Size) -> Forecast {
  var loads = List<Load>()
  for _ in 0..load_count {
    (from, sector, flights) = (rng.below(minutes), Sector.all[rng.below(6)], rng.between(3, 10))
    loads.push(load(sector, flights, from, min(from + rng.between(1, 14), 60)))
  }

  forecast_of(loads, minutes)
}

test "no plan has less overload than the recommended one" {
  staff: Staff = each(1..=6)
  var rng = random.stream(staff, each(0..12))

  // This is long enough for three changes.
  (hour, plan) = (random_forecast(edit rng, 34, 16), Schedule.new(0, staff))
  least = least_overload(hour, staff, 0, :combined, 10)
  expect hour.total_excess(recommend(hour, plan)) == least
  expect least_overload_forward(hour, plan) == least
}

// The least overload again, quickly enough for a whole hour. Unlike the advice's search, this goes
// forward a minute at a time. It keeps the best total for each grouping, and for each number of
// minutes until that could be changed.
fn least_overload_forward(hour: Forecast, plan: Schedule) -> Int {
  var totals = Map.of_pairs([((plan.open, (plan.handover?.at else plan.now) + 10 - plan.now), 0)])
  for ahead, counts in hour.counts {
    var next_totals = Map<(Grouping, Int), Int>()
    for (current, wait), total in totals {
      var moves: List<(Grouping, Int)> = [(current, max(wait - 1, 0))]
      if plan.handover is some(change) and change.at == plan.now + ahead {
        moves[0].0 = change.grouping
      }

      for next in Grouping.all {
        if wait == 0 and next.blocks.size <= plan.staff { moves.push((next, 9)) }
      }

      for move in moves {
        reached = total + flights_over(move.0, counts)
        next_totals[move] = min(reached, next_totals.get(move) else reached)
      }
    }

    totals = next_totals
  }

  totals.values().min() else panic("there's always a plan")
}

// A schedule at minute 0, whose manager has been booking at random for half an hour.
fn random_schedule(edit rng: random.Rng, staff: Staff) -> Schedule {
  choices = airspace.groupings_for(staff)
  var plan = Schedule.new(-30, staff)
  while plan.now < 0 {
    if rng.chance(0.2) {
      plan = plan.changed(plan.now + rng.below(60), choices[rng.below(choices.size)])
    }

    plan.advance()
  }

  plan
}

test "the advice has the least overload in a whole hour, whatever is open, booked or under way" {
  set_time_limit(120s)
  staff: Staff = each(2..=6)
  var rng = random.new(staff), plans = List<Schedule>()
  for _ in 0..40 {
    (hour, plan) = (random_forecast(edit rng, 60, 28), random_schedule(edit rng, staff))
    expect hour.total_excess(recommend(hour, plan)) == least_overload_forward(hour, plan)
    plans.push(plan)
  }

  expect plans.any(plan => plan.open != :combined and plan.handover is none)
  expect plans.any(
    plan => plan.open != :combined and plan.handover is not none and plan.booked.size > 1
  )
}
