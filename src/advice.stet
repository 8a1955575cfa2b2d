// Recommends groupings for the coming hour. The search works back from the hour's end, so it weighs
// every sequence of changes that the staff and the handover time allow.
part proofs/advice

import ./airspace { Grouping }
import ./exercise_time { Minute }
import ./forecast { Forecast }
import ./schedule {
  Change, Schedule, Staff, earliest_spec, gives_notice, handover_minutes, is_workable, starts_like,
  worked_at,
}

// Overload is compared first, so no saving of effort can make up for it. `excess` is in
// flight-minutes, and `effort` in controller-minutes.
data Cost { excess: Int = 0, effort: Int = 0 }

Cost is Ordered

// This makes a split come a little before the overload, when there are controllers to spare.
const busy_block_effort = 3

// This stops a short lull from being worth two handovers.
const handover_effort = 12

fn Cost.plus(self, other: Cost) -> Cost {
  Cost { excess: @excess + other.excess, effort: @effort + other.effort }
}

fn minute_cost(hour: Forecast, grouping: Grouping, minute: Minute) -> Cost {
  busy_blocks = grouping.blocks.count(block => hour.is_busy(block, minute))
  Cost {
    excess: hour.grouping_excess(grouping, minute),
    effort: grouping.controllers() + busy_block_effort * busy_blocks,
  }
}

fn plan_cost(hour: Forecast, plan: Schedule) -> Cost {
  claim result.excess == hour.flight_minutes_over(plan)

  var cost = Cost { effort: handover_effort * plan.booked.size }
  for minute in hour.start..hour.end() {
    cost = cost.plus(minute_cost(hour, plan.grouping_at(minute), minute))
  }

  cost
}

// The least cost from a minute to the end of the hour, given the grouping that was worked before
// it.
type Remaining = Map<(Minute, Grouping), Cost>

// The least cost of the rest of the hour, if `next` follows `current` at `minute`.
fn move_cost(
  hour: Forecast,
  remaining: Remaining,
  minute: Minute,
  current: Grouping,
  next: Grouping,
) -> Cost {
  spec free = minute + if next == current { 1 } else { handover_minutes }
  claim if free < end_of(hour) { remaining.has((free, next)) }
  claim result.excess
    == steady_over(hour, next, minute, free)
      + if free < end_of(hour) { remaining[(free, next)].excess } else { 0 }

  // A new grouping is worked for at least as long as the handover to another would take.
  until = minute + if next == current { 1 } else { handover_minutes }
  var cost = Cost { effort: if next == current { 0 } else { handover_effort } }
  for worked in minute..min(until, hour.end()) {
    invariant cost.excess == steady_over(hour, next, minute, worked)

    cost = cost.plus(minute_cost(hour, next, worked))
  }

  if until < hour.end() { cost.plus(remaining[(until, next)]) } else { cost }
}

fn best_move(
  hour: Forecast,
  remaining: Remaining,
  staff: Staff,
  minute: Minute,
  current: Grouping,
) -> Grouping {
  proved require is_exact(remaining, hour, staff) and minute < end_of(hour)

  claim result == current or result.controllers() <= staff
  claim least_over_by(hour, staff, minute, current, result)
    == least_over(hour, staff, minute, current)

  var best = current, least = move_cost(hour, remaining, minute, current, current)
  for tried, next in Grouping.all {
    invariant least.excess == least_over_by(hour, staff, minute, current, best)
    invariant least.excess <= least_over_by(hour, staff, minute, current, current)
    invariant every other in Grouping.all[..tried] {
      other.controllers() > staff
        or least.excess <= least_over_by(hour, staff, minute, current, other)
    }

    if next.controllers() > staff { continue }
    cost = move_cost(hour, remaining, minute, current, next)
    if cost < least { (best, least) = (next, cost) }
  }

  proof least_is_by_best_move(hour, staff, minute, current)
  best
}

fn remaining_costs(hour: Forecast, staff: Staff, earliest: Minute) -> Remaining {
  claim is_exact(result, hour, staff)

  var remaining: Remaining = Map()
  for minute in reverse earliest..hour.end() {
    invariant is_exact(remaining, hour, staff)

    for current in airspace.groupings_for(staff) {
      next = best_move(hour, remaining, staff, minute, current)
      remaining[(minute, current)] = move_cost(hour, remaining, minute, current, next)
    }
  }

  remaining
}

fn best_changes(
  hour: Forecast,
  staff: Staff,
  earliest: Minute,
  committed: Grouping,
) -> List<Change> {
  claim is_workable(result, staff, earliest)
  claim planned_over(hour, result, committed, earliest, end_of(hour))
    == least_over(hour, staff, earliest, committed)

  remaining = remaining_costs(hour, staff, earliest)
  var changes = List<Change>(), minute = earliest, current = committed
  while minute < hour.end() {
    invariant every change in changes { change.at + handover_minutes <= minute }
    invariant current == (changes.last()?.grouping else committed)
    invariant planned_over(hour, changes, committed, earliest, minute)
        + least_over(hour, staff, minute, current)
      == least_over(hour, staff, earliest, committed)

    spec (earlier, from) = (changes, minute)
    next = best_move(hour, remaining, staff, minute, current)
    if next == current {
      minute += 1
    } else {
      changes.push(Change { at: minute, grouping: next })
      current = next
      minute += handover_minutes
    }

    proof adds_move(hour, earlier, changes, committed, earliest, from, minute, next)
  }

  changes
}

// The schedule with the least overload. That's `plan` itself if it has no more overload and hardly
// more effort, so the manager isn't asked to rebook for every small update.
pub fn recommend(hour: Forecast, plan: Schedule) -> Schedule {
  require hour.start == plan.now

  // It never needs more controllers than are available, or less notice than a handover takes.
  claim every minute: Minute { result.grouping_at(minute).blocks.size <= plan.staff }
  claim every change in result.booked { change.at - plan.now >= handover_minutes }
  claim gives_notice(result, plan)

  // Neither `plan` nor anything else that could be booked does better, so what it leaves is
  // unavoidable.
  claim every other: Schedule {
    if starts_like(other, plan) {
      hour.flight_minutes_over(result) <= hour.flight_minutes_over(other)
    }
  }

  best = plan.rebooked(best_changes(hour, plan.staff, plan.earliest(), plan.committed()))
  prove every other: Schedule {
    if starts_like(other, plan) {
      hour.flight_minutes_over(best) <= hour.flight_minutes_over(other)
    }
  } by {
    is_unbeaten(hour, best, other, plan.earliest())
  }

  is_worth_it = plan_cost(hour, best).plus(Cost { effort: handover_effort }) < plan_cost(hour, plan)
  if is_worth_it { best } else { plan }
}
