// Why no plan has less overload than the advice. `least_over` is a lower bound for every workable
// plan, and the search's claims show that its own plan meets that bound.
part of advice

spec fn end_of(hour: Forecast) -> Int { hour.start + hour.counts.size }

// The overload from minute `from` up to `to`, if one grouping is worked throughout.
spec fn steady_over(hour: Forecast, grouping: Grouping, from: Int, to: Int) -> Int {
  range_list(from, min(to, end_of(hour))).sum(minute => hour.flights_over(grouping, minute))
}

// The overload from minute `from` up to `to`, if `changes` follow `first`.
spec fn planned_over(
  hour: Forecast,
  changes: [Change],
  first: Grouping,
  from: Int,
  to: Int,
) -> Int {
  range_list(from, min(to, end_of(hour)))
    .sum(minute => hour.flights_over(worked_at(changes, first, minute), minute))
}

// The least overload from `minute` to the end of the hour, if `current` was worked before it.
spec fn least_over(hour: Forecast, staff: Int, minute: Int, current: Grouping) -> Int {
  least_among(hour, staff, minute, current, Grouping.all.size)
}

// The same, if a change at `minute` can only be to one of the first so many groupings.
spec fn least_among(
  hour: Forecast,
  staff: Int,
  minute: Int,
  current: Grouping,
  choices: Int,
) -> Int {
  opaque

  decreases (max(end_of(hour) - minute, 0), max(choices, 0))
  claim if minute >= end_of(hour) { result == 0 }

  if minute >= end_of(hour) { return 0 }

  all = Grouping.all.size
  next = Grouping.all.get(choices - 1)
    else return steady_over(hour, current, minute, minute + 1)
      + least_among(hour, staff, minute + 1, current, all)
  others = least_among(hour, staff, minute, current, choices - 1)
  if next == current or next.controllers() > staff { return others }

  until = minute + handover_minutes
  min(others, steady_over(hour, next, minute, until) + least_among(hour, staff, until, next, all))
}

// The same, if `next` is chosen for `minute`.
spec fn least_over_by(
  hour: Forecast,
  staff: Int,
  minute: Int,
  current: Grouping,
  next: Grouping,
) -> Int {
  until = minute + if next == current { 1 } else { handover_minutes }
  steady_over(hour, next, minute, until) + least_over(hour, staff, until, next)
}

spec fn is_exact(remaining: Remaining, hour: Forecast, staff: Int) -> Bool {
  every key, cost in remaining { cost.excess == least_over(hour, staff, key.0, key.1) }
}

proof fn least_is_by_best_move(hour: Forecast, staff: Int, minute: Int, current: Grouping) {
  require minute < end_of(hour)
  claim every next: Grouping {
    if next == current or next.controllers() <= staff {
      least_over(hour, staff, minute, current) <= least_over_by(hour, staff, minute, current, next)
    }
  }

  claim any next: Grouping {
    (next == current or next.controllers() <= staff)
      and least_over(hour, staff, minute, current)
        == least_over_by(hour, staff, minute, current, next)
  }

  least_is_among(hour, staff, minute, current, Grouping.all.size)
}

proof fn least_is_among(hour: Forecast, staff: Int, minute: Int, current: Grouping, choices: Int) {
  require minute < end_of(hour), 0 <= choices <= Grouping.all.size

  spec least = least_among(hour, staff, minute, current, choices)
  claim every next: Grouping {
    if next == current or Int(next) < choices and next.controllers() <= staff {
      least <= least_over_by(hour, staff, minute, current, next)
    }
  }

  claim any next: Grouping {
    (next == current or next.controllers() <= staff)
      and least == least_over_by(hour, staff, minute, current, next)
  }

  unfold least_among(hour, staff, minute, current, choices)
  if choices > 0 { least_is_among(hour, staff, minute, current, choices - 1) }
}

// No plan does better than `least_over`, from any minute on.
proof fn is_lower_bound(
  hour: Forecast,
  staff: Int,
  changes: [Change],
  first: Grouping,
  earliest: Int,
  minute: Int,
) {
  require is_workable(changes, staff, earliest)
  decreases end_of(hour) - minute
  claim least_over(hour, staff, minute, worked_at(changes, first, minute - 1))
    <= planned_over(hour, changes, first, minute, end_of(hour))

  if minute >= end_of(hour) { return }

  current = worked_at(changes, first, minute - 1)
  next = worked_at(changes, first, minute)
  until = minute + if next == current { 1 } else { handover_minutes }

  // A new grouping comes from a change at this minute, so no other can follow for a whole handover.
  prove next == current or changes.any(change => change.at == minute and change.grouping == next)
  prove every held in minute..until { worked_at(changes, first, held) == next }
  prove planned_over(hour, changes, first, minute, until) == steady_over(hour, next, minute, until)
  least_is_by_best_move(hour, staff, minute, current)
  is_lower_bound(hour, staff, changes, first, earliest, until)
}

// A move at `minute` adds its own overload, and leaves the earlier minutes' as it was.
proof fn adds_move(
  hour: Forecast,
  before: [Change],
  after: [Change],
  first: Grouping,
  from: Int,
  minute: Int,
  until: Int,
  next: Grouping,
) {
  require from <= minute <= until
  require every earlier in from..minute {
    worked_at(after, first, earlier) == worked_at(before, first, earlier)
  }

  require every held in minute..until { worked_at(after, first, held) == next }
  claim planned_over(hour, after, first, from, until)
    == planned_over(hour, before, first, from, minute) + steady_over(hour, next, minute, until)

  prove planned_over(hour, after, first, from, minute)
    == planned_over(hour, before, first, from, minute)
}

// Two schedules that start alike can differ only from the earliest change on, where one that meets
// the bound can't be beaten.
proof fn is_unbeaten(hour: Forecast, best: Schedule, other: Schedule, earliest: Int) {
  require hour.start == best.now and earliest == earliest_spec(best.handover, best.now)
  require starts_like(other, best)
  require planned_over(hour, best.booked, best.committed(), earliest, end_of(hour))
    == least_over(hour, best.staff, earliest, best.committed())
  claim hour.flight_minutes_over(best) <= hour.flight_minutes_over(other)

  splits_at_earliest(hour, best, earliest)
  splits_at_earliest(hour, other, earliest)
  is_lower_bound(hour, other.staff, other.booked, other.committed(), earliest, earliest)
}

proof fn splits_at_earliest(hour: Forecast, plan: Schedule, earliest: Int) {
  require hour.start == plan.now and earliest == earliest_spec(plan.handover, plan.now)
  claim hour.flight_minutes_over(plan)
    == range_list(hour.start, min(earliest, end_of(hour)))
        .sum(minute => hour.flights_over(plan.worked_at(minute), minute))
      + planned_over(hour, plan.booked, plan.committed(), earliest, end_of(hour))
}
