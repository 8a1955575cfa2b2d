// Tells the overloads that a better plan would clear from those that are unavoidable.
import ./airspace { Block, Grouping }
import ./clock { Minute }
import ./forecast { Forecast }
import ./schedule { Schedule, gives_notice, handover_minutes }

// Why even the advice leaves an overload.
pub type Reason =
  | too_soon           // no handover can finish by then
  | needs_staff(Size)  // it would take this many controllers
  | too_busy           // every permitted grouping is overloaded
  | least_bad          // clearing it would cause at least as much overload at another time

pub type Verdict = clear | avoidable | unavoidable(Reason)

spec fn has_too_many(hour: Forecast, block: Block, minute: Minute) -> Bool {
  any inner: Block {
    block.contains(inner) and hour.count(inner, minute) > inner.capacity
  }
}

spec fn is_over_capacity(hour: Forecast, grouping: Grouping, minute: Minute) -> Bool {
  grouping.blocks.any(block => has_too_many(hour, block, minute))
}

fn is_overloaded(hour: Forecast, grouping: Grouping, minute: Minute) -> Bool {
  claim result == is_over_capacity(hour, grouping, minute)

  grouping.blocks.any(block => hour.excess(block, minute) > 0)
}

// Whether so many controllers could work this minute with no overload.
spec fn can_clear(hour: Forecast, controllers: Int, minute: Minute) -> Bool {
  any grouping: Grouping {
    grouping.blocks.size <= controllers and not is_over_capacity(hour, grouping, minute)
  }
}

// Every grouping gives some of the block's airspace to an overloaded controller.
spec fn is_hopeless(hour: Forecast, block: Block, minute: Minute) -> Bool {
  every grouping: Grouping {
    grouping.blocks.any(each => each.overlaps(block) and has_too_many(hour, each, minute))
  }
}

// What each reason tells the manager. Only one of them can be true of a minute.
spec fn explains(why: Reason, hour: Forecast, plan: Schedule, minute: Minute) -> Bool {
  has_time = minute >= (plan.handover?.at else plan.now) + handover_minutes
  match why {
    :too_soon => not has_time
    :needs_staff(needed) => has_time
      and needed > plan.staff
      and can_clear(hour, needed, minute)
      and not can_clear(hour, needed - 1, minute)
    :too_busy => has_time and every grouping: Grouping { is_over_capacity(hour, grouping, minute) }
    :least_bad => has_time and can_clear(hour, plan.staff, minute)
  }
}

// How one minute of `plan` stands, given the advice for the same hour.
pub fn verdict(hour: Forecast, plan: Schedule, advised: Schedule, minute: Minute) -> Verdict {
  // An overloaded minute is never called clear, whether or not anything can be done about it.
  claim (result is :clear) == not is_over_capacity(hour, plan.grouping_at(minute), minute)

  // Giving an overloaded controller more airspace never hides the overload.
  claim every inner: Block {
    if hour.count(inner, minute) > inner.capacity
        and plan.grouping_at(minute).blocks.any(block => block.contains(inner)) {
      result is not :clear
    }
  }

  // It's called unavoidable if there's no time to regroup, or no grouping for the staff clears it.
  claim if gives_notice(advised, plan) and minute < plan.now + handover_minutes {
    result is not :avoidable
  }

  claim if result is :avoidable {
    any grouping: Grouping {
      grouping.controllers() <= advised.staff and not is_over_capacity(hour, grouping, minute)
    }
  }

  // It's never called unavoidable if the advice clears it, and the reason that's given is true.
  claim if result is :unavoidable(why) {
    is_over_capacity(hour, advised.grouping_at(minute), minute)
      and explains(why, hour, advised, minute)
  }

  claim if result is :avoidable {
    not is_over_capacity(hour, advised.grouping_at(minute), minute)
  }

  if not is_overloaded(hour, plan.grouping_at(minute), minute) { return :clear }
  if not is_overloaded(hour, advised.grouping_at(minute), minute) { return :avoidable }
  :unavoidable(reason(hour, advised, minute))
}

// Why the advice leaves this minute overloaded.
pub fn reason(hour: Forecast, advised: Schedule, minute: Minute) -> Reason {
  claim explains(result, hour, advised, minute)

  if minute < advised.earliest() { return :too_soon }

  smallest = Grouping.all.first_where(grouping => not is_overloaded(hour, grouping, minute))
    else return :too_busy
  if smallest.controllers() > advised.staff {
    :needs_staff(smallest.controllers())
  } else {
    :least_bad
  }
}

// `block` is the minute's most overloaded, and has `excess` flights too many.
pub data Overload { minute: Minute, block: Block, excess: Int, reason: Reason }

// The overload is real, its figure and reason are right, and no block is worse in that minute.
spec fn is_accurate(report: Overload, hour: Forecast, plan: Schedule) -> Bool {
  Overload { minute, block, excess, reason: why } = report
  worked = plan.grouping_at(minute).blocks
  hour.start <= minute < hour.end()
    and worked.has(block)
    and 0 < excess == hour.block_over(block, minute)
    and worked.all(other => hour.block_over(other, minute) <= excess)
    and explains(why, hour, plan, minute)
}

// Each minute that's overloaded even if the advice is followed.
pub fn unavoidable(hour: Forecast, advised: Schedule) -> List<Overload> {
  claim every minute in hour.start..hour.end() {
    result.any(each => each.minute == minute)
      == is_over_capacity(hour, advised.grouping_at(minute), minute)
  }

  // A single sector can't be split, so its overload is reported whatever the advice is.
  claim every minute in hour.start..hour.end() {
    every single: Block {
      if single.first == single.last and hour.count(single, minute) > single.capacity {
        result.any(each => each.minute == minute)
      }
    }
  }

  claim every report in result { is_accurate(report, hour, advised) }

  // The manager is never told to give up on a block that some grouping would clear.
  claim every report in result {
    if report.reason is :too_busy { is_hopeless(hour, report.block, report.minute) }
  }

  // No minute is counted twice.
  claim every i in 1..result.size { result[i - 1].minute < result[i].minute }

  var overloads = List<Overload>()
  for minute in hour.start..hour.end() {
    invariant every report in overloads { is_accurate(report, hour, advised) }
    invariant every i in 1..overloads.size { overloads[i - 1].minute < overloads[i].minute }
    invariant every each in overloads { each.minute < minute }
    invariant every done in hour.start..minute {
      overloads.any(each => each.minute == done)
        == is_over_capacity(hour, advised.grouping_at(done), done)
    }

    :unavoidable(why) = verdict(hour, advised, advised, minute) else continue
    block = hour.fullest(advised.grouping_at(minute), minute)
    overloads.push(Overload { minute, block, excess: hour.excess(block, minute), reason: why })
  }

  overloads
}

pub fn worst_of(overloads: [Overload]) -> Overload? {
  claim (result is none) == overloads.is_empty()
  claim if result is some(worst) {
    overloads.has(worst) and overloads.all(other => other.excess <= worst.excess)
  }

  overloads.max_by(each => each.excess)
}
