// Tells the overloads that a better plan would clear from those that are unavoidable. A name
// that ends in `_spec` is the rule which the function of the same name is proved to follow.
import ./airspace { Block, Grouping }
import ./exercise_time { Minute }
import ./forecast { Forecast }
import ./schedule { Schedule, earliest_spec, gives_notice, handover_minutes }

// Why even the advice leaves an overload in a block's airspace.
pub type Reason =
  | too_soon           // a split would help, but no handover can finish by then
  | needs_staff(Size)  // it would take this many controllers
  | hopeless           // every permitted grouping is overloaded there
  | least_bad          // clearing it would cause at least as much overload at another time

pub type Verdict = clear | avoidable | unavoidable

spec fn has_too_many(hour: Forecast, block: Block, minute: Minute) -> Bool {
  hour.block_over(block, minute) > 0
}

spec fn is_overloaded_spec(hour: Forecast, grouping: Grouping, minute: Minute) -> Bool {
  grouping.blocks.any(block => has_too_many(hour, block, minute))
}

fn is_overloaded(hour: Forecast, grouping: Grouping, minute: Minute) -> Bool {
  claim result == is_overloaded_spec(hour, grouping, minute)

  grouping.blocks.any(block => hour.excess(block, minute) > 0)
}

// Whether `grouping` clears the block's airspace without moving the overload elsewhere. So any of
// its blocks that's still overloaded has no more sectors than it has in `advised`.
spec fn is_relief(
  grouping: Grouping,
  hour: Forecast,
  advised: Grouping,
  block: Block,
  minute: Minute,
) -> Bool {
  opaque
  every each in grouping.blocks {
    if has_too_many(hour, each, minute) {
      not each.overlaps(block) and advised.blocks.any(other => other.contains(each))
    }
  }
}

// Whether so many controllers could relieve the block in this minute.
spec fn can_clear(
  controllers: Int,
  hour: Forecast,
  advised: Grouping,
  block: Block,
  minute: Minute,
) -> Bool {
  any grouping: Grouping {
    grouping.blocks.size <= controllers and is_relief(grouping, hour, advised, block, minute)
  }
}

fn controllers_to_clear(hour: Forecast, advised: Grouping, block: Block, minute: Minute) -> Size? {
  claim every controllers: Int {
    can_clear(controllers, hour, advised, block, minute)
      == (result is some(needed) and needed <= controllers)
  }

  for tried, grouping in Grouping.all {
    invariant every other: Grouping {
      Int(other) >= tried or not is_relief(other, hour, advised, block, minute)
    }

    relieves = grouping.blocks.all(each => {
      hour.excess(each, minute) == 0
        or not each.overlaps(block) and advised.blocks.any(other => other.contains(each))
    })

    prove relieves == is_relief(grouping, hour, advised, block, minute)
    if relieves { return grouping.controllers() }
  }

  none
}

// Every grouping gives some of the block's airspace to an overloaded controller.
spec fn is_hopeless(hour: Forecast, block: Block, minute: Minute) -> Bool {
  every grouping: Grouping {
    grouping.blocks.any(each => each.overlaps(block) and has_too_many(hour, each, minute))
  }
}

// If splitting every sector apart doesn't clear a block, nothing does.
proof fn split_is_last_resort(hour: Forecast, advised: Grouping, block: Block, minute: Minute) {
  claim is_relief(:all_split, hour, advised, block, minute) or is_hopeless(hour, block, minute)

  forecast.combining_never_helps(hour, minute)
}

// One of the block's sectors is by itself as far over capacity as the block.
spec fn has_sector_as_far_over_spec(hour: Forecast, block: Block, minute: Minute) -> Bool {
  Grouping.all_split.blocks.any(single => {
    block.contains(single) and 0 < hour.block_over(single, minute) == hour.block_over(block, minute)
  })
}

fn has_sector_as_far_over(hour: Forecast, block: Block, minute: Minute) -> Bool {
  claim result == has_sector_as_far_over_spec(hour, block, minute)

  excess = hour.excess(block, minute)
  excess > 0
    and Grouping.all_split.blocks.any(
      single => block.contains(single) and hour.excess(single, minute) == excess
    )
}

// What each reason tells the manager. Only one of them can be true of a block in a minute. An
// overload that's all one sector's is hopeless however soon it comes, since no split would cut it.
spec fn explains(
  why: Reason,
  hour: Forecast,
  plan: Schedule,
  block: Block,
  minute: Minute,
) -> Bool {
  opaque
  has_time = minute >= earliest_spec(plan.handover, plan.now)
  worked = plan.worked_at(minute)
  is_one_sector = has_sector_as_far_over_spec(hour, block, minute)
  match why {
    :too_soon => not is_one_sector and not has_time
    :needs_staff(needed) => not is_one_sector
      and has_time
      and needed > plan.staff
      and can_clear(needed, hour, worked, block, minute)
      and not can_clear(needed - 1, hour, worked, block, minute)
    :hopeless => (is_one_sector or has_time) and is_hopeless(hour, block, minute)
    :least_bad =>
      not is_one_sector and has_time and can_clear(plan.staff, hour, worked, block, minute)
  }
}

// How one minute of `plan` stands, given the advice for the same hour.
pub fn verdict(hour: Forecast, plan: Schedule, advised: Schedule, minute: Minute) -> Verdict {
  // An overloaded minute is never called clear, whether or not anything can be done about it.
  claim (result is :clear) == not is_overloaded_spec(hour, plan.grouping_at(minute), minute)

  // Giving an overloaded controller more airspace never hides the overload.
  claim every inner: Block {
    if hour.count(inner, minute) > inner.capacity
        and plan.grouping_at(minute).blocks.any(block => block.contains(inner)) {
      result is not :clear
    }
  }

  // It's called unavoidable if there's no time to regroup, or no grouping for the staff clears it.
  claim if gives_notice(advised, plan) and minute < plan.now + handover_minutes {
    result is not :avoidable
  }

  claim if result is :avoidable {
    any grouping: Grouping {
      grouping.controllers() <= advised.staff and not is_overloaded_spec(hour, grouping, minute)
    }
  }

  // It's never called unavoidable if the advice clears it.
  claim if result is :unavoidable {
    is_overloaded_spec(hour, advised.grouping_at(minute), minute)
  }

  claim if result is :avoidable {
    not is_overloaded_spec(hour, advised.grouping_at(minute), minute)
  }

  if not is_overloaded(hour, plan.grouping_at(minute), minute) { return :clear }
  if not is_overloaded(hour, advised.grouping_at(minute), minute) { return :avoidable }
  :unavoidable
}

// Why the advice leaves an overload in this block's airspace. The block needn't be one of its own.
pub fn reason(hour: Forecast, advised: Schedule, block: Block, minute: Minute) -> Reason {
  claim explains(result, hour, advised, block, minute)

  // The manager isn't blamed for being late, unless some grouping would have left each of the
  // block's controllers less overloaded.
  claim if result is :too_soon and has_too_many(hour, block, minute) {
    any grouping: Grouping {
      every each in grouping.blocks {
        if each.overlaps(block) {
          hour.block_over(each, minute) < hour.block_over(block, minute)
        }
      }
    }
  }

  proof forecast.combining_never_helps(hour, minute)
  if has_sector_as_far_over(hour, block, minute) { return :hopeless }
  if minute < advised.earliest() { return :too_soon }

  worked = advised.grouping_at(minute)
  proof split_is_last_resort(hour, worked, block, minute)
  needed = controllers_to_clear(hour, worked, block, minute) else return :hopeless
  if needed > advised.staff { :needs_staff(needed) } else { :least_bad }
}

// `block` is the minute's most overloaded, and has `excess` flights too many.
pub data Overload { minute: Minute, block: Block, excess: Int, reason: Reason }

// The overload is real, its figure and reason are right, and no block is worse in that minute.
spec fn is_accurate(report: Overload, hour: Forecast, plan: Schedule) -> Bool {
  Overload { minute, block, excess, reason: why } = report
  worked = plan.grouping_at(minute).blocks
  hour.start <= minute < hour.end()
    and worked.has(block)
    and 0 < excess == hour.block_over(block, minute)
    and worked.all(other => hour.block_over(other, minute) <= excess)
    and explains(why, hour, plan, block, minute)
}

// Each minute that's overloaded even if the advice is followed.
pub fn unavoidable(hour: Forecast, advised: Schedule) -> List<Overload> {
  claim every minute in hour.start..hour.end() {
    result.any(each => each.minute == minute)
      == is_overloaded_spec(hour, advised.grouping_at(minute), minute)
  }

  // A single sector can't be split, so its overload is reported whatever the advice is.
  claim every minute in hour.start..hour.end() {
    every single: Block {
      if single.first == single.last and hour.count(single, minute) > single.capacity {
        result.any(each => each.minute == minute)
      }
    }
  }

  claim every report in result { is_accurate(report, hour, advised) }

  // No minute is counted twice.
  claim every i in 1..result.size { result[i - 1].minute < result[i].minute }

  var overloads = List<Overload>()
  for minute in hour.start..hour.end() {
    invariant every report in overloads { is_accurate(report, hour, advised) }
    invariant every done in hour.start..minute {
      overloads.any(each => each.minute == done)
        == is_overloaded_spec(hour, advised.grouping_at(done), done)
    }

    grouping = advised.grouping_at(minute)
    if not is_overloaded(hour, grouping, minute) { continue }

    block = hour.fullest(grouping, minute)
    why = reason(hour, advised, block, minute)
    overloads.push(Overload { minute, block, excess: hour.excess(block, minute), reason: why })
  }

  overloads
}

pub fn worst_of(overloads: [Overload]) -> Overload? {
  claim (result is none) == overloads.is_empty()
  claim if result is some(worst) {
    overloads.has(worst) and overloads.all(other => other.excess <= worst.excess)
  }

  overloads.max_by(each => each.excess)
}
