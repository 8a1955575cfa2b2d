// Tells the overloads that a better plan would clear from those that are unavoidable.
import ./airspace { Block, Grouping }
import ./clock { Minute }
import ./forecast { Forecast }
import ./schedule { Schedule, gives_notice, handover_minutes }

// Why even the advice leaves an overload.
pub type Reason =
  | too_soon           // no handover can finish by then
  | needs_staff(Size)  // it would take this many controllers
  | too_busy           // every permitted grouping is overloaded
  | least_bad          // clearing it would cause at least as much overload at another time

pub type Verdict = clear | avoidable | unavoidable(Reason)

spec fn is_over_capacity(hour: Forecast, grouping: Grouping, minute: Minute) -> Bool {
  grouping.blocks.any(block => hour.count(block, minute) > block.capacity)
}

fn is_overloaded(hour: Forecast, grouping: Grouping, minute: Minute) -> Bool {
  claim result == is_over_capacity(hour, grouping, minute)

  grouping.blocks.any(block => hour.excess(block, minute) > 0)
}

// How one minute of `plan` stands, given the advice for the same hour.
pub fn verdict(hour: Forecast, plan: Schedule, advised: Schedule, minute: Minute) -> Verdict {
  // An overloaded minute is never called clear, whether or not anything can be done about it.
  claim (result is :clear) == not is_over_capacity(hour, plan.grouping_at(minute), minute)

  // It's called unavoidable if there's no time to regroup, or no grouping for the staff clears it.
  claim if gives_notice(advised, plan) and minute < plan.now + handover_minutes {
    result is not :avoidable
  }

  claim if result is :avoidable {
    any grouping: Grouping {
      grouping.controllers() <= advised.staff and not is_over_capacity(hour, grouping, minute)
    }
  }

  if not is_overloaded(hour, plan.grouping_at(minute), minute) { return :clear }
  if not is_overloaded(hour, advised.grouping_at(minute), minute) { return :avoidable }
  :unavoidable(reason(hour, advised, minute))
}

// Why the advice leaves this minute overloaded.
pub fn reason(hour: Forecast, advised: Schedule, minute: Minute) -> Reason {
  if minute < advised.earliest() { return :too_soon }

  smallest = Grouping.all.first_where(grouping => not is_overloaded(hour, grouping, minute))
    else return :too_busy
  if smallest.controllers() > advised.staff {
    :needs_staff(smallest.controllers())
  } else {
    :least_bad
  }
}

// `block` is the minute's most overloaded, and has `excess` flights too many.
pub data Overload { minute: Minute, block: Block, excess: Int, reason: Reason }

// Each minute that's overloaded even if the advice is followed.
pub fn unavoidable(hour: Forecast, advised: Schedule) -> List<Overload> {
  claim every minute in hour.start..hour.end() {
    result.any(each => each.minute == minute)
      == is_over_capacity(hour, advised.grouping_at(minute), minute)
  }

  var overloads = List<Overload>()
  for minute in hour.start..hour.end() {
    invariant every each in overloads { each.minute < minute }
    invariant every done in hour.start..minute {
      overloads.any(each => each.minute == done)
        == is_over_capacity(hour, advised.grouping_at(done), done)
    }

    :unavoidable(why) = verdict(hour, advised, advised, minute) else continue
    block = hour.fullest(advised.grouping_at(minute), minute)
    overloads.push(Overload { minute, block, excess: hour.excess(block, minute), reason: why })
  }

  overloads
}
