// Which grouping is worked when. The rules on staff and notice are claims of the Schedule type, so
// they hold for the real schedule, for a preview and for a recommendation alike.
import ./airspace { Grouping }
import ./exercise_time { Minute }

pub const handover_minutes = 10

// There are six sectors, so a seventh controller would have nothing to work.
pub type Staff = Int where 1 <= it <= 6

// `grouping` is worked from minute `at`. Its handover takes up the minutes before that.
pub data Change { at: Minute, grouping: Grouping }

// `handover` is a change whose handover has begun, so it can't be called off. `booked` ones can.
pub type Schedule {
  pub readonly now: Minute,
  pub readonly staff: Staff,
  pub readonly open: Grouping,
  pub readonly handover: Change?,
  pub readonly booked: List<Change>,
}
  claim @open.controllers() <= @staff
  claim if @handover is some(change) {
    change.grouping.controllers() <= @staff and @now < change.at < @now + handover_minutes
  }
  claim is_workable(@booked, @staff, earliest_spec(@handover, @now))

// Each change has its controllers, none is before `earliest`, and no two handovers overlap.
pub spec fn is_workable(changes: [Change], staff: Int, earliest: Int) -> Bool {
  (every change in changes {
    change.grouping.controllers() <= staff and change.at >= earliest
  })
    and every j in 0..changes.size {
      every i in 0..j { changes[i].at + handover_minutes <= changes[j].at }
    }
}

pub fn Schedule.new(now: Minute, staff: Staff) -> Schedule {
  Schedule { now, staff, open: :combined, handover: none, booked: [] }
}

// The first minute from which a new change could be worked. Its handover has to wait for any that's
// under way.
pub spec fn earliest_spec(handover: Change?, now: Int) -> Int {
  (handover?.at else now) + handover_minutes
}

pub fn Schedule.earliest(self) -> Minute {
  claim result == earliest_spec(@handover, @now)

  (@handover?.at else @now) + handover_minutes
}

// The grouping that will be worked if nothing that's booked goes ahead.
pub fn Schedule.committed(self) -> Grouping { @handover?.grouping else @open }

// What's worked at `minute`, if `changes` follow `first`.
pub spec fn worked_at(changes: [Change], first: Grouping, minute: Int) -> Grouping {
  changes.last_where(change => change.at <= minute)?.grouping else first
}

// `grouping_at`, for claims that add up over minutes and so can't call code.
pub spec fn Schedule.worked_at(self, minute: Int) -> Grouping {
  if @handover is some(change) and minute < change.at { return @open }
  worked_at(@booked, @committed(), minute)
}

pub fn Schedule.grouping_at(self, minute: Minute) -> Grouping {
  claim result == @worked_at(minute)

  // No minute needs more controllers than are available.
  claim result.controllers() <= @staff
  claim if minute <= @now { result == @open }

  // A booked change is worked from its own minute until the next one's.
  claim every change in @booked {
    if change.at <= minute and not @booked.any(next => change.at < next.at <= minute) {
      result == change.grouping
    }
  }

  claim if @booked.all(change => change.at > minute) {
    result == if minute < (@handover?.at else @now) { @open } else { @committed() }
  }

  if @booked.last_where(change => change.at <= minute) is some(change) { return change.grouping }
  if @handover is some(change) and change.at <= minute { change.grouping } else { @open }
}

// `after` is a plan for the same watch as `before`, and springs nothing on the controllers: for as
// long as a handover takes, they work just what they were going to.
pub spec fn gives_notice(after: Schedule, before: Schedule) -> Bool {
  after.now == before.now
    and after.staff == before.staff
    and after.handover == before.handover
    and every minute: Minute {
      if minute < before.now + handover_minutes {
        after.grouping_at(minute) == before.grouping_at(minute)
      }
    }
}

// The two differ only in what's booked, so the manager is free to choose either.
pub spec fn starts_like(other: Schedule, plan: Schedule) -> Bool {
  other.now == plan.now
    and other.staff == plan.staff
    and other.open == plan.open
    and other.handover == plan.handover
}

// This schedule, with `changes` in place of all that's booked.
pub fn Schedule.rebooked(self, take changes: List<Change>) -> Schedule {
  proved require is_workable(changes, @staff, earliest_spec(@handover, @now))

  claim gives_notice(result, self) and result.booked == changes

  Schedule { ..self, booked: changes }
}

// This schedule with one more change, put off to the earliest minute if `from` is too soon. It
// replaces any booked change whose handover would overlap its own. Returns none if there aren't
// enough controllers for it.
pub fn Schedule.with_change(self, from: Minute, grouping: Grouping) -> Schedule? {
  spec start = max(from, @earliest())
  claim (result is none) == (grouping.controllers() > @staff)
  claim if result is some(changed) { gives_notice(changed, self) }

  // The grouping is worked from `start` until the next change that's a whole handover after it.
  // The rest is as it was, without the changes that were less than a handover before `start`.
  claim if result is some(changed) {
    every minute: Minute {
      changed.grouping_at(minute)
        == if minute < start {
          @grouping_at(min(minute, start - handover_minutes))
        } else if @booked.any(later => start + handover_minutes <= later.at <= minute) {
          @grouping_at(minute)
        } else {
          grouping
        }
    }
  }

  // Nothing else is booked.
  claim if result is some(changed) {
    every change in changed.booked { change.at == start or @booked.has(change) }
  }

  if grouping.controllers() > @staff { return none }

  at = max(from, @earliest())
  var changes = @booked.filter(change => change.at + handover_minutes <= at)
  changes.push(Change { at, grouping })
  changes.append(@booked.filter(change => change.at >= at + handover_minutes))

  // The search is long unless it takes the minutes before, during and after the change in turn.
  spec first = @committed()
  prove every minute: Minute {
    if minute < at {
      worked_at(changes, first, minute)
        == worked_at(@booked, first, min(minute, at - handover_minutes))
    }
  }

  prove every minute: Minute {
    if minute >= at and not @booked.any(later => at + handover_minutes <= later.at <= minute) {
      worked_at(changes, first, minute) == grouping
    }
  }

  prove every minute: Minute {
    if @booked.any(later => at + handover_minutes <= later.at <= minute) {
      worked_at(changes, first, minute) == worked_at(@booked, first, minute)
    }
  }

  @rebooked(changes).without_idle_changes()
}

// A change to the grouping that's already being worked would only get in the way of real ones.
fn Schedule.without_idle_changes(self) -> Schedule {
  claim gives_notice(result, self)

  // No minute is worked differently, so no real change is dropped.
  claim every minute: Minute { result.grouping_at(minute) == @grouping_at(minute) }
  claim every change in result.booked { @booked.has(change) }

  var changes = List<Change>()
  for done, change in @booked {
    invariant every kept in changes { @booked[..done].has(kept) }
    invariant every minute: Minute {
      worked_at(changes, @committed(), minute) == worked_at(@booked[..done], @committed(), minute)
    }

    if change.grouping != (changes.last()?.grouping else @committed()) { changes.push(change) }
  }

  @rebooked(changes)
}

// Calls off the last booked change, and returns it.
pub fn Schedule.cancel_last(edit self) -> Change? {
  claim gives_notice(self, old self)
  claim result == (old @booked).last()
  claim old @booked == if result is some(canceled) { @booked + [canceled] } else { @booked }

  @booked.pop()
}

// Returns false if a controller who would leave is working now, or is needed for a coming change.
pub fn Schedule.set_staff(edit self, staff: Staff) -> Bool {
  claim @staff == if result { staff } else { old @staff }
  claim result
    == (max(@open.controllers(), @committed().controllers()) <= staff
      and every change in @booked { change.grouping.controllers() <= staff })

  // Nothing is called off to let someone go.
  claim @now == old @now and @open == old @open
  claim @handover == old @handover and @booked == old @booked

  if max(@open.controllers(), @committed().controllers()) > staff { return false }
  if @booked.any(change => change.grouping.controllers() > staff) { return false }

  @staff = staff
  true
}

// Moves on by a minute, which may finish a handover or begin one.
pub fn Schedule.advance(edit self) {
  claim @now == old @now + 1 and @staff == old @staff

  // No change is lost, and none comes early or late.
  claim every minute: Minute {
    if minute >= @now { @grouping_at(minute) == (old self).grouping_at(minute) }
  }

  @now += 1
  if @handover is some(change) and change.at == @now {
    @open = change.grouping
    @handover = none
  }

  if @booked.first() is some(next) and next.at < @now + handover_minutes {
    @handover = @booked.remove(0)
  }
}
