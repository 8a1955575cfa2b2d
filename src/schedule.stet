// Which grouping is worked when. The rules on staff and notice are claims of the Schedule type, so
// they hold for the real schedule, for a preview and for a recommendation alike.
import ./airspace { Grouping }
import ./clock { Minute }

pub const handover_minutes = 10

// There are six sectors, so a seventh controller would have nothing to work.
pub type Staff = Int where 1 <= it <= 6

// `grouping` is worked from minute `at`. Its handover takes up the minutes before that.
pub data Change { at: Minute, grouping: Grouping }

// `handover` is a change whose handover has begun, so it can't be called off. `booked` ones can.
pub type Schedule {
  pub readonly now: Minute,
  pub readonly staff: Staff,
  pub readonly open: Grouping,
  pub readonly handover: Change?,
  pub readonly booked: List<Change>,
}
  claim @open.controllers() <= @staff
  claim if @handover is some(change) {
    change.grouping.controllers() <= @staff and @now < change.at < @now + handover_minutes
  }
  claim is_workable(@booked, @staff, (@handover?.at else @now) + handover_minutes)

// Each change has its controllers, none is before `earliest`, and no two handovers overlap.
pub spec fn is_workable(changes: [Change], staff: Int, earliest: Int) -> Bool {
  (every change in changes {
    change.grouping.controllers() <= staff and change.at >= earliest
  })
    and every j in 0..changes.size {
      every i in 0..j { changes[i].at + handover_minutes <= changes[j].at }
    }
}

pub fn Schedule.new(now: Minute, staff: Staff) -> Schedule {
  Schedule { now, staff, open: :combined, handover: none, booked: [] }
}

// The first minute from which a new change could be worked.
pub fn Schedule.earliest(self) -> Minute { (@handover?.at else @now) + handover_minutes }

// The grouping that will be worked if nothing that's booked goes ahead.
pub fn Schedule.committed(self) -> Grouping { @handover?.grouping else @open }

pub fn Schedule.grouping_at(self, minute: Minute) -> Grouping {
  // No minute needs more controllers than are available.
  claim result.controllers() <= @staff
  claim if minute <= @now { result == @open }

  if @booked.last_where(change => change.at <= minute) is some(change) { return change.grouping }
  if @handover is some(change) and change.at <= minute { change.grouping } else { @open }
}

// `after` is a plan for the same watch as `before`, and springs nothing on the controllers: for as
// long as a handover takes, they work just what they were going to.
pub spec fn gives_notice(after: Schedule, before: Schedule) -> Bool {
  after.now == before.now
    and after.staff == before.staff
    and after.handover == before.handover
    and every minute: Minute {
      if minute < before.now + handover_minutes {
        after.grouping_at(minute) == before.grouping_at(minute)
      }
    }
}

// This schedule, with `changes` in place of all that's booked.
pub fn Schedule.rebooked(self, take changes: List<Change>) -> Schedule {
  proved require is_workable(changes, @staff, (@handover?.at else @now) + handover_minutes)

  claim gives_notice(result, self) and result.booked == changes

  Schedule { ..self, booked: changes }
}

// This schedule with one more change, put off to the earliest minute if `from` is too soon. It
// replaces any booked change whose handover would overlap its own. Returns none if there aren't
// enough controllers for it.
pub fn Schedule.with_change(self, from: Minute, grouping: Grouping) -> Schedule? {
  claim (result is none) == (grouping.controllers() > @staff)
  claim if result is some(changed) { gives_notice(changed, self) }

  if grouping.controllers() > @staff { return none }

  at = max(from, @earliest())
  var changes = @booked.filter(change => change.at + handover_minutes <= at)
  changes.push(Change { at, grouping })
  changes.append(@booked.filter(change => change.at >= at + handover_minutes))
  @rebooked(changes).without_idle_changes()
}

// A change to the grouping that's already being worked would only get in the way of real ones.
fn Schedule.without_idle_changes(self) -> Schedule {
  claim gives_notice(result, self)

  var changes = List<Change>()
  for change in @booked {
    if change.grouping != (changes.last()?.grouping else @committed()) { changes.push(change) }
  }

  @rebooked(changes)
}

// Calls off the last booked change, and returns it.
pub fn Schedule.cancel_last(edit self) -> Change? {
  claim gives_notice(self, old self)

  @booked.pop()
}

// Returns false if a controller who would leave is working now, or is needed for a coming change.
pub fn Schedule.set_staff(edit self, staff: Staff) -> Bool {
  claim @staff == if result { staff } else { old @staff }
  claim if staff >= old @staff { result }

  if max(@open.controllers(), @committed().controllers()) > staff { return false }
  if @booked.any(change => change.grouping.controllers() > staff) { return false }

  @staff = staff
  true
}

// Moves on by a minute, which may finish a handover or begin one.
pub fn Schedule.advance(edit self) {
  claim @now == old @now + 1

  // No change is lost, and none comes early or late.
  claim every minute: Minute {
    if minute >= @now { @grouping_at(minute) == (old self).grouping_at(minute) }
  }

  @now += 1
  if @handover is some(change) and change.at == @now {
    @open = change.grouping
    @handover = none
  }

  if @booked.first() is some(next) and next.at < @now + handover_minutes {
    @handover = @booked.remove(0)
  }
}
