// The first thing for the manager to do, to bring the schedule into line with the advice.
import ./schedule { Change, Schedule, gives_notice }

pub type Step =
  | keep                                     // the schedule is the advice
  | add(Change)                              // schedule it by hand
  | replace(dropped: Change, added: Change)  // schedule `added` by hand
  | cancel(Change)                           // cancel the last change
  | drop(Change)                             // schedule the whole advice, which doesn't have it

// It's about the first way in which the advice differs from what's booked.
pub fn Step.toward(advised: Schedule, plan: Schedule) -> Step {
  proved require gives_notice(advised, plan)

  // Taking the step makes the change that it names.
  claim match result {
    :keep => plan.booked.all(change => advised.booked.has(change))
      and advised.booked.all(change => plan.booked.has(change))
    :add(added) => advised.booked.has(added) and not plan.booked.has(added)
    :replace(dropped, added) => plan.with_change(added.at, added.grouping) is some(changed)
      and changed.booked.has(added)
      and plan.booked.has(dropped)
      and not changed.booked.has(dropped)
    :cancel(dropped) => plan.booked.last() == dropped
    :drop(dropped) => plan.booked.has(dropped) and not advised.booked.has(dropped)
  }

  // A grouping to add is worked from its minute. This stands apart because `with_change` overflows
  // near the largest Int, and a claim can leave that out only by being wholly inside `returns`.
  claim every added: Change {
    if plan.with_change(added.at, added.grouping) returns changed {
      if result == :add(added) { changed?.worked_at(added.at) == added.grouping }
    }
  }

  missing = advised.booked.first_where(change => not plan.booked.has(change))
  if plan.booked.first_where(change => not advised.booked.has(change)) is some(dropped) {
    added = missing else return removal(plan, dropped)
    if added.at < dropped.at { return :add(added) }
    if replaces(plan, dropped, added) { return :replace(dropped, added) }
    return removal(plan, dropped)
  }

  :add(missing else return :keep)
}

// Whether scheduling `added` would put it in, and take `dropped` out.
fn replaces(plan: Schedule, dropped: Change, added: Change) -> Bool {
  changed = plan.with_change(added.at, added.grouping) else return false
  changed.booked.has(added) and not changed.booked.has(dropped)
}

// Canceling can reach only the last change.
fn removal(plan: Schedule, dropped: Change) -> Step {
  if plan.booked.last() == dropped { :cancel(dropped) } else { :drop(dropped) }
}
