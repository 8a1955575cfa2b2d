// The words below the chart.
import extra/term_ui as ui
import extra/tui { Style }
import ./airspace { Block, Grouping }
import ./app { App, HoldPreview }
import ./exercise_time { Minute, minute_text, second_text }
import ./later
import ./next_step { Step }
import ./notices
import ./overload { Reason }
import ./release { Saving }
import ./schedule { Change, Schedule, handover_minutes }
import ./styles
import ./traffic { Holds }
import ./watch { Proposal, Watch }

// Each topic has a fixed height, so that the chart doesn't jump as the words change.
fn topic(title: Str, rows: Size, content: Str, style: Style = styles.plain) {
  ui.row(height: :fixed(rows), () => {
    ui.label(" {title}", style: styles.heading, width: :fixed(13))
    ui.text(content, style: style, width: :fill)
  })
}

pub fn show(app: App, plan: Schedule) {
  topic("At {minute_text(app.cursor)}", 1, selection_text(app))
  match app.preview {
    none => advice(app.watch)
    some(:schedule(proposal)) => preview(app.watch, proposal, plan)
    some(:holds(proposed)) => hold_preview(app.watch, proposed)
  }
}

fn advice(watch: Watch) {
  topic("Scheduled", 2, changes_text(watch.schedule))
  topic("Advice", 1, step_text(watch))
  topic("", 1, comparison(watch, watch.advised, "advised"))
}

fn preview(watch: Watch, proposal: Proposal, plan: Schedule) {
  topic("Would be", 2, replaced_text(watch.schedule, plan) + changes_text(plan), styles.preview)
  topic("PREVIEW", 1, proposal_text(watch, proposal), styles.preview)
  topic("", 1, comparison(watch, plan, "previewed"), styles.preview)
}

fn hold_preview(watch: Watch, proposed: HoldPreview) {
  topic("PREVIEW", 2, holds_text(watch, proposed), styles.preview)
  outcome = proposed.outcome
  figure("This hour", "with the advice", watch.advised_excess(), outcome.advised_excess())
  figure(
    "Later",
    "in single sectors",
    later.total_excess(watch.traffic, watch.now()),
    later.total_excess(outcome.traffic, watch.now()),
  )
}

fn figure(title: Str, basis: Str, before: Int, after: Int) {
  text = "Flight-minutes over capacity {basis}: {before} to {after}"
  if after > before {
    topic(title, 1, "{text}, WORSE", styles.alarm)
  } else {
    topic(title, 1, text, styles.preview)
  }
}

fn holds_text(watch: Watch, proposed: HoldPreview) -> Text {
  match proposed.kind {
    :by_hand(callsign) => by_hand_text(proposed.outcome, callsign)
    :suggestion => suggestion_text(proposed.holds)
    :release_all => release_text(watch, proposed.outcome)
  }
}

fn by_hand_text(outcome: Watch, callsign: Str) -> Text {
  flight = outcome.traffic.find(callsign) else panic("a previewed flight is known")
  action: Text = if flight.hold == 0 {
    "No hold for {flight.callsign}"
  } else {
    "Hold {flight.callsign} for {flight.hold} min"
  }

  "{action}, to take off at {second_text(flight.take_off())}.\n[ and ] change it, and 0 releases it."
}

// At 80 columns the first row has room for three holds, and the second for four.
fn suggestion_text(holds: Holds) -> Text {
  var parts = holds.map((callsign, hold) => "{callsign} {hold} min").sorted()
  if parts.size > 7 {
    parts.truncate(5)
    parts.push("and {holds.size - 5} more, which d lists")
  }

  if parts.size <= 3 { return "Hold {parts.join(", ")}." }
  "Hold {parts[..3].join(", ")},\n{parts[3..].join(", ")}."
}

fn release_text(watch: Watch, outcome: Watch) -> Text {
  saving = Saving.between(watch.traffic, outcome.traffic)
  flights = saving.flights.with_noun("flight", "flights")
  text = "Release {flights}, which saves {saving.minutes} min of hold. d marks each."
  kept = outcome.held_departures().size
  if kept == 0 { return text }

  staying = kept.with_noun("flight stays", "flights stay")
  "{text}\n{staying} held: {notices.take_off_rule}."
}

// This is shown whatever else is on the screen, and no key dismisses it.
pub fn unavoidable(watch: Watch, rows: Size) {
  overloads = overload.unavoidable(watch.forecast, watch.advised)
  worst = overload.worst_of(overloads)
    else return topic("Unavoidable", rows, "None this hour", styles.muted)
  peak = "{worst.block.title} +{worst.excess} at {minute_text(worst.minute)}"
  topic(
    "Unavoidable",
    rows,
    "{overloads.size} min. Worst {peak}: {reason_text(worst.reason)}",
    styles.alarm,
  )
}

fn reason_text(reason: Reason) -> Text {
  match reason {
    :too_soon => "too soon for a handover"
    :needs_staff(controllers) => "needs {controllers} controllers"
    :hopeless => "no grouping clears it"
    :least_bad => "the least bad choice"
  }
}

// The block's own count can't explain its color if a part of it is fuller, so that part is named.
fn selection_text(app: App) -> Text {
  (hour, block, minute) = (app.shown().forecast, app.block(), app.cursor)
  count = "{block.title} has {hour.count(block, minute).with_noun("flight", "flights")}"
  (tightest, excess) = (hour.bottleneck(block, minute), hour.excess(block, minute))
  if excess > 0 {
    over = if tightest == block { ", {excess} too many" } else { " ({tightest.title} +{excess})" }
    return "{count}{over}: {remedy_text(app.shown(), block, minute)}"
  }

  room = "{count}, and can take {block.capacity}"
  if tightest == block or not hour.is_busy(block, minute) { return room }
  "{room} ({tightest.title} {hour.count(tightest, minute)}/{tightest.capacity})"
}

// What the advice does for the airspace of an overloaded block.
fn remedy_text(watch: Watch, block: Block, minute: Minute) -> Text {
  hour = watch.forecast
  advised_blocks = watch.advised.grouping_at(minute).blocks.filter(other => other.overlaps(block))
  left = advised_blocks.sum(other => hour.excess(other, minute))
  if left == 0 { return "the advice clears it" }
  if left < hour.excess(block, minute) { return "the advice cuts that to {left}" }
  reason_text(overload.reason(hour, watch.advised, block, minute))
}

fn changes_text(plan: Schedule) -> Text {
  var parts = plan.booked.map(change_text)
  if plan.handover is some(change) { parts.insert(0, "{change_text(change)} (handing over)") }
  if parts.is_empty() { "{plan.open.title()} for the whole hour" } else { parts.join(", ") }
}

fn replaced_text(before: Schedule, after: Schedule) -> Text {
  times = before.booked
    .filter(change => not after.booked.has(change))
    .map(change => minute_text(change.at))
  if times.is_empty() { "" } else { "(drops {times.join(", ")}) " }
}

fn change_text(change: Change) -> Text { "{minute_text(change.at)} {change.grouping.title()}" }

fn comparison(watch: Watch, other: Schedule, name: Str) -> Text {
  (scheduled, instead) =
    (watch.forecast.total_excess(watch.schedule), watch.forecast.total_excess(other))
  "Flight-minutes over capacity: {scheduled} scheduled, {instead} {name}."
}

fn proposal_text(watch: Watch, proposal: Proposal) -> Text {
  :change(Change { at, grouping }) = proposal else return "The advice for the whole hour."
  from = minute_text(at) + if at == watch.schedule.earliest() { " (earliest)" } else { "" }
  "{grouping.title()} from {from}, {grouping.controllers()} staff. [ and ] move it."
}

fn step_text(watch: Watch) -> Text {
  match Step.toward(watch.advised, watch.schedule) {
    :keep => "Keep to the schedule."
    :add(added) => {
      action = action_between(watch.advised.grouping_at(added.at - 1), added.grouping)
      "{action} {added.grouping.title()} at {minute_text(added.at)}. {deadline(watch, added)}"
    }
    :replace(dropped, added) =>
      "Replace {minute_text(dropped.at)} with {change_text(added)}. {deadline(watch, dropped)}"
    :cancel(dropped) => "Cancel the change at {minute_text(dropped.at)}. {deadline(watch, dropped)}"
    :drop(dropped) => "Press a and Enter to drop the change at {minute_text(dropped.at)}. {deadline(watch, dropped)}"
  }
}

fn action_between(before: Grouping, after: Grouping) -> Str {
  if after.controllers() > before.controllers() { return "Split into" }
  if after.controllers() < before.controllers() { "Combine into" } else { "Regroup as" }
}

fn deadline(watch: Watch, change: Change) -> Text {
  begins = change.at - handover_minutes
  if begins == watch.now() { "Decide NOW." } else { "Decide by {minute_text(begins)}." }
}
