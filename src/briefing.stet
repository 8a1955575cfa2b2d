// The words below the chart.
import extra/term_ui as ui
import extra/tui { Style }
import ./airspace { Grouping }
import ./app { App }
import ./clock { minute_text }
import ./schedule { Change, handover_minutes }
import ./styles
import ./watch { Watch }

// Each topic has a fixed height, so that the chart doesn't jump as the words change.
fn topic(title: Str, rows: Size, content: Str, style: Style = Style {}) {
  ui.row(height: :fixed(rows), () => {
    ui.label(" {title}", style: styles.heading, width: :fixed(13))
    ui.text(content, style: style, width: :fill)
  })
}

pub fn advice(app: App) {
  (hour, plan, advised) = (app.watch.forecast, app.watch.schedule, app.watch.advised)
  overload = "Flight-minutes over capacity: {hour.total_excess(plan)} as booked, {hour.total_excess(advised)} as advised."
  topic("Advice", 2, "{next_step(app.watch)}\n{overload}")
}

// The first way in which the advice differs from what's booked.
fn next_step(watch: Watch) -> Text {
  (booked, advised) = (watch.schedule.booked, watch.advised.booked)
  added = advised.first_where(change => not booked.has(change))
  if booked.first_where(change => not advised.has(change)) is some(dropped) {
    if added is none or added is some(change) and dropped.at < change.at {
      return "Rebook without the change at {minute_text(dropped.at)}. {deadline(watch, dropped)}"
    }
  }

  change = added else return "Keep to the schedule."
  action = action_between(watch.advised.grouping_at(change.at - 1), change.grouping)
  "{action} {change.grouping.title()} at {minute_text(change.at)}. {deadline(watch, change)}"
}

fn action_between(before: Grouping, after: Grouping) -> Str {
  if after.controllers() > before.controllers() { return "Split into" }
  if after.controllers() < before.controllers() { "Combine into" } else { "Regroup as" }
}

fn deadline(watch: Watch, change: Change) -> Text {
  begins = change.at - handover_minutes
  if begins == watch.now() { "Decide NOW." } else { "Decide by {minute_text(begins)}." }
}
