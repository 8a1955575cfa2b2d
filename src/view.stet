// What the screen shows, and what each key does.
import extra/term_ui as ui
import extra/tui { Style }
import ./app { App }
import ./clock { minute_text }
import ./schedule { handover_minutes }
import ./watch { Watch }

// `pace` is how long a minute of the exercise lasts.
pub fn show(edit app: App, pace: Duration) {
  if not app.is_paused and ui.every("minute", pace) { app.advance() }

  header(app)
  for block in app.watch.schedule.open.blocks {
    ui.label("{block.title} {app.watch.forecast.count(block, app.watch.now())}/{block.capacity}")
  }

  ui.spacer()
  feed_line(app.watch)

  if ui.is_pressed(:char(' '), help: "pause") { app.is_paused = not app.is_paused }
  if ui.is_pressed(:char('n'), help: "next minute") { app.advance() }
  if ui.is_pressed(:char('q'), help: "quit") { ui.quit() }
  ui.key_help()
}

fn header(app: App) {
  plan = app.watch.schedule
  ui.row(padding: (1, 0), style: Style { reverse: true }, () => {
    ui.label("{minute_text(plan.now)} {clock_state(app)}  Workload Outlook #{app.watch.exercise}")
    ui.spacer()
    ui.label(
      "{plan.open.controllers()} of {plan.staff} staff in use  Handover {handover_minutes} min"
    )
  })
}

fn clock_state(app: App) -> Str {
  if app.is_paused { "PAUSED " } else { "running" }
}

fn feed_line(watch: Watch) {
  news = watch.updates.reversed()
    .map(update => "{minute_text(update.minute)} {update.callsign} {update.news}")
  ui.label(news.join("  ·  "), style: Style { dim: true })
}
