// What the screen shows, and what each key does.
import extra/term_ui as ui
import extra/tui { Style }
import ./app { App }
import ./briefing
import ./chart
import ./departures
import ./exercise_time { minute_text }
import ./flight_list
import ./help
import ./running_clock { ClockState, RunningClock }
import ./schedule { Schedule, handover_minutes }
import ./styles
import ./watch { Watch }

const notice_time = 4s

pub fn show(edit app: App, edit clock: RunningClock) {
  // Only Enter confirms a preview, which is the one way to set a hold.
  claim before App.confirm_preview(_) { last ui.is_pressed(key: :enter) returned true }

  clock.run(edit app)
  ui.with_size((columns, rows) => lay_out(edit app, clock, columns, rows))

  cursor_keys(edit app)
  if app.page is :chart { chart_keys(edit app, edit clock) } else { page_keys(edit app) }
  if ui.is_pressed(:char('?'), help: "help") { app.toggle_page(:help) }
  if ui.is_pressed(:char('q'), help: "quit") { ui.quit() }
}

// The overload marks and their summary come first on a small terminal. What's above them is drawn
// only in the rows that they can spare, and what's below them is cut off by the screen's edge.
fn lay_out(edit app: App, clock: RunningClock, columns: Size, rows: Size) {
  plan = app.plan()
  wrapped_rows = chart.overload_rows(columns)
  spare_rows = rows - 2 * wrapped_rows
  has_timeline = columns >= chart.min_columns and spare_rows >= 3

  if spare_rows >= 1 { header(app, clock, columns) }
  if has_timeline {
    ui.canvas(height: :fixed(1), (edit frame) => chart.draw_axis(edit frame, app))
  }

  page(edit app, plan)
  if has_timeline {
    ui.canvas(
      height: :fixed(1),
      (edit frame) => chart.draw_staffing(edit frame, app.shown().forecast, plan),
    )
  }

  ui.canvas(
    height: :fixed(min(wrapped_rows, rows / 2)),
    (edit frame) => chart.draw_overloads(edit frame, app.shown(), plan),
  )
  briefing.unavoidable(app.shown(), wrapped_rows)
  briefing.show(app, plan)
  status_line(edit app)
  ui.row(padding: (1, 0), () => ui.key_help())
}

fn chart_keys(edit app: App, edit clock: RunningClock) {
  if ui.is_pressed(:up) { app.select_above() }
  if ui.is_pressed(:down) { app.select_below() }
  if ui.is_pressed(:char('f'), help: "flights") { app.toggle_page(:flights) }

  // The keys for previewing a schedule leave no room to list this one.
  if ui.is_pressed(:char('d'), help: if app.preview is some(:schedule(_)) { "" } else { "holds" }) {
    app.toggle_page(:departures)
  }

  if ui.is_pressed(:char('g'), help: "grouping") { app.preview_grouping(1) }
  if ui.is_pressed(:char('G')) { app.preview_grouping(-1) }
  if ui.is_pressed(:char('r')) { app.preview_suggestion() }
  if ui.is_pressed(:char('u')) { app.preview_release_all() }
  if app.preview is none { watch_keys(edit app, edit clock) } else { preview_keys(edit app) }
}

fn page_keys(edit app: App) {
  if ui.is_pressed(:escape, help: "back") { app.page = :chart }
  if ui.is_pressed(:char('f')) { app.toggle_page(:flights) }
  if ui.is_pressed(:char('d')) { app.toggle_page(:departures) }
  if app.page is not :help and ui.is_pressed(:char('h'), help: "hold") { app.hold_selected() }
  if app.page is :departures and ui.is_pressed(:char('u'), help: "release all") {
    app.preview_release_all()
  }
}

fn watch_keys(edit app: App, edit clock: RunningClock) {
  if ui.is_pressed(:char('a'), help: "advice") { app.preview_advice() }
  if ui.is_pressed(:char(' '), help: "pause") { clock.toggle_pause() }
  if ui.is_pressed(:char('n')) { clock.step(edit app) }
  if ui.is_pressed(:char('x')) { app.cancel_last() }
  if ui.is_pressed(:char('+')) { app.change_staff(1) }
  if ui.is_pressed(:char('-')) { app.change_staff(-1) }
}

fn preview_keys(edit app: App) {
  if ui.is_pressed(:char('a')) { app.preview_advice() }
  if app.preview is some(:holds(_)) { hold_keys(edit app) } else { schedule_keys(edit app) }
  if ui.is_pressed(:escape, help: "back") { app.close_preview() }
}

fn schedule_keys(edit app: App) {
  if ui.is_pressed(:char('[')) { app.move_previewed_change(-1) }
  if ui.is_pressed(:char(']')) { app.move_previewed_change(1) }
  if ui.is_pressed(:enter, help: "schedule") { app.confirm_preview() }
}

fn hold_keys(edit app: App) {
  if ui.is_pressed(:char('[')) { app.move_previewed_hold(-1) }
  if ui.is_pressed(:char(']')) { app.move_previewed_hold(1) }
  if ui.is_pressed(:char('0')) { app.zero_previewed_hold() }
  if ui.is_pressed(:enter, help: "set") { app.confirm_preview() }
}

fn cursor_keys(edit app: App) {
  if ui.is_pressed(:left) { app.move_cursor(-1) }
  if ui.is_pressed(:right) { app.move_cursor(1) }
  if ui.is_pressed(:char(',')) { app.move_cursor(-10) }
  if ui.is_pressed(:char('.')) { app.move_cursor(10) }
  if ui.is_pressed(:char('p'), help: "peak") { app.select_next_peak() }
}

fn header(app: App, clock: RunningClock, columns: Size) {
  state = state_text(clock.state(app))
  title = "{minute_text(app.watch.now())} {state}  Outlook #{app.watch.exercise}"
  ui.row(gap: 1, padding: (1, 0), style: Style { reverse: true }, () => {
    ui.label(title)
    ui.spacer()
    ui.label(resources_text(app.watch, room: columns - title.size - 4))
  })
}

// At 80 columns no row is free for the holds, so the words that never change give way to them.
fn resources_text(watch: Watch, room: Int) -> Text {
  staff = "{watch.schedule.open.controllers()} of {watch.schedule.staff} staff"
  usual = "{staff} in use  Handover {handover_minutes} min"
  held = departures.held_text(watch) else return usual
  ["{held}  {usual}", "{held}  {staff} in use"].first_where(text => text.size <= room)
    else "{held}  {staff}"
}

table state_text(state: ClockState) -> Str {
  :running => "running"
  :paused  => "PAUSED "
  :waiting => "WAITING"
}

// Inside `with_size`, a page gets only the rows that are left over, however many it wants.
fn page(edit app: App, plan: Schedule) {
  ui.with_size((columns, rows) => match app.page {
    :chart if columns < chart.min_columns or rows < chart.min_rows =>
      ui.text("The chart needs a terminal of 80 by 24.")
    :chart => ui.canvas((edit frame) => chart.draw_bands(edit frame, app, plan))
    :flights => flight_list.show(edit app)
    :departures => departures.show(edit app)
    :help => help.show()
  })
}

fn status_line(edit app: App) {
  if app.notice.is_empty() { return feed_line(app.watch) }
  ui.label(" {app.notice}", style: styles.cursor)

  // The timer is named after the notice, so that a new one gets its full time.
  if ui.after(app.notice, notice_time) { app.notice.clear() }
}

fn feed_line(watch: Watch) {
  news = watch.updates.reversed()
    .map(update => "{minute_text(update.minute)} {update.callsign} {update.news}")
  ui.label(" {news.join("  ·  ")}", style: styles.muted)
}
