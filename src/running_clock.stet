// Decides when a minute of the exercise ends. That's when it has had a pace of running time, or
// when the manager steps past it. Each `now` is the real time since the program started.
import extra/term_ui as ui
import ./app { App }

pub type ClockState = running | paused | waiting

// `pace` is how long a minute lasts. `counted` is this minute's running time up to `started`, which
// is none while the clock is stopped.
pub type RunningClock {
  pace: Duration,
  is_paused: Bool = false,
  counted: Duration = 0s,
  started: Duration? = none,
}

pub fn RunningClock.new(pace: Duration) -> RunningClock { RunningClock { pace } }

// The clock waits while a page is read, and during a preview, so that it can't change just before
// Enter books it.
pub fn RunningClock.state(self, app: App) -> ClockState {
  if app.preview is not none or app.page != :chart { return :waiting }
  if @is_paused { :paused } else { :running }
}

pub fn RunningClock.toggle_pause(edit self) { @is_paused = not @is_paused }

// Ends the minute if it's due. The view calls this again after each key, so the clock stops and
// starts at the key's own time.
pub fn RunningClock.run(edit self, edit app: App) {
  now = ui.elapsed()
  if @state(app) is not :running { return @stop(now) }
  @started = @started else now

  // A new name or delay is a new timer, so it counts from when the clock last started.
  if ui.after("minute {app.watch.now()}", @pace - @counted) {
    app.advance()
    @carry_over(now)
  }
}

// Ends the minute at once. Its running time is forgotten, so that the next one lasts a whole pace.
pub fn RunningClock.step(edit self, edit app: App) {
  app.advance()
  (@counted, @started) = (0s, none)
}

fn RunningClock.stop(edit self, now: Duration) {
  if @started.take() is some(started) { @counted += now - started }
}

// The next minute gets the time by which this one ran over, so that late timers don't add up. Whole
// minutes that were missed, as when the program is suspended, are skipped.
fn RunningClock.carry_over(edit self, now: Duration) {
  @stop(now)
  @counted -= @counted.round_down(@pace)
  @started = now
}
