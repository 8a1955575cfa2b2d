// How much real time the present minute of the exercise has had. Each `now` is the time since the
// program started.

// `counted` is the running time up to `started`, which is none while the stopwatch is stopped.
pub type Stopwatch { pub readonly counted: Duration, pub readonly started: Duration? }

pub fn Stopwatch.new() -> Stopwatch { Stopwatch { counted: 0s, started: none } }

// It does nothing if the stopwatch is already running.
pub fn Stopwatch.start(edit self, now: Duration) { @started = @started else now }

pub fn Stopwatch.stop(edit self, now: Duration) {
  if @started.take() is some(started) { @counted += now - started }
}

// Goes on to the next minute. That gets the time by which this one ran over, so that late timers
// don't add up. Whole minutes that were missed, as when the program is suspended, are skipped.
pub fn Stopwatch.lap(edit self, now: Duration, pace: Duration) {
  @stop(now)
  @counted -= @counted.round_down(pace)
  @start(now)
}
