// Exercise time, which counts from midnight on the first day. Routes are timed to the second, and
// occupancy and changes of grouping to the minute.

pub type Second = Int
pub type Minute = Int

// The seconds from `start` up to `end`, which is left out. It's empty unless `start` comes first.
pub data Span { start: Second, end: Second }

pub fn Span.of_minute(minute: Minute) -> Span { Span { start: minute * 60, end: minute * 60 + 60 } }

pub fn Span.has(self, time: Second) -> Bool { @start <= time < @end }

pub fn Span.is_empty(self) -> Bool { @start >= @end }

pub fn Span.shared_with(self, other: Span) -> Span {
  Span { start: max(@start, other.start), end: min(@end, other.end) }
}

pub fn Span.overlaps(self, other: Span) -> Bool {
  claim result == any time: Second { @has(time) and other.has(time) }

  not @shared_with(other).is_empty()
}

pub fn minute_text(minute: Minute) -> Text {
  "{minute.floor_div(60).floor_mod(24).zero_pad(2)}:{minute.floor_mod(60).zero_pad(2)}"
}

pub fn second_text(time: Second) -> Text {
  "{minute_text(time.floor_div(60))}:{time.floor_mod(60).zero_pad(2)}"
}

expect minute_text(6 * 60 + 5) == "06:05"
expect minute_text(24 * 60 + 1) == "00:01"
expect second_text(24 * 3600 - 1) == "23:59:59"
