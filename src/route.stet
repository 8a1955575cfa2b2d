// Where and when a route enters and leaves each sector. The arithmetic is in whole numbers, so the
// second when a flight leaves one sector is exactly the second when it enters the next.
import ./airspace { Extent, Point, Sector, Volume }
import ./exercise_time { Second, Span }

pub data Fix { time: Second, point: Point }

// A flight moves straight and steadily from each fix to the next. It appears at the time of the
// first, and is gone at the time of the last.
pub data Route { fixes: List<Fix> }
  where fixes.size >= 2 and every i in 1..fixes.size { fixes[i - 1].time < fixes[i].time }

pub fn Route.span(self) -> Span {
  Span { start: @fixes[0].time, end: @fixes[@fixes.size - 1].time }
}

// The two pass the same points, and `later` is `minutes` behind at each.
pub spec fn is_delayed(later: Route, route: Route, minutes: Int) -> Bool {
  later.fixes.size == route.fixes.size and every i, fix in route.fixes {
    later.fixes[i].point == fix.point and later.fixes[i].time == fix.time + minutes * 60
  }
}

pub fn Route.delayed(self, minutes: Int) -> Route {
  claim is_delayed(result, self, minutes)

  Route { fixes: @fixes.map(fix => Fix { ..fix, time: fix.time + minutes * 60 }) }
}

// Whether a coordinate that goes from `from` to `to` during `leg` is in `extent` at `time`. Both
// sides are multiplied by the leg's length, so nothing is rounded.
spec fn is_in_extent(leg: Span, from: Int, to: Int, extent: Extent, time: Int) -> Bool {
  length = leg.end - leg.start
  leg.start <= time < leg.end
    and extent.low * length
      <= from * length + (to - from) * (time - leg.start)
      < extent.high * length
}

spec fn is_leg_in(from: Fix, to: Fix, volume: Volume, time: Int) -> Bool {
  leg = Span { start: from.time, end: to.time }
  is_in_extent(leg, from.point.east, to.point.east, volume.east, time)
    and is_in_extent(leg, from.point.north, to.point.north, volume.north, time)
    and is_in_extent(leg, from.point.level, to.point.level, volume.level, time)
}

pub spec fn is_inside(route: Route, volume: Volume, time: Int) -> Bool {
  opaque
  any i in 1..route.fixes.size { is_leg_in(route.fixes[i - 1], route.fixes[i], volume, time) }
}

fn span_in_extent(leg: Span, from: Int, to: Int, extent: Extent) -> Span {
  require leg.start < leg.end

  claim every time: Second {
    result.has(time) == is_in_extent(leg, from, to, extent, time)
  }

  if from == to {
    return if extent.has(from) { leg } else { Span { ..leg, end: leg.start } }
  }

  length = leg.end - leg.start
  rate = (to - from).abs()
  (to_entry, to_exit) = if from < to {
    ((extent.low - from) * length, (extent.high - from) * length)
  } else {
    // On the way down, it's still outside when it's at `high`, and still inside when it's at `low`.
    ((from - extent.high) * length + 1, (from - extent.low) * length + 1)
  }

  leg.shared_with(Span {
    start: time_covered(to_entry, rate, leg.start),
    end: time_covered(to_exit, rate, leg.start),
  })
}

// The first second by which `distance` has been covered.
fn time_covered(distance: Int, rate: Int, start: Second) -> Second {
  require rate > 0

  claim every time: Second { (time >= result) == (rate * (time - start) >= distance) }

  start + distance.ceil_div(rate)
}

fn span_in_volume(from: Fix, to: Fix, volume: Volume) -> Span {
  require from.time < to.time

  claim every time: Second { result.has(time) == is_leg_in(from, to, volume, time) }

  leg = Span { start: from.time, end: to.time }
  span_in_extent(leg, from.point.east, to.point.east, volume.east)
    .shared_with(span_in_extent(leg, from.point.north, to.point.north, volume.north))
    .shared_with(span_in_extent(leg, from.point.level, to.point.level, volume.level))
}

// The route's unbroken stays in `volume`, in order.
pub fn Route.stays_in(self, volume: Volume) -> List<Span> {
  claim every time: Second {
    result.any(stay => stay.has(time)) == is_inside(self, volume, time)
  }

  var stays = List<Span>()
  for next in 1..@fixes.size {
    invariant every time: Second {
      stays.any(stay => stay.has(time))
        == any i in 1..next { is_leg_in(@fixes[i - 1], @fixes[i], volume, time) }
    }

    add_stay(edit stays, span_in_volume(@fixes[next - 1], @fixes[next], volume))
  }

  stays
}

// A span that begins as the last stay ends is part of that stay.
fn add_stay(edit stays: List<Span>, span: Span) {
  claim every time: Second {
    stays.any(stay => stay.has(time)) == ((old stays).any(stay => stay.has(time)) or span.has(time))
  }

  if span.is_empty() { return }
  if stays.last() is some(last) and last.start < last.end == span.start {
    stays[stays.size - 1].end = span.end
  } else {
    stays.push(span)
  }
}

// Each coordinate is rounded down, which never moves a point across a border.
pub fn Route.point_at(self, time: Second) -> Point {
  require @span().start <= time <= @span().end

  next = @fixes.find_where(fix => fix.time > time) else return @fixes[@fixes.size - 1].point
  (from, to) = (@fixes[next - 1], @fixes[next])
  (flown, length) = (time - from.time, to.time - from.time)
  Point {
    east: part_way(from.point.east, to.point.east, flown, length),
    north: part_way(from.point.north, to.point.north, flown, length),
    level: part_way(from.point.level, to.point.level, flown, length),
  }
}

fn part_way(from: Int, to: Int, flown: Int, length: Int) -> Int {
  from + ((to - from) * flown).floor_div(length)
}

pub table Manner | title: Str {
  taking_off     | "takeoff"
  landing        | "landing"
  climbing       | "climbing"
  descending     | "descending"
  crossing       | "crossing"
}

// The first second that a flight is inside a sector, or the first that it's outside again.
pub data Passage { time: Second, point: Point, manner: Manner }

pub data Visit { sector: Sector, entry: Passage, exit: Passage }

// Every stay in every sector, in the order that they're flown.
pub fn Route.visits(self) -> List<Visit> {
  var visits = List<Visit>()
  for sector in Sector.all {
    for stay in @stays_in(sector.volume()) {
      visits.push(Visit {
        sector,
        entry: @passage(sector, stay.start),
        exit: @passage(sector, stay.end),
      })
    }
  }

  visits.sort_by(visit => visit.entry.time)
  visits
}

fn Route.passage(self, sector: Sector, time: Second) -> Passage {
  Passage { time, point: @point_at(time), manner: @manner(sector.level, time) }
}

fn Route.manner(self, levels: Extent, time: Second) -> Manner {
  if time == @span().start { return :taking_off }
  if time == @span().end { return :landing }

  (before, after) = (@point_at(time - 1).level, @point_at(time).level)
  if levels.has(before) == levels.has(after) { return :crossing }
  if before < after { :climbing } else { :descending }
}
