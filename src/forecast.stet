// The occupancy of every block in each minute of the coming hour.
import ./airspace { Block, Grouping }
import ./exercise_time { Minute }
import ./schedule { Schedule }
import ./traffic { Traffic, is_present }

pub const horizon_minutes = 60

// `counts` has a list for each minute from `start`, with a count for each block. `bottlenecks` is
// laid out the same way, and is stored because the advice reads each one hundreds of times.
pub type Forecast {
  pub readonly start: Minute,
  pub readonly counts: List<List<Size>>,
  bottlenecks: List<List<Block>>,
}
  claim @bottlenecks.size == @counts.size
  claim every ahead, tightest in @bottlenecks {
    tightest.size == Block.all.size
      and every block: Block { is_bottleneck(tightest[Int(block)], block, @counts[ahead]) }
  }

// A block's flights in one minute's counts, less its own capacity.
spec fn surplus(counts: [Size], block: Block) -> Int {
  (counts.get(Int(block)) else 0) - block.capacity
}

spec fn is_bottleneck(tightest: Block, block: Block, counts: [Size]) -> Bool {
  opaque
  block.contains(tightest) and every inner: Block {
    if block.contains(inner) { surplus(counts, inner) <= surplus(counts, tightest) }
  }
}

// A tie goes to the larger block.
fn find_bottleneck(block: Block, counts: [Size]) -> Block {
  claim is_bottleneck(result, block, counts)

  Block.all
      .filter(inner => block.contains(inner))
      .max_by(inner => counts[Int(inner)] - inner.capacity)
    else panic("a block contains itself")
}

pub fn Forecast.new(start: Minute, take counts: List<List<Size>>) -> Forecast {
  claim result.start == start and result.counts == counts

  bottlenecks = counts.map(minute => Block.all.map(block => find_bottleneck(block, minute)))
  Forecast { start, counts, bottlenecks }
}

pub spec fn is_forecast_of(forecast: Forecast, traffic: Traffic, now: Int) -> Bool {
  forecast.start == now
    and forecast.counts.size == horizon_minutes
    and every ahead, counts in forecast.counts {
      counts.size == Block.all.size and every block: Block {
        counts[Int(block)]
          == traffic.flights.count(flight => is_present(flight.route, block, now + ahead))
      }
    }
}

pub fn Forecast.of(traffic: Traffic, now: Minute) -> Forecast {
  claim is_forecast_of(result, traffic, now)

  counts = List.filled_by(
    horizon_minutes,
    ahead => Block.all.map(block => traffic.occupancy(block, now + ahead)),
  )
  Forecast.new(now, counts)
}

pub fn Forecast.end(self) -> Minute { @start + @counts.size }

pub fn Forecast.count(self, block: Block, minute: Minute) -> Size {
  claim result - block.capacity == surplus(@counts[minute - @start], block)

  @counts[minute - @start][Int(block)]
}

// This ties every claim about an overload to the traffic.
pub proof fn count_matches_traffic(hour: Forecast, traffic: Traffic, block: Block, minute: Minute) {
  require is_forecast_of(hour, traffic, hour.start), hour.start <= minute < hour.start + 60
  claim hour.count(block, minute)
    == traffic.flights.count(flight => is_present(flight.route, block, minute))
}

// Of the block and all those inside it, the one that's furthest over its capacity, or else nearest
// to it. A sector is no easier to work for being combined, so it keeps its own capacity.
pub fn Forecast.bottleneck(self, block: Block, minute: Minute) -> Block {
  claim block.contains(result)
  claim every inner: Block {
    if block.contains(inner) {
      @count(inner, minute) - inner.capacity <= @count(result, minute) - result.capacity
    }
  }

  @bottlenecks[minute - @start][Int(block)]
}

// How many flights too many the block's bottleneck has. It's negative while there's room.
pub fn Forecast.strain(self, block: Block, minute: Minute) -> Int {
  tightest = @bottleneck(block, minute)
  @count(tightest, minute) - tightest.capacity
}

// The most by which the block, or any block inside it, is over its capacity.
pub spec fn Forecast.block_over(self, block: Block, minute: Int) -> Int {
  opaque

  claim result >= 0

  counts = @counts.get(minute - @start) else return 0
  max(surplus(counts, @bottlenecks[minute - @start][Int(block)]), 0)
}

// A controller who is given more airspace is never less overloaded for it.
pub proof fn combining_never_helps(hour: Forecast, minute: Minute) {
  claim every block: Block {
    every inner: Block {
      if block.contains(inner) {
        hour.block_over(inner, minute) <= hour.block_over(block, minute)
      }
    }
  }
}

// How many flights too many the block has.
pub fn Forecast.excess(self, block: Block, minute: Minute) -> Int {
  claim result == @block_over(block, minute)
  claim every inner: Block {
    if block.contains(inner) { @count(inner, minute) - inner.capacity <= result }
  }

  claim result == 0 or any inner: Block {
    block.contains(inner) and @count(inner, minute) - inner.capacity == result
  }

  max(@strain(block, minute), 0)
}

// A late filing or two would overload a block that's this full.
pub fn Forecast.is_busy(self, block: Block, minute: Minute) -> Bool { @strain(block, minute) >= -1 }

// The flights beyond capacity in all of a grouping's blocks. There are none outside the hour.
pub spec fn Forecast.flights_over(self, grouping: Grouping, minute: Int) -> Int {
  opaque

  claim result >= 0

  grouping.blocks.sum(block => @block_over(block, minute))
}

pub spec fn Forecast.flight_minutes_over(self, plan: Schedule) -> Int {
  claim result >= 0

  range_list(@start, @start + @counts.size)
    .sum(minute => @flights_over(plan.worked_at(minute), minute))
}

pub fn Forecast.grouping_excess(self, grouping: Grouping, minute: Minute) -> Int {
  claim result == @flights_over(grouping, minute)

  grouping.blocks.sum(block => @excess(block, minute))
}

// The block that's most overloaded, or else nearest to it.
pub fn Forecast.fullest(self, grouping: Grouping, minute: Minute) -> Block {
  claim grouping.blocks.has(result)
  claim every block in grouping.blocks { @strain(block, minute) <= @strain(result, minute) }
  claim every block in grouping.blocks { @block_over(block, minute) <= @block_over(result, minute) }

  grouping.blocks.max_by(block => @strain(block, minute)) else panic("a grouping has a block")
}

// A plan's overload over the whole hour, in flight-minutes beyond capacity.
pub fn Forecast.total_excess(self, plan: Schedule) -> Int {
  claim result == @flight_minutes_over(plan)

  var total = 0
  for minute in @start..@end() { total += @grouping_excess(plan.grouping_at(minute), minute) }
  total
}
