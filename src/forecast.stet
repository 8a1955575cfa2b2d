// The occupancy of every block in each minute of the coming hour.
import ./airspace { Block, Grouping }
import ./clock { Minute }
import ./schedule { Schedule }
import ./traffic { Traffic, is_present }

pub const horizon_minutes = 60

// `counts` has a list for each minute from `start`, with a count for each block.
pub data Forecast { start: Minute, counts: List<List<Size>> }

pub spec fn is_forecast_of(forecast: Forecast, traffic: Traffic, now: Int) -> Bool {
  forecast.start == now
    and forecast.counts.size == horizon_minutes
    and every ahead, counts in forecast.counts {
      counts.size == Block.all.size and every block: Block {
        counts[Int(block)]
          == traffic.flights.count(flight => is_present(flight.route, block, now + ahead))
      }
    }
}

pub fn Forecast.of(traffic: Traffic, now: Minute) -> Forecast {
  claim is_forecast_of(result, traffic, now)

  counts = List.filled_by(
    horizon_minutes,
    ahead => Block.all.map(block => traffic.occupancy(block, now + ahead)),
  )
  Forecast { start: now, counts }
}

pub fn Forecast.end(self) -> Minute { @start + @counts.size }

pub fn Forecast.count(self, block: Block, minute: Minute) -> Size {
  @counts[minute - @start][Int(block)]
}

// Every claim about an overload reads the forecast through `count`.
pub proof fn count_matches_traffic(hour: Forecast, traffic: Traffic, block: Block, minute: Minute) {
  require is_forecast_of(hour, traffic, hour.start), hour.start <= minute < hour.start + 60
  claim hour.count(block, minute)
    == traffic.flights.count(flight => is_present(flight.route, block, minute))
}

// How many flights the block has beyond its capacity.
pub fn Forecast.excess(self, block: Block, minute: Minute) -> Int {
  max(@count(block, minute) - block.capacity, 0)
}

// A late filing or two would overload a block that's this full.
pub fn Forecast.is_busy(self, block: Block, minute: Minute) -> Bool {
  @count(block, minute) >= block.capacity - 1
}

// The flights beyond capacity in all of a grouping's blocks. There are none outside the hour.
pub spec fn Forecast.flights_over(self, grouping: Grouping, minute: Int) -> Int {
  opaque
  counts = @counts.get(minute - @start) else return 0
  grouping.blocks.sum(block => max((counts.get(Int(block)) else 0) - block.capacity, 0))
}

pub spec fn Forecast.flight_minutes_over(self, plan: Schedule) -> Int {
  range_list(@start, @start + @counts.size)
    .sum(minute => @flights_over(plan.worked_at(minute), minute))
}

pub fn Forecast.grouping_excess(self, grouping: Grouping, minute: Minute) -> Int {
  claim result == @flights_over(grouping, minute)

  grouping.blocks.sum(block => @excess(block, minute))
}

// The block that's furthest over its capacity, or else nearest to it.
pub fn Forecast.fullest(self, grouping: Grouping, minute: Minute) -> Block {
  claim grouping.blocks.has(result)
  claim every block in grouping.blocks {
    @count(block, minute) - block.capacity <= @count(result, minute) - result.capacity
  }

  grouping.blocks.max_by(block => @count(block, minute) - block.capacity)
    else panic("a grouping has a block")
}

// A plan's overload over the whole hour, in flight-minutes beyond capacity.
pub fn Forecast.total_excess(self, plan: Schedule) -> Int {
  claim result == @flight_minutes_over(plan)

  var total = 0
  for minute in @start..@end() { total += @grouping_excess(plan.grouping_at(minute), minute) }
  total
}
