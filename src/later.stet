// The overload after the charted hour, into which a hold can push a peak. No groupings are planned
// that far ahead, so it's judged by single sectors. The claims write the hour out as 60, so that a
// slip in `horizon_minutes` can't change the rule too.
import ./airspace { Block, Grouping }
import ./exercise_time { Minute }
import ./forecast { horizon_minutes }
import ./traffic { Traffic, is_present }

// How many flights too many a single sector has.
pub spec fn sector_over(traffic: Traffic, single: Block, minute: Int) -> Int {
  max(
    traffic.flights.count(flight => is_present(flight.route, single, minute)) - single.capacity,
    0,
  )
}

fn sector_excess(traffic: Traffic, single: Block, minute: Minute) -> Int {
  claim result == sector_over(traffic, single, minute)

  max(traffic.occupancy(single, minute) - single.capacity, 0)
}

spec fn sectors_over(traffic: Traffic, minute: Int) -> Int {
  opaque
  Grouping.all_split.blocks.sum(single => sector_over(traffic, single, minute))
}

fn sectors_excess(traffic: Traffic, minute: Minute) -> Int {
  claim result == sectors_over(traffic, minute)

  Grouping.all_split.blocks.sum(single => sector_excess(traffic, single, minute))
}

// The single sectors' flight-minutes over capacity, in all the minutes after the hour.
pub fn total_excess(traffic: Traffic, now: Minute) -> Int {
  claim result == range_list(now + 60, traffic.empty_from(now + 60))
    .sum(minute => sectors_over(traffic, minute))

  var total = 0
  start = now + horizon_minutes
  for minute in start..traffic.empty_from(start) { total += sectors_excess(traffic, minute) }
  total
}

// No single sector is further over its capacity in any minute after the hour.
pub spec fn is_no_worse_spec(after: Traffic, before: Traffic, now: Int) -> Bool {
  every minute: Minute {
    every single: Block {
      if minute >= now + 60 and single.first == single.last {
        sector_over(after, single, minute) <= sector_over(before, single, minute)
      }
    }
  }
}

pub fn is_no_worse(after: Traffic, before: Traffic, now: Minute) -> Bool {
  claim result == is_no_worse_spec(after, before, now)

  start = now + horizon_minutes
  every minute in start..after.empty_from(start) {
    Grouping.all_split.blocks.all(single => {
      sector_excess(after, single, minute) <= sector_excess(before, single, minute)
    })
  }
}
