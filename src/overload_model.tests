// What the two overload lines have to say. It's worked out from the traffic, without the forecast
// or the overload module, so that a slip in either shows as a difference.
import ./airspace { Block, Grouping, Sector }
import ./exercise_time { Minute, minute_text }
import ./schedule { Schedule }
import ./watch { Watch }

// `marks` has a character for each minute of the hour.
pub data OverloadLines { marks: Text, summary: Text }

// `plan` is the schedule that's drawn, which may be a preview.
pub fn expected_lines(watch: Watch, plan: Schedule) -> OverloadLines {
  var marks = "", minutes_left = 0, most = 0, worst = ""
  for minute in watch.now()..watch.now() + 60 {
    over = flights_over(watch, minute)
    (drawn, advised) = (plan.grouping_at(minute), watch.advised.grouping_at(minute))
    is_left = obstacle_at(watch, :whole, minute, over) is not none or not copes(advised, over)
    marks.add(if copes(drawn, over) { "·" } else if is_left { "X" } else { "!" })
    if copes(advised, over) { continue }

    minutes_left += 1
    for block in advised.blocks {
      if over[Int(block)] <= most { continue }
      most = over[Int(block)]
      why = obstacle_at(watch, block, minute, over) else "the least bad choice"
      worst = "{block.title} +{most} at {minute_text(minute)}: {why}"
    }
  }

  summary: Text = if minutes_left == 0 {
    "None this hour"
  } else {
    "{minutes_left} min. Worst {worst}"
  }

  OverloadLines { marks, summary }
}

// For each block, the most by which it or any block inside it is over capacity.
fn flights_over(watch: Watch, minute: Minute) -> List<Int> {
  var over = List.filled(Block.all.size, 0)
  for inner in Block.all {
    surplus = watch.traffic.occupancy(inner, minute) - inner.capacity
    for i, block in Block.all {
      if Sector.all.all(sector => block.has(sector) or not inner.has(sector)) {
        over[i] = max(over[i], surplus)
      }
    }
  }

  over
}

fn copes(grouping: Grouping, over: [Int]) -> Bool {
  grouping.blocks.all(block => over[Int(block)] <= 0)
}

// What would stop any advice from clearing the block, without adding to an overload elsewhere.
fn obstacle_at(watch: Watch, block: Block, minute: Minute, over: [Int]) -> Text? {
  (plan, advised) = (watch.schedule, watch.advised.grouping_at(minute))
  sectors_over = Sector.all
    .filter(sector => block.has(sector))
    .map(sector => over[Int(Grouping.all_split.block_of(sector))])
  if over[Int(block)] > 0 and sectors_over.has(over[Int(block)]) { return "no grouping clears it" }
  if minute < (plan.handover?.at else plan.now) + 10 { return "too soon for a handover" }

  var sizes = List<Size>()
  for grouping in Grouping.all {
    is_better = Sector.all.all(sector => {
      worked = grouping.block_of(sector)
      over[Int(worked)] == 0
        or not block.has(sector) and advised.block_of(sector) == advised.block_of(worked.first)
    })

    if is_better { sizes.push(grouping.blocks.size) }
  }

  needed = sizes.min() else return "no grouping clears it"
  if needed > plan.staff { "needs {needed} controllers" } else { none }
}
