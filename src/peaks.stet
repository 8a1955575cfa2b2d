// The minutes that are most worth a look.
import ./airspace { Block }
import ./exercise_time { Minute }
import ./forecast { Forecast }
import ./schedule { Schedule }

pub data Peak { minute: Minute, block: Block }

// Peaks are visited from left to right, and then from top to bottom.
fn Peak.place(self) -> (Minute, Int) { (@minute, Int(@block.first)) }

fn fullness(hour: Forecast, block: Block, minute: Minute) -> (Int, Size) {
  (hour.strain(block, minute), hour.count(block, minute))
}

// The fullest minute of each spell in which a block is worked while it's busy or overloaded.
fn busy_peaks(hour: Forecast, plan: Schedule) -> List<Peak> {
  var peaks = List<Peak>()
  for block in Block.all {
    var is_in_spell = false
    for minute in hour.start..hour.end() {
      is_busy = plan.grouping_at(minute).blocks.has(block) and hour.is_busy(block, minute)
      if is_busy and not is_in_spell {
        peaks.push(Peak { minute, block })
      } else if is_busy {
        edit peak = peaks[peaks.size - 1]
        if fullness(hour, block, minute) > fullness(hour, block, peak.minute) {
          peak.minute = minute
        }
      }

      is_in_spell = is_busy
    }
  }

  peaks.sorted_by(peak => peak.place())
}

fn nearest_to_capacity(hour: Forecast, plan: Schedule) -> Peak {
  var fullest = List<Peak>()
  for minute in hour.start..hour.end() {
    fullest.push(Peak { minute, block: hour.fullest(plan.grouping_at(minute), minute) })
  }

  fullest.max_by(peak => hour.strain(peak.block, peak.minute)) else panic("a forecast has minutes")
}

// The first peak follows the last. A quiet hour has one peak, which is its fullest minute.
pub fn next_after(hour: Forecast, plan: Schedule, here: Peak) -> Peak {
  peaks = busy_peaks(hour, plan)
  peaks.first_where(peak => peak.place() > here.place())
    else peaks.first()
    else nearest_to_capacity(hour, plan)
}
