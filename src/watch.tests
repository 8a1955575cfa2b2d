import ./airspace { Block, Sector }

// The flight-minutes over capacity that are really worked in six hours.
fn overload_worked(exercise: Exercise, staff: Staff, follows_advice: Bool) -> Int {
  var shift = Watch.new(exercise, staff), total = 0, last_change = shift.now()
  for _ in 0..360 {
    if follows_advice {
      expect shift.book(:advice) and shift.advised == shift.schedule
    }

    before = shift.schedule.open
    shift.advance()
    open = shift.schedule.open
    if open != before {
      expect shift.now() - last_change >= 10 and open.blocks.size <= staff
      last_change = shift.now()
    }

    total += shift.forecast.grouping_excess(open, shift.now())
  }

  total
}

test "a manager who follows the advice through the updates avoids most of the overload" {
  exercise: Exercise = each(1, 2, 3)
  expect overload_worked(exercise, 4, follows_advice: true) * 5
    < overload_worked(exercise, 4, follows_advice: false)
}

test "the forecast agrees with following every flight second by second" {
  var shift = Watch.new(each(1, 2), 4)
  for _ in 0..20 { shift.advance() }
  for minute in 380..440 {
    var seen = Set<(Block, Text)>()
    for flight in shift.traffic.flights {
      flown = flight.route.span()
      for time in max(minute * 60, flown.start)..min(minute * 60 + 60, flown.end) {
        point = flight.route.point_at(time)
        sector = Sector.all.first_where(each => each.volume().has(point)) else continue
        for block in Block.all.filter(each => each.has(sector)) {
          seen.add((block, flight.callsign))
        }
      }
    }

    for block in Block.all {
      expect shift.forecast.count(block, minute) == seen.count(each => each.0 == block)
    }
  }
}

test "a watch has all of the feed's flights, whatever the manager does" {
  var shift = Watch.new(2, 4), known = Traffic.new()
  for minute in 230..=360 { _ = feed.receive(edit known, 2, minute) }
  for minute in 361..420 {
    _ = shift.book(:advice)
    shift.advance()
    _ = feed.receive(edit known, 2, minute)
    expect shift.traffic == known
  }
}

test "a change that lacks its controllers isn't booked" {
  var shift = Watch.new(1, 2)
  expect not shift.book(:change(Change { at: 380, grouping: :areas }))
  expect shift.schedule == Schedule.new(360, 2)
}
