import ./airspace { Block, Sector }
import ./exercise_time { second_text }
import ./helpers { holding }
import ./later

// The flight-minutes over capacity that are really worked in six hours.
fn overload_worked(exercise: Exercise, staff: Staff, follows_advice: Bool) -> Int {
  var shift = Watch.new(exercise, staff), total = 0, last_change = shift.now()
  for _ in 0..360 {
    if follows_advice {
      expect shift.book(:advice) and shift.advised == shift.schedule
    }

    before = shift.schedule.open
    shift.advance()
    open = shift.schedule.open
    if open != before {
      expect shift.now() - last_change >= 10 and open.blocks.size <= staff
      last_change = shift.now()
    }

    total += shift.forecast.grouping_excess(open, shift.now())
  }

  total
}

test "a manager who follows the advice through the updates avoids most of the overload" {
  set_time_limit(120s)
  exercise: Exercise = each(1, 2, 3)
  expect overload_worked(exercise, 4, follows_advice: true) * 5
    < overload_worked(exercise, 4, follows_advice: false)
}

test "the forecast agrees with following every flight second by second" {
  var shift = Watch.new(each(1, 2), 4)
  for _ in 0..20 { shift.advance() }
  for minute in 380..440 {
    var seen = Set<(Block, Text)>()
    for flight in shift.traffic.flights {
      flown = flight.route.span()
      for time in max(minute * 60, flown.start)..min(minute * 60 + 60, flown.end) {
        point = flight.route.point_at(time)
        sector = Sector.all.first_where(each => each.volume().has(point)) else continue
        for block in Block.all.filter(each => each.has(sector)) {
          seen.add((block, flight.callsign))
        }
      }
    }

    for block in Block.all {
      expect shift.forecast.count(block, minute) == seen.count(each => each.0 == block)
    }
  }
}

test "a watch has all of the feed's flights, whatever the manager does" {
  var shift = Watch.new(2, 4), known = Traffic.new()
  for minute in 230..=360 { _ = feed.receive(edit known, 2, minute) }
  for minute in 361..420 {
    _ = shift.book(:advice)
    shift.advance()
    _ = feed.receive(edit known, 2, minute)
    expect shift.traffic == known
  }
}

test "a change that lacks its controllers isn't booked" {
  var shift = Watch.new(1, 2)
  expect not shift.book(:change(Change { at: 380, grouping: :areas }))
  expect shift.schedule == Schedule.new(360, 2)
}

fn Watch.run_to(edit self, minute: Minute) {
  while @now() < minute { @advance() }
}

// A flight's hold, and the times when it starts and ends.
fn Watch.timing(self, callsign: Str) -> (Int, Text, Text) {
  flight = @traffic.find(callsign) else panic("the flight is known")
  (flight.hold, second_text(flight.take_off()), second_text(flight.route.span().end))
}

test "the advice follows a hold, and the schedule doesn't" {
  var shift = Watch.new(1, 4)
  expect shift.advised_excess() == 8
  expect holding(shift, [("KES4292", 5)]).advised_excess() == 6
  expect holding(shift, [("HRN4342", 5)]).advised_excess() == 13

  _ = shift.book(:advice)
  expect holding(shift, [("HRN4342", 5)]).schedule == shift.schedule
}

test "a hold can push overload out of the hour and into later minutes" {
  shift = Watch.new(18, 4)
  held = holding(shift, [("WRN7460", 5)])
  expect (shift.advised_excess(), held.advised_excess()) == (26, 23)
  expect (later.total_excess(shift.traffic, 360), later.total_excess(held.traffic, 360)) == (8, 13)
}

test "a cancellation ends a hold, and a delay uses it up" {
  var shift = holding(Watch.new(1, 4), [("HRN4342", 5), ("KES2607", 3), ("KES3084", 15)])
  shift.run_to(363)
  expect shift.traffic.find("HRN4342") is none

  shift.run_to(364)
  expect shift.timing("KES2607") is (0, "06:47:05", _)

  shift.run_to(371)
  expect shift.timing("KES3084") is (15, "06:35:05", _)
  shift.run_to(372)
  expect shift.timing("KES3084") is (5, "06:35:05", _)
}

test "a new route keeps the hold, and the flight counts until it really lands" {
  set_time_limit(120s)
  var unheld = Watch.new(1, 4), shift = holding(unheld, [("TRN5925", 10)])
  while shift.now() < 540 {
    shift.advance()
    unheld.advance()
    expect shift.updates == unheld.updates
    if shift.now() == 389 {
      expect shift.updates.last() is some(update)
        and (update.callsign, update.news) == ("TRN5925", "given a direct route")
      expect shift.timing("TRN5925") == (10, "06:33:27", "07:07:21")
      expect unheld.timing("TRN5925") == (0, "06:23:27", "06:57:21")
    }

    if shift.now() == 427 {
      expect shift.traffic.flights_in(:west_low, 427).any(flight => flight.callsign == "TRN5925")
      expect shift.forecast.count(:west_low, 427) == unheld.forecast.count(:west_low, 427) + 1
    }
  }

  expect shift == unheld
}
