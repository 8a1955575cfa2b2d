// One exercise in progress: its traffic, its schedule, and the outlook that follows from them.
import ./advice { recommend }
import ./airspace { Grouping }
import ./airways { Exercise }
import ./exercise_time { Minute }
import ./feed { Update }
import ./forecast { Forecast, is_forecast_of }
import ./schedule { Change, Schedule, Staff, gives_notice }
import ./traffic { Flight, Holds, Traffic, has_holds, moves_with_notice }

const first_minute = 6 * 60

// The feed runs for this long before the watch begins, so that there are flights in the air.
const warm_up_minutes = feed.filing_notice + 60

// The latest updates are kept for the screen, which has room for this many.
const kept_updates = 2

pub type Watch {
  pub readonly exercise: Exercise,
  pub readonly traffic: Traffic,
  pub readonly updates: List<Update>,
  pub readonly schedule: Schedule,
  pub readonly forecast: Forecast,
  pub readonly advised: Schedule,
}
  // Neither the forecast nor the advice is ever out of date.
  claim is_forecast_of(@forecast, @traffic, @schedule.now)
  claim @advised == recommend(@forecast, @schedule)
  claim gives_notice(@advised, @schedule)

pub fn Watch.new(exercise: Exercise, staff: Staff) -> Watch {
  claim result.schedule.staff == staff

  var known = Traffic.new(), updates = List<Update>()
  for minute in first_minute - warm_up_minutes..=first_minute {
    updates = latest(updates + feed.receive(edit known, exercise, minute))
  }

  (hour, plan) = (Forecast.of(known, first_minute), Schedule.new(first_minute, staff))
  Watch {
    exercise,
    traffic: known,
    updates,
    advised: recommend(hour, plan),
    schedule: plan,
    forecast: hour,
  }
}

fn latest(updates: [Update]) -> List<Update> { updates.last_items(kept_updates) }

pub fn Watch.now(self) -> Minute { @schedule.now }

pub fn Watch.advance(edit self) {
  // However the traffic and the advice change, nothing is scheduled unless the manager books it.
  claim @now() == (old self).now() + 1 and @schedule.staff == old @schedule.staff
  claim every minute: Minute {
    if minute >= @now() {
      @schedule.grouping_at(minute) == (old @schedule).grouping_at(minute)
    }
  }

  @schedule.advance()
  @updates = latest(@updates + feed.receive(edit @traffic, @exercise, @schedule.now))
  @forecast = Forecast.of(@traffic, @schedule.now)
  @advised = recommend(@forecast, @schedule)
}

// Returns false if the schedule needs more controllers than that.
pub fn Watch.set_staff(edit self, staff: Staff) -> Bool {
  claim @schedule.staff == if result { staff } else { old @schedule.staff }
  claim @traffic == old @traffic and @now() == (old self).now()
  claim every minute: Minute {
    @schedule.grouping_at(minute) == (old @schedule).grouping_at(minute)
  }

  is_set = @schedule.set_staff(staff)
  @advised = recommend(@forecast, @schedule)
  is_set
}

// What the manager can preview, and then book.
pub type Proposal = advice | change(Change)

// The schedule that a proposal would give, or none if there aren't enough controllers for it.
pub fn Watch.preview(self, proposal: Proposal) -> Schedule? {
  claim if result is some(plan) { gives_notice(plan, @schedule) }

  // The manager is shown what they asked for.
  claim if proposal is :advice { result == @advised }
  claim if proposal is :change(Change { at, grouping }) {
    if result is some(plan) {
      plan.grouping_at(max(at, @schedule.earliest())) == grouping
    } else {
      grouping.controllers() > @schedule.staff
    }
  }

  match proposal {
    :advice => @advised
    :change(change) => @schedule.with_change(change.at, change.grouping)
  }
}

// Returns false if there aren't enough controllers for the proposal.
pub fn Watch.book(edit self, proposal: Proposal) -> Bool {
  claim gives_notice(@schedule, old @schedule) and @traffic == old @traffic

  // What's booked is just what was previewed.
  claim @schedule == ((old self).preview(proposal) else old @schedule)

  @schedule = @preview(proposal) else return false
  @advised = recommend(@forecast, @schedule)
  true
}

pub fn Watch.cancel_last(edit self) -> Change? {
  claim gives_notice(@schedule, old @schedule) and @traffic == old @traffic
  claim result == (old @schedule).booked.last()
  claim (old @schedule).booked
    == if result is some(last) { @schedule.booked + [last] } else { @schedule.booked }

  canceled = @schedule.cancel_last()
  @advised = recommend(@forecast, @schedule)
  canceled
}

// The watch as it would be with these holds, or none if any of them isn't allowed.
pub fn Watch.with_holds(self, holds: Holds) -> Watch? {
  claim (result is not none) == @traffic.permits(holds, @now())
  claim if result is some(held) {
    has_holds(held.traffic, @traffic, holds) and moves_with_notice(held.traffic, @traffic, @now())
  }

  // Holds leave the schedule alone.
  claim if result is some(held) {
    held.schedule == @schedule and held.exercise == @exercise and held.updates == @updates
  }

  known = try @traffic.with_holds(holds, @now())
  hour = Forecast.of(known, @now())
  Watch { ..self, traffic: known, advised: recommend(hour, @schedule), forecast: hour }
}

// The held flights that are still on the Departures page.
pub fn Watch.held_departures(self) -> List<Flight> {
  @traffic.flights.filter(flight => flight.hold > 0 and flight.is_departing(@now()))
}

// The flight-minutes over capacity that the advice leaves in the hour.
pub fn Watch.advised_excess(self) -> Int { @forecast.total_excess(@advised) }
