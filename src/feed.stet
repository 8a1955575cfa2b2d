// Makes up each minute's flight updates. They depend only on the exercise, and not on what the
// manager does.
import random { Rng }
import ./airways { Airway, Exercise, timed_route }
import ./exercise_time { Minute, minute_text }
import ./route { Route }
import ./traffic { Traffic }

// `route` is the flight's whole new route without any hold, or none if it's canceled. `delay` is
// how many minutes the update puts its start back.
pub data Update { minute: Minute, callsign: Text, news: Text, route: Route?, delay: Size = 0 }

// Most flights are filed this many minutes before they start, so the coming hour is mostly known.
pub const filing_notice = 70
const late_filing_chance = 0.05
const amendment_chance = 0.7
const cancellation_chance = 0.1

const airlines: [Str] = ["ALB", "GUL", "HRN", "KES", "PFN", "SKU", "TRN", "WRN"]

// Whether the flight has this route by its latest update, or if it has none, as it had `before`.
spec fn is_announced(updates: [Update], before: Traffic, callsign: Text, route: Route) -> Bool {
  latest = updates.last_where(update => update.callsign == callsign)
    else return before.knows(callsign, route)
  latest.route == route
}

// A delay uses up the hold, a cancellation ends it, and any other update keeps it.
spec fn hold_left(updates: [Update], before: Traffic, callsign: Text) -> Int {
  claim result >= 0

  last = updates.last() else return before.hold_of(callsign)
  hold = hold_left(updates[..updates.size - 1], before, callsign)
  if last.callsign != callsign { return hold }
  if last.route is none { 0 } else { max(hold - last.delay, 0) }
}

// Applies this minute's updates to the traffic, and returns them.
pub fn receive(edit traffic: Traffic, exercise: Exercise, now: Minute) -> List<Update> {
  // Every update takes effect, and nothing else changes, except that flights go once they've really
  // finished, which a held one does later than it filed.
  claim every callsign: Text {
    every route: Route {
      traffic.knows(callsign, route)
        == (is_announced(result, old traffic, callsign, route)
          and route.span().end + hold_left(result, old traffic, callsign) * 60 > now * 60)
    }
  }

  claim every flight in traffic.flights {
    flight.hold == hold_left(result, old traffic, flight.callsign)
  }

  updates = made_up_updates(traffic, exercise, now)
  apply(edit traffic, updates)
  traffic.forget_finished(now)
  updates
}

fn apply(edit traffic: Traffic, updates: [Update]) {
  claim every callsign: Text {
    every route: Route {
      traffic.knows(callsign, route) == is_announced(updates, old traffic, callsign, route)
    }
  }

  claim every callsign: Text {
    traffic.hold_of(callsign) == hold_left(updates, old traffic, callsign)
  }

  for done, update in updates {
    invariant every callsign: Text {
      every route: Route {
        traffic.knows(callsign, route)
          == is_announced(updates[..done], old traffic, callsign, route)
      }
    }

    if update.route is some(new_route) {
      traffic.file(update.callsign, new_route, update.delay)
    } else {
      traffic.cancel(update.callsign)
    }
  }
}

fn made_up_updates(traffic: Traffic, exercise: Exercise, now: Minute) -> List<Update> {
  var rng = random.stream(exercise, now), updates = List<Update>()
  for airway in Airway.all {
    if rng.chance(airway.flights_per_hour(exercise, now + filing_notice) / 60.0) {
      updates.push(new_flight(edit rng, airway, now))
    }
  }

  if rng.chance(amendment_chance) and rng.choice(amendable(traffic, now)) is some(position) {
    flight = traffic.flights[position]
    if amendment(edit rng, flight.callsign, flight.filed, now) is some(update) {
      updates.push(update)
    }
  }

  updates
}

// The positions of the flights that would still be known if nothing were held. One that lingers
// only because of its hold mustn't be among them, or it would change which flight is picked.
fn amendable(traffic: Traffic, now: Minute) -> List<Size> {
  var positions = List<Size>()
  for position, flight in traffic.flights {
    if flight.filed.span().end > (now - 1) * 60 { positions.push(position) }
  }

  positions
}

fn new_flight(edit rng: Rng, airway: Airway, now: Minute) -> Update {
  is_late = rng.chance(late_filing_chance)
  start = now + if is_late { rng.between(3, 25) } else { filing_notice }
  var points = airway.flown_at(10 * rng.between(28, 40))
  if rng.chance(0.5) { points.reverse() }

  verb = if is_late { "filed late" } else { "filed" }
  Update {
    minute: now,
    callsign: "{airlines[rng.below(airlines.size)]}{flight_number(airway, now)}",
    news: "{verb} for {minute_text(start)}",
    route: timed_route(start * 60 + rng.below(60), points),
  }
}

// An airway gets at most one flight a minute, and 7919 is prime, so a number comes around again
// only after eleven hours.
fn flight_number(airway: Airway, now: Minute) -> Int {
  1000 + ((now * Airway.all.size + Int(airway)) * 7919).floor_mod(9000)
}

fn amendment(edit rng: Rng, callsign: Str, filed: Route, now: Minute) -> Update? {
  start = filed.span().start
  var points = filed.fixes.map(fix => fix.point)
  next = try filed.fixes.find_where(fix => fix.time > now * 60)
  if next == 0 {
    if rng.chance(cancellation_chance) {
      return Update { minute: now, callsign, news: "canceled", route: none }
    }

    delay = rng.between(2, 12)
    return Update {
      minute: now,
      callsign,
      news: "delayed {delay} min",
      route: timed_route(start + delay * 60, points),
      delay,
    }
  }

  // A flight that's under way keeps the leg that it's on, and its destination.
  changed = next + 1
  if changed >= points.size - 1 { return none }

  // Only a flight that's cruising there asks for another level.
  level = 10 * rng.between(22, 40)
  news: Text = if points[changed].level >= 280
      and level != points[changed].level
      and rng.chance(0.6) {
    points[changed].level = level
    "cleared to FL{level}"
  } else {
    points.remove(changed)
    "given a direct route"
  }

  Update { minute: now, callsign, news, route: timed_route(start, points) }
}
