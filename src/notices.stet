// The words that say what a key did, or why it did nothing.
import ./exercise_time { Minute, minute_text, second_text }
import ./schedule { Change, Schedule }
import ./traffic { Flight, Holds, hold_notice_minutes }
import ./watch { Watch }

pub const scheduled = "Scheduled."
pub const unchanged = "That changes nothing."
pub const staff_out_of_range = "A watch has from 1 to 6 controllers."
pub const staff_needed = "Everyone is working or booked. Combine blocks or cancel a change first."
pub const no_flight_to_hold = "There's no flight to hold."

// Why a hold can't be released. The preview of `u` gives this reason too.
pub const take_off_rule = "a take-off needs {hold_notice_minutes} min notice"
pub const too_late_to_release = "It's too late to release it: {take_off_rule}."

pub fn canceled(change: Change) -> Text { "Canceled the change at {minute_text(change.at)}." }

pub fn nothing_to_cancel(plan: Schedule) -> Text {
  change = plan.handover else return "No change is scheduled."
  "The handover for {minute_text(change.at)} has begun, so it can't be canceled."
}

pub fn holds_set(holds: Holds) -> Text {
  if holds.all((_, hold) => hold == 0) { "Released." } else { "Held." }
}

// Why a flight can't be held, given that it can't.
pub fn cannot_hold(flight: Flight, now: Minute) -> Text {
  time = second_text(flight.take_off())
  why: Text = if flight.airport() is none {
    "it comes from outside the airspace"
  } else if not flight.is_departing(now) {
    "it took off at {time}"
  } else {
    "take-off at {time} is under {hold_notice_minutes} min away"
  }

  what = if flight.hold > 0 { "'s hold can't be changed" } else { " can't be held" }
  "{flight.callsign}{what}: {why}."
}

pub fn nothing_to_suggest(watch: Watch) -> Text {
  if watch.advised_excess() == 0 { return "No holds to suggest: the advice leaves no overload." }
  "No single new or longer hold cuts the overload without adding to a later one."
}

pub fn nothing_to_release(watch: Watch) -> Text {
  if watch.held_departures().is_empty() {
    return "There's nothing to release: no departure is held."
  }

  "There's nothing to release in time: {take_off_rule}."
}
