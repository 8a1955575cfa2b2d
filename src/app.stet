// The state of the display, and what the manager can do to it.
import ./airspace { Block, Sector }
import ./clock { Minute }
import ./notices
import ./peaks { Peak }
import ./release { can_release, is_released, releases }
import ./schedule { Change, Schedule, Staff }
import ./stopwatch { Stopwatch }
import ./suggestion { helps, suggest }
import ./traffic { Flight, Hold, Holds, moves_with_notice }
import ./watch { Proposal, Watch }

// What the middle of the screen shows.
pub type Page = chart | flights | departures | help

// `by_hand` has the callsign of the flight whose hold the keys change.
pub type HoldKind = by_hand(Text) | suggestion | release_all

// `outcome` is the watch as it would be with the holds, which is both what's drawn and what Enter
// sets.
pub data HoldPreview { holds: Holds, kind: HoldKind, outcome: Watch }

pub type Preview = schedule(Proposal) | holds(HoldPreview)

const default_hold = 5

// The selection is whichever block has `sector` at the minute `cursor`.
pub type App {
  pub readonly watch: Watch,
  pub readonly cursor: Minute,
  pub readonly sector: Sector = :west_high,
  pub readonly preview: Preview? = none,
  pub page: Page = :chart,
  pub flight_row: Size = 0,
  pub is_paused: Bool = false,
  pub stopwatch: Stopwatch = Stopwatch.new(),
  // What the last key did, or why it did nothing.
  pub notice: Text = "",
}
  // A preview of holds is never out of date.
  claim if @preview is some(:holds(proposed)) {
    @watch.with_holds(proposed.holds) == proposed.outcome
  }

  // Only the clock and Enter change the traffic.
  claim every method except [advance, confirm_preview] { @watch.traffic == old @watch.traffic }

pub fn App.new(take watch: Watch) -> App { App { cursor: watch.now(), watch } }

// The clock waits while a page is read, and during a preview, so that it can't change just before
// Enter books it.
pub fn App.is_waiting(self) -> Bool { @preview is not none or @page != :chart }

// The watch that's drawn.
pub fn App.shown(self) -> read Watch {
  if @preview is some(:holds(proposed)) { proposed.outcome } else { @watch }
}

// The schedule that's drawn.
pub fn App.plan(self) -> Schedule {
  some(:schedule(proposal)) = @preview else return @watch.schedule
  @watch.preview(proposal) else panic("only a grouping that has its controllers is previewed")
}

pub fn App.block(self) -> Block { @plan().grouping_at(@cursor).block_of(@sector) }

pub fn App.advance(edit self) {
  @close_preview()
  @watch.advance()
  @move_cursor(0)
}

// The cursor stops at either end of the hour.
pub fn App.move_cursor(edit self, minutes: Int) {
  @cursor = (@cursor + minutes).clamp(@watch.forecast.start, @watch.forecast.end() - 1)
}

pub fn App.select_above(edit self) {
  @sector = Sector.all.get(Int(@block().first) - 1) else @sector
}

pub fn App.select_below(edit self) {
  @sector = Sector.all.get(Int(@block().last) + 1) else @sector
}

pub fn App.select_next_peak(edit self) {
  peak = peaks.next_after(@shown().forecast, @plan(), Peak { minute: @cursor, block: @block() })
  (@cursor, @sector) = (peak.minute, peak.block.first)
}

// The key that opens a page also closes it.
pub fn App.toggle_page(edit self, page: Page) {
  (@page, @flight_row) = (if @page == page { :chart } else { page }, 0)
}

// The rows of the list that's open.
pub fn App.listed_flights(self) -> List<Flight> {
  known = @shown().traffic
  match @page {
    :flights => known.flights_in(@block(), @cursor).sorted_by(flight => flight.callsign)
    :departures => known.flights
      .filter(flight => flight.is_departing(@watch.now()))
      .sorted_by(flight => (flight.take_off(), flight.callsign[..]))
    :chart | :help => []
  }
}

pub fn App.change_staff(edit self, step: Int) {
  @notice.clear()
  @close_preview()  // It might need the controller who is leaving.
  staff = Staff.of(@watch.schedule.staff + step) else return @notice.add(notices.staff_out_of_range)
  if not @watch.set_staff(staff) { @notice = notices.staff_needed }
}

// An earlier "Scheduled." mustn't seem to be about this preview.
fn App.open_preview(edit self, proposal: Proposal) {
  @notice.clear()
  @preview = :schedule(proposal)
}

pub fn App.preview_advice(edit self) { @open_preview(:advice) }

// Steps around the groupings that there are controllers for. The first step sets the change at the
// cursor, which is then free to look around the rest of the preview.
pub fn App.preview_grouping(edit self, step: Int) {
  shown = if @preview is some(:schedule(:change(change))) {
    change
  } else {
    at = max(@cursor, @watch.schedule.earliest())
    Change { at, grouping: @watch.schedule.grouping_at(at) }
  }

  choices = airspace.groupings_for(@watch.schedule.staff)
  position = choices.find(shown.grouping) else panic("a grouping that's shown has its controllers")
  grouping = choices[(position + step).floor_mod(choices.size)]
  @open_preview(:change(Change { ..shown, grouping }))
}

// The change stops at the earliest minute that a handover allows, and at the end of the hour.
pub fn App.move_previewed_change(edit self, minutes: Int) {
  some(:schedule(:change(change))) = @preview else return
  at = (change.at + minutes).clamp(@watch.schedule.earliest(), @watch.forecast.end() - 1)
  @open_preview(:change(Change { ..change, at }))
}

// Returns false, and changes nothing, if any of the holds isn't allowed.
fn App.preview_holds(edit self, take holds: Holds, take kind: HoldKind) -> Bool {
  outcome = @watch.with_holds(holds) else return false
  @notice.clear()
  (@preview, @page) = (:holds(HoldPreview { holds, kind, outcome }), :chart)
  true
}

fn App.preview_hold(edit self, callsign: Text, hold: Hold) -> Bool {
  @preview_holds(Map.of_pairs([(callsign, hold)]), :by_hand(callsign))
}

pub fn App.preview_suggestion(edit self) {
  claim identical(@preview, old @preview)
    or @preview is some(:holds(proposed)) and helps(proposed.outcome, @watch)

  holds = suggest(@watch) else {
    @notice = notices.nothing_to_suggest(@watch)
    return
  }

  if not @preview_holds(holds, :suggestion) { panic("suggested holds are allowed") }
}

pub fn App.preview_release_all(edit self) {
  claim @watch == old @watch
  claim if can_release(@watch.traffic, @watch.now()) {
    @preview is some(:holds(proposed))
      and proposed.kind is :release_all
      and is_released(proposed.outcome.traffic, @watch.traffic, @watch.now())
  } else {
    identical(@preview, old @preview)
  }

  // It never adds or lengthens a hold.
  claim identical(@preview, old @preview)
    or every i, was in @watch.traffic.flights { @shown().traffic.flights[i].hold <= was.hold }

  holds = releases(@watch.traffic, @watch.now())
  if holds.is_empty() {
    @notice = notices.nothing_to_release(@watch)
    return
  }

  if not @preview_holds(holds, :release_all) { panic("these releases are allowed") }
}

pub fn App.hold_selected(edit self) {
  listed = @listed_flights()
  row = listed.get(@flight_row) else {
    @notice = notices.no_flight_to_hold
    return
  }

  // The row may show a previewed hold, and not the one that's set.
  flight = copy (@watch.traffic.find(row.callsign) else panic("a preview has the same flights"))
  if not @preview_hold(row.callsign, if flight.hold > 0 { flight.hold } else { default_hold }) {
    @notice = notices.cannot_hold(flight, @watch.now())
  }
}

spec fn App.is_holding_by_hand(self) -> Bool {
  @preview is some(:holds(HoldPreview { kind: :by_hand(_), .. }))
}

// The hold stops at the shortest and the longest that are allowed.
pub fn App.move_previewed_hold(edit self, minutes: Int) {
  claim (old self).is_holding_by_hand() or identical(self, old self)

  some(:holds(HoldPreview { holds, kind: :by_hand(callsign), .. })) = @preview else return
  if Hold.of(holds[callsign] + minutes) is some(hold) { _ = @preview_hold(callsign, hold) }
}

pub fn App.preview_release(edit self) {
  claim (old self).is_holding_by_hand() or identical(self, old self)

  some(:holds(HoldPreview { kind: :by_hand(callsign), .. })) = @preview else return
  if not @preview_hold(callsign, 0) { @notice = notices.too_late_to_release }
}

pub fn App.close_preview(edit self) { @preview = none }

pub fn App.confirm_preview(edit self) {
  claim moves_with_notice(@watch.traffic, old @watch.traffic, @watch.now())

  // What Enter sets is what was shown.
  claim @watch.traffic == (old self).shown().traffic
  claim if old @preview is some(:holds(_)) { @watch == (old self).shown() }

  is_different = @plan().booked != @watch.schedule.booked
  preview = @preview.take() else return
  @notice = match preview {
    :schedule(proposal) if is_different and @watch.book(proposal) => notices.scheduled
    :holds(proposed) if proposed.outcome != @watch => {
      @watch = proposed.outcome
      notices.holds_set(proposed.holds)
    }
    else => notices.unchanged
  }
}

pub fn App.cancel_last(edit self) {
  @close_preview()
  @notice = match @watch.cancel_last() {
    some(change) => notices.canceled(change)
    none => notices.nothing_to_cancel(@watch.schedule)
  }
}
