// The state of the display, and what the manager can do to it.
import ./airspace { Block, Sector }
import ./clock { Minute, minute_text }
import ./peaks { Peak }
import ./schedule { Change, Schedule, Staff }
import ./traffic { Flight }
import ./watch { Proposal, Watch }

// What the middle of the screen shows.
pub type Page = chart | flights | departures | help

// The selection is whichever block has `sector` at the minute `cursor`.
pub type App {
  pub readonly watch: Watch,
  pub readonly cursor: Minute,
  pub readonly sector: Sector = :west_high,
  pub readonly preview: Proposal? = none,
  pub page: Page = :chart,
  pub flight_row: Size = 0,
  pub is_paused: Bool = false,
  // What the last key did, or why it did nothing.
  pub notice: Text = "",
}

pub fn App.new(take watch: Watch) -> App { App { cursor: watch.now(), watch } }

// The clock waits while a page is read, and during a preview, so that it can't change just before
// Enter books it.
pub fn App.is_held(self) -> Bool { @preview is not none or @page != :chart }

// The schedule that's drawn.
pub fn App.plan(self) -> Schedule {
  proposal = @preview else return @watch.schedule
  @watch.preview(proposal) else panic("only a grouping that has its controllers is previewed")
}

pub fn App.block(self) -> Block { @plan().grouping_at(@cursor).block_of(@sector) }

pub fn App.advance(edit self) {
  @watch.advance()
  @move_cursor(0)
}

// The cursor stops at either end of the hour.
pub fn App.move_cursor(edit self, minutes: Int) {
  @cursor = (@cursor + minutes).clamp(@watch.forecast.start, @watch.forecast.end() - 1)
}

pub fn App.select_above(edit self) {
  @sector = Sector.all.get(Int(@block().first) - 1) else @sector
}

pub fn App.select_below(edit self) {
  @sector = Sector.all.get(Int(@block().last) + 1) else @sector
}

pub fn App.select_next_peak(edit self) {
  peak = peaks.next_after(@watch.forecast, @plan(), Peak { minute: @cursor, block: @block() })
  (@cursor, @sector) = (peak.minute, peak.block.first)
}

// The key that opens a page also closes it.
pub fn App.toggle_page(edit self, page: Page) {
  (@page, @flight_row) = (if @page == page { :chart } else { page }, 0)
}

// The rows of the list that's open.
pub fn App.listed_flights(self) -> List<Flight> {
  known = @watch.traffic
  match @page {
    :flights => known.flights_in(@block(), @cursor).sorted_by(flight => flight.callsign)
    :departures => known.flights
      .filter(flight => flight.is_departing(@watch.now()))
      .sorted_by(flight => (flight.take_off(), flight.callsign[..]))
    :chart | :help => []
  }
}

pub fn App.change_staff(edit self, step: Int) {
  @notice.clear()
  @close_preview()  // It might need the controller who is leaving.
  staff = Staff.of(@watch.schedule.staff + step)
    else return @notice.add("A watch has from 1 to 6 controllers.")
  if not @watch.set_staff(staff) {
    @notice = "Everyone is working or booked. Combine blocks or cancel a change first."
  }
}

// An earlier "Scheduled." mustn't seem to be about this preview.
fn App.open_preview(edit self, preview: Proposal) {
  @notice.clear()
  @preview = preview
}

pub fn App.preview_advice(edit self) { @open_preview(:advice) }

// Steps around the groupings that there are controllers for. The first step sets the change at the
// cursor, which is then free to look around the rest of the preview.
pub fn App.preview_grouping(edit self, step: Int) {
  shown = if @preview is some(:change(change)) {
    change
  } else {
    at = max(@cursor, @watch.schedule.earliest())
    Change { at, grouping: @watch.schedule.grouping_at(at) }
  }

  choices = airspace.groupings_for(@watch.schedule.staff)
  position = choices.find(shown.grouping) else panic("a grouping that's shown has its controllers")
  grouping = choices[(position + step).floor_mod(choices.size)]
  @open_preview(:change(Change { ..shown, grouping }))
}

// The change stops at the earliest minute that a handover allows, and at the end of the hour.
pub fn App.move_previewed_change(edit self, minutes: Int) {
  some(:change(change)) = @preview else return
  at = (change.at + minutes).clamp(@watch.schedule.earliest(), @watch.forecast.end() - 1)
  @open_preview(:change(Change { ..change, at }))
}

pub fn App.close_preview(edit self) { @preview = none }

pub fn App.book_preview(edit self) {
  proposal = @preview else return
  is_different = @plan().booked != @watch.schedule.booked
  @notice = if is_different and @watch.book(proposal) {
    "Scheduled."
  } else {
    "That changes nothing."
  }

  @close_preview()
}

pub fn App.cancel_last(edit self) {
  @notice = match (@watch.cancel_last(), @watch.schedule.handover) {
    (some(change), _) => "Canceled the change at {minute_text(change.at)}."
    (none, some(change)) =>
      "The handover for {minute_text(change.at)} has begun, so it can't be canceled."
    (none, none) => "No change is scheduled."
  }
}
