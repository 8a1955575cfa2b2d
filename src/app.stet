// The state of the display, and how a preview ends. The parts have what else the manager can do.
part app/browsing, app/scheduling, app/holding

import ./airspace { Block, Sector }
import ./exercise_time { Minute }
import ./notices
import ./peaks { Peak }
import ./release { can_release, is_released, releases }
import ./schedule { Change, Schedule, Staff }
import ./suggestion { helps, suggest }
import ./traffic { Flight, Hold, Holds, moves_with_notice }
import ./watch { Proposal, Watch }

// What the middle of the screen shows.
pub type Page = chart | flights | departures | help

// `by_hand` has the callsign of the flight whose hold the keys change.
pub type HoldKind = by_hand(Text) | suggestion | release_all

// `outcome` is the watch as it would be with the holds, which is both what's drawn and what Enter
// sets.
pub data HoldPreview { holds: Holds, kind: HoldKind, outcome: Watch }

pub type Preview = schedule(Proposal) | holds(HoldPreview)

// The selection is whichever block has `sector` at the minute `cursor`.
pub type App {
  pub readonly watch: Watch,
  pub readonly cursor: Minute,
  pub readonly sector: Sector = :west_high,
  pub readonly preview: Preview? = none,
  pub page: Page = :chart,
  pub flight_row: Size = 0,
  // What the last key did, or why it did nothing.
  pub notice: Text = "",
}
  // A preview of holds is never out of date.
  claim if @preview is some(:holds(proposed)) {
    @watch.with_holds(proposed.holds) == proposed.outcome
  }

  // Only the clock and Enter change the traffic.
  claim every method except [advance, confirm_preview] { @watch.traffic == old @watch.traffic }

pub fn App.new(take watch: Watch) -> App { App { cursor: watch.now(), watch } }

// The watch that's drawn.
pub fn App.shown(self) -> read Watch {
  if @preview is some(:holds(proposed)) { proposed.outcome } else { @watch }
}

// The schedule that's drawn.
pub fn App.plan(self) -> Schedule {
  some(:schedule(proposal)) = @preview else return @watch.schedule
  @watch.preview(proposal) else panic("only a grouping that has its controllers is previewed")
}

pub fn App.advance(edit self) {
  @close_preview()
  @watch.advance()
  @move_cursor(0)
}

pub fn App.close_preview(edit self) { @preview = none }

pub fn App.confirm_preview(edit self) {
  claim moves_with_notice(@watch.traffic, old @watch.traffic, @watch.now())

  // What Enter sets is what was shown.
  claim @watch.traffic == (old self).shown().traffic
  claim if old @preview is some(:holds(_)) { @watch == (old self).shown() }

  is_different = @plan().booked != @watch.schedule.booked
  preview = @preview.take() else return
  @notice = match preview {
    :schedule(proposal) if is_different and @watch.book(proposal) => notices.scheduled
    :holds(proposed) if proposed.outcome != @watch => {
      @watch = proposed.outcome
      notices.holds_set(proposed.holds)
    }
    else => notices.unchanged
  }
}
