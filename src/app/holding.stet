// Previewing holds: one flight's by hand, the suggested ones, or the release of them all.
part of app

const default_hold = 5

// Returns false, and changes nothing, if any of the holds isn't allowed.
fn App.open_hold_preview(edit self, take holds: Holds, take kind: HoldKind) -> Bool {
  outcome = @watch.with_holds(holds) else return false
  @notice.clear()
  (@preview, @page) = (:holds(HoldPreview { holds, kind, outcome }), :chart)
  true
}

fn App.propose_by_hand(edit self, callsign: Text, hold: Hold) -> Bool {
  @open_hold_preview(Map.of_pairs([(callsign, hold)]), :by_hand(callsign))
}

pub fn App.hold_selected(edit self) {
  listed = @listed_flights()
  row = listed.get(@flight_row) else {
    @notice = notices.no_flight_to_hold
    return
  }

  // The row may show a previewed hold, and not the one that's set.
  flight = copy (@watch.traffic.find(row.callsign) else panic("a preview has the same flights"))
  if not @propose_by_hand(row.callsign, if flight.hold > 0 { flight.hold } else { default_hold }) {
    @notice = notices.cannot_hold(flight, @watch.now())
  }
}

spec fn App.is_holding_by_hand(self) -> Bool {
  @preview is some(:holds(HoldPreview { kind: :by_hand(_), .. }))
}

// The hold stops at the shortest and the longest that are allowed.
pub fn App.move_previewed_hold(edit self, minutes: Int) {
  claim (old self).is_holding_by_hand() or identical(self, old self)

  some(:holds(HoldPreview { holds, kind: :by_hand(callsign), .. })) = @preview else return
  if Hold.of(holds[callsign] + minutes) is some(hold) { _ = @propose_by_hand(callsign, hold) }
}

pub fn App.zero_previewed_hold(edit self) {
  claim (old self).is_holding_by_hand() or identical(self, old self)

  some(:holds(HoldPreview { kind: :by_hand(callsign), .. })) = @preview else return
  if not @propose_by_hand(callsign, 0) { @notice = notices.too_late_to_release }
}

pub fn App.preview_suggestion(edit self) {
  claim identical(@preview, old @preview)
    or @preview is some(:holds(proposed)) and helps(proposed.outcome, @watch)

  holds = suggest(@watch) else {
    @notice = notices.nothing_to_suggest(@watch)
    return
  }

  if not @open_hold_preview(holds, :suggestion) { panic("suggested holds are allowed") }
}

pub fn App.preview_release_all(edit self) {
  claim @watch == old @watch
  claim if can_release(@watch.traffic, @watch.now()) {
    @preview is some(:holds(proposed))
      and proposed.kind is :release_all
      and is_released(proposed.outcome.traffic, @watch.traffic, @watch.now())
  } else {
    identical(@preview, old @preview)
  }

  holds = releases(@watch.traffic, @watch.now())
  if holds.is_empty() {
    @notice = notices.nothing_to_release(@watch)
    return
  }

  if not @open_hold_preview(holds, :release_all) { panic("these releases are allowed") }
}
