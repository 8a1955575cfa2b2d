// Previewing a schedule, canceling a change, and changing the staff.
part of app

// An earlier "Scheduled." mustn't seem to be about this preview.
fn App.open_schedule_preview(edit self, proposal: Proposal) {
  @notice.clear()
  @preview = :schedule(proposal)
}

pub fn App.preview_advice(edit self) { @open_schedule_preview(:advice) }

// Steps around the groupings that there are controllers for. The first step sets the change at the
// cursor, which is then free to look around the rest of the preview.
pub fn App.preview_grouping(edit self, step: Int) {
  shown = if @preview is some(:schedule(:change(change))) {
    change
  } else {
    at = max(@cursor, @watch.schedule.earliest())
    Change { at, grouping: @watch.schedule.grouping_at(at) }
  }

  choices = airspace.groupings_for(@watch.schedule.staff)
  position = choices.find(shown.grouping) else panic("a grouping that's shown has its controllers")
  grouping = choices[(position + step).floor_mod(choices.size)]
  @open_schedule_preview(:change(Change { ..shown, grouping }))
}

// The change stops at the earliest minute that a handover allows, and at the end of the hour.
pub fn App.move_previewed_change(edit self, minutes: Int) {
  some(:schedule(:change(change))) = @preview else return
  at = (change.at + minutes).clamp(@watch.schedule.earliest(), @watch.forecast.end() - 1)
  @open_schedule_preview(:change(Change { ..change, at }))
}

pub fn App.cancel_last(edit self) {
  @close_preview()
  @notice = match @watch.cancel_last() {
    some(change) => notices.canceled(change)
    none => notices.nothing_to_cancel(@watch.schedule)
  }
}

pub fn App.change_staff(edit self, step: Int) {
  @notice.clear()
  @close_preview()  // It might need the controller who is leaving.
  staff = Staff.of(@watch.schedule.staff + step) else return @notice.add(notices.staff_out_of_range)
  if not @watch.set_staff(staff) { @notice = notices.staff_needed }
}
