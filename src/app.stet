// The state of the display, and what the manager can do to it.
import ./airspace { Block, Sector }
import ./clock { Minute }
import ./schedule { Schedule, Staff }
import ./watch { Watch }

// The selection is whichever block has `sector` at the minute `cursor`.
pub type App {
  pub readonly watch: Watch,
  pub readonly cursor: Minute,
  pub readonly sector: Sector = :west_high,
  pub is_paused: Bool = false,
  // What the last key did, or why it did nothing.
  pub notice: Text = "",
}

pub fn App.new(take watch: Watch) -> App { App { cursor: watch.now(), watch } }

// The schedule that's drawn.
pub fn App.plan(self) -> Schedule { @watch.schedule }

pub fn App.block(self) -> Block { @plan().grouping_at(@cursor).block_of(@sector) }

pub fn App.advance(edit self) {
  @watch.advance()
  @move_cursor(0)
}

// The cursor stops at either end of the hour.
pub fn App.move_cursor(edit self, minutes: Int) {
  @cursor = (@cursor + minutes).clamp(@watch.forecast.start, @watch.forecast.end() - 1)
}

pub fn App.select_above(edit self) {
  @sector = Sector.all.get(Int(@block().first) - 1) else @sector
}

pub fn App.select_below(edit self) {
  @sector = Sector.all.get(Int(@block().last) + 1) else @sector
}

pub fn App.change_staff(edit self, step: Int) {
  @notice.clear()
  staff = Staff.of(@watch.schedule.staff + step)
    else return @notice.add("A watch has from 1 to 6 controllers.")
  if not @watch.set_staff(staff) {
    @notice = "Everyone is working or booked. Combine blocks or cancel a change first."
  }
}
