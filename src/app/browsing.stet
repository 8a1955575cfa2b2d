// Looking around: the cursor, the selected block and the pages.
part of app

pub fn App.block(self) -> Block { @plan().grouping_at(@cursor).block_of(@sector) }

// The cursor stops at either end of the hour.
pub fn App.move_cursor(edit self, minutes: Int) {
  @cursor = (@cursor + minutes).clamp(@watch.forecast.start, @watch.forecast.end() - 1)
}

pub fn App.select_above(edit self) {
  @sector = Sector.all.get(Int(@block().first) - 1) else @sector
}

pub fn App.select_below(edit self) {
  @sector = Sector.all.get(Int(@block().last) + 1) else @sector
}

pub fn App.select_next_peak(edit self) {
  peak = peaks.next_after(@shown().forecast, @plan(), Peak { minute: @cursor, block: @block() })
  (@cursor, @sector) = (peak.minute, peak.block.first)
}

// The key that opens a page also closes it.
pub fn App.toggle_page(edit self, page: Page) {
  (@page, @flight_row) = (if @page == page { :chart } else { page }, 0)
}

// The rows of the list that's open.
pub fn App.listed_flights(self) -> List<Flight> {
  known = @shown().traffic
  match @page {
    :flights => known.flights_in(@block(), @cursor).sorted_by(flight => flight.callsign)
    :departures => known.flights
      .filter(flight => flight.is_departing(@watch.now()))
      .sorted_by(flight => (flight.take_off(), flight.callsign[..]))
    :chart | :help => []
  }
}
