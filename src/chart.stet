// Draws the coming hour. Time runs across and the sectors are stacked, so a combined block is one
// tall bar chart, which visibly comes apart at the minute when it's split.
import extra/tui { Frame, Style }
import ./airspace { Block, Sector }
import ./app { App }
import ./exercise_time { Minute, minute_text }
import ./forecast { Forecast, horizon_minutes }
import ./overload { Verdict }
import ./schedule { Schedule, handover_minutes }
import ./styles
import ./watch { Watch }

// The columns to the left of the first minute.
const margin = 17

pub const min_columns = margin + horizon_minutes

// A sector needs a row for its bars, and one above for its name and overloads.
pub const min_rows = 2 * Sector.all.size

const eighths: [Str] = [" ", "▁", "▂", "▃", "▄", "▅", "▆", "▇", "█"]

fn minute_width(frame: Frame) -> Size { max((frame.columns - margin) / horizon_minutes, 1) }

fn column_of(frame: Frame, hour: Forecast, minute: Minute) -> Int {
  margin + (minute - hour.start) * minute_width(frame)
}

// The row at which so many sectors have been drawn.
fn row_after(frame: Frame, sectors: Int) -> Int { sectors * frame.rows / Sector.all.size }

// The top row of a block's band, and how many rows it has.
fn band_of(frame: Frame, block: Block) -> (Int, Int) {
  top = row_after(frame, Int(block.first))
  (top, row_after(frame, Int(block.last) + 1) - top)
}

pub fn draw_axis(edit frame: Frame, app: App) {
  hour = app.shown().forecast
  cursor = column_of(frame, hour, app.cursor)
  for minute in hour.start.round_up(10)..hour.end() by 10 {
    (column, label) = (column_of(frame, hour, minute), "▏{minute_text(minute)}")
    is_clear_of_cursor = column > cursor or column + 2 * label.char_count() <= cursor
    if is_clear_of_cursor and column + label.char_count() <= frame.columns {
      frame.put(column, 0, label, styles.muted)
    }
  }

  time = minute_text(app.cursor)
  frame.put(cursor - time.size, 0, "{time}▼", styles.cursor)
}

pub fn draw_bands(edit frame: Frame, app: App, plan: Schedule) {
  hour = app.shown().forecast
  for block in plan.grouping_at(app.cursor).blocks { draw_legend(edit frame, app, block) }

  for block in Block.all {
    var opened = hour.start
    for minute in hour.start..=hour.end() {
      if minute < hour.end() and plan.grouping_at(minute).blocks.has(block) {
        draw_bar(edit frame, hour, block, minute, is_at_cursor: minute == app.cursor)
      } else {
        draw_heading(edit frame, hour, block, opened, minute)
        opened = minute + 1
      }
    }
  }
}

// Brackets the sectors that are combined at the cursor's minute, and gives their count.
fn draw_legend(edit frame: Frame, app: App, block: Block) {
  hour = app.shown().forecast
  (top, rows) = band_of(frame, block)
  for sector in Sector.all.filter(each => block.has(each)) {
    frame.put(1, row_after(frame, Int(sector)), sector.code, styles.muted)
  }

  is_selected = block.has(app.sector)
  style = if is_selected { styles.cursor } else { styles.plain }
  for row in 0..rows {
    frame.put(4, top + row, if row == 0 { "┐" } else if row == rows - 1 { "┘" } else { "│" }, style)
  }

  frame.put(5, top, "{if is_selected { "▶" } else { " " }}{block.title}", style)
  frame.put(
    6,
    top + 1,
    "{hour.count(block, app.cursor)}/{block.capacity}",
    load_style(hour, block, app.cursor),
  )
}

// A band's top row, which has each minute's overload. The block's name goes in the first gap that
// has room for all of it and a space, since a part of one name can spell another.
fn draw_heading(edit frame: Frame, hour: Forecast, block: Block, opened: Minute, closed: Minute) {
  (column, top) = (column_of(frame, hour, opened), band_of(frame, block).0)
  var marks = ""
  for minute in opened..closed {
    marks.add(excess_mark(hour.excess(block, minute)).pad_start(minute_width(frame)))
  }

  frame.put(column, top, marks, styles.alarm)
  if marks.find_bytes(" ".repeat(block.title.size + 1)) is some(gap) {
    frame.put(column + gap, top, block.title, styles.muted)
  }
}

fn excess_mark(excess: Int) -> Text {
  match excess {
    0 => " "
    1..=9 => "{excess}"
    else => "+"
  }
}

fn draw_bar(edit frame: Frame, hour: Forecast, block: Block, minute: Minute, is_at_cursor: Bool) {
  (column, width) = (column_of(frame, hour, minute), minute_width(frame))
  (top, rows) = band_of(frame, block)

  // A tall band leaves room above its capacity line, to show the shape of a peak.
  bar_rows = rows - 1
  capacity_rows = bar_rows.ceil_div(2)
  height = (hour.count(block, minute) * capacity_rows * 8).ceil_div(block.capacity)
  style = if is_at_cursor { styles.cursor } else { load_style(hour, block, minute) }
  for level in 0..bar_rows {
    (row, filled) = (top + bar_rows - level, (height - level * 8).clamp(0, 8))
    if filled > 0 {
      frame.put(column, row, eighths[filled].repeat(width), style)
    } else if is_at_cursor {
      frame.put(column, row, "┊", style)
    } else if level == capacity_rows {
      frame.put(column, row, "_".repeat(width), styles.muted)
    }
  }
}

fn load_style(hour: Forecast, block: Block, minute: Minute) -> Style {
  if hour.excess(block, minute) > 0 { return styles.overloaded }
  if hour.is_busy(block, minute) { styles.busy } else { styles.calm }
}

// How many controllers are working from each change, and the handovers that lead up to them.
pub fn draw_staffing(edit frame: Frame, hour: Forecast, plan: Schedule) {
  frame.put(1, 0, "Controllers", styles.heading)
  width = minute_width(frame)
  for minute in hour.start..hour.end() {
    (column, grouping) = (column_of(frame, hour, minute), plan.grouping_at(minute))
    is_handing_over = plan.grouping_at(minute + handover_minutes) != grouping
    frame.put(column, 0, (if is_handing_over { "▒" } else { "─" }).repeat(width), styles.muted)
    if minute == hour.start or plan.grouping_at(minute - 1) != grouping {
      frame.put(column, 0, "{grouping.controllers()}", styles.heading)
    }
  }
}

table verdict_mark(verdict: Verdict) -> (Str, Style) {
  :clear       => ("·", styles.muted)
  :avoidable   => ("!", styles.alarm)
  :unavoidable => ("X", styles.unavoidable)
}

// How many rows the hour's marks take. Each row has a multiple of ten minutes.
pub fn overload_rows(columns: Size) -> Size {
  match columns - margin {
    60.. => 1
    30..=59 => 2
    20..=29 => 3
    else => 6
  }
}

// Marks that wrap can't be read from the time axis, so each of their rows says when it starts.
pub fn draw_overloads(edit frame: Frame, watch: Watch, plan: Schedule) {
  frame.put(1, 0, "Overload", styles.heading)
  (hour, rows, width) = (watch.forecast, overload_rows(frame.columns), minute_width(frame))
  row_minutes = horizon_minutes / rows
  for ahead in 0..horizon_minutes {
    (minute, row, place) = (hour.start + ahead, ahead / row_minutes, ahead % row_minutes)
    if rows > 1 and place == 0 {
      time = "{minute_text(minute)} "
      frame.put(margin - time.size, row, time, styles.muted)
    }

    (mark, style) = verdict_mark(overload.verdict(hour, plan, watch.advised, minute))
    frame.put(margin + place * width, row, mark.repeat(width), style)
  }

  if frame.rows < rows or frame.columns < margin + row_minutes {
    frame.put(frame.columns - 1, frame.rows - 1, "…", styles.alarm)
  }
}
