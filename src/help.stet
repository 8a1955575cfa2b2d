// The page that explains the keys, the chart, holds and the airspace.
import extra/term_ui as ui
import ./airspace { Grouping, Sector }
import ./styles

const keys = """
  ← →  a minute earlier or later       a      preview the advice
  , .  ten minutes earlier or later    g G    preview a grouping from ▼
  ↑ ↓  another block, or flight        [ ]    start it earlier or later
  p    go to the next peak             Enter  schedule it; Esc goes back
  f    list the block's flights at ▼   x      cancel the last change
  + -  more or fewer controllers       Space  pause; n steps one minute
  d    list the departures             h      in a list, preview a hold
  r    preview suggested holds         [ ] 0  shorten, lengthen or release it
  u    preview releasing all holds
  """

const holds = """
  A departure from Westport, Norham or Sutton can be held for 1 to 20 minutes
  in all, which moves its whole route. A hold can be set, changed or released
  only if both the old take-off and the new one are at least 10 minutes away.
  In the list behind a peak, - can't be held, and (fixed) can't be changed.
  On the chart, Enter sets the previewed holds, and Esc changes nothing.
  A preview gives the overload before and after, for this hour and for later.
  r picks the holds that remove the most overload for each minute of delay,
  and never adds to a single sector's after the hour. d marks each of them.
  u, on the chart or the departures, previews releasing all the holds. One
  stays if the flight's own take-off time is past or under 10 minutes away.
  An announced delay uses up a hold, and a new route or level keeps it.
  The delay itself isn't a hold, so u doesn't undo it.
  """

const legend = """
  Each band is one controller's block, and a bar is its flights in a minute.
  Its capacity is at the line ___, or else at the top of the bars' row.
  A digit above a bar is how many too many, and + is ten or more.
  Each part of a block keeps its own capacity, and is named if it's fuller.
  ▒ handover   ! overload that the advice clears   X unavoidable overload
  """

const map = """
  ┌──────────┬──────────────┐
  │          │    NORTH     │   Each area has a high sector and a low one.
  │   WEST   ├──────────────┤   NORTHWEST is WEST and NORTH.
  │          │    SOUTH     │   EAST is NORTH and SOUTH.
  └──────────┴──────────────┘
  """

pub fn show() {
  ui.panel("Help (↑ ↓ scroll)", height: :fill, padding: (1, 0), () => ui.scroll("help", () => {
    section("Keys", keys)
    section("The chart", legend)
    section("Holds", holds)
    section("The airspace", map)
    section(
      "Sectors, in nautical miles from the southwest corner",
      Sector.all.map(sector_text).join("\n"),
    )
    section(
      "Permitted groupings, with each block's capacity",
      Grouping.all.map(grouping_text).join("\n"),
    )
  }))
}

fn section(title: Str, body: Str) {
  ui.label(title, style: styles.heading)
  for line in body.lines() { ui.label(line) }
  ui.label("")
}

fn sector_text(sector: Sector) -> Text {
  (east, north, level) = (sector.east, sector.north, sector.level)
  "{sector.code}  {east.low} to {east.high}E, {north.low} to {north.high}N, FL{level.low} to FL{level.high}"
}

fn grouping_text(grouping: Grouping) -> Text {
  blocks = grouping.blocks.map(block => "{block.title} {block.capacity}")
  "{grouping.controllers()} staff: {blocks.join(", ")}"
}
