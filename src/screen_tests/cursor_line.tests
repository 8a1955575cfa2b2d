// The line about the selected block in the cursor's minute.
import ../airspace { Block, Grouping }
import ./desk { Desk, down, right }
import ./reading { line_of }

test "an overload that's only partly unavoidable says how much the advice would leave" {
  var desk = Desk()
  expect desk.press("p").contains("ALL has 39 flights, 21 too many: the advice cuts that to 1")
  expect desk.press("a\r{down}").contains("WL has 11 flights, 1 too many: no grouping clears it")
}

test "the part of a block that's overloaded or nearly full is named" {
  var desk = Desk(31)
  expect desk.press("a\r....{down}{right}")
    .contains("SOUTH has 13 flights (SL +1): no grouping clears it")
  expect desk.press(right.repeat(2)).contains("SOUTH has 12 flights, and can take 14 (SL 10/10)")
}

test "a block that one more controller would clear says so, even if another can't be cleared" {
  var desk = Desk(staff: 2)
  before = line_of(desk.press("a\r.....{down}"), "At")
  expect desk.press("+").contains("EAST has 22 flights, 6 too many: the advice clears it")
  expect before.ends_with("EAST has 22 flights, 6 too many: needs 3 controllers")
}

// The line for the selection, for each block that's drawn in each minute of the hour.
fn Desk.selections(edit self) -> List<(Int, Block, Text)> {
  var lines = List<(Int, Block, Text)>()
  for _ in 0..60 {
    for _ in @app.plan().grouping_at(@app.cursor).blocks {
      lines.push((@app.cursor, @app.block(), line_of(@screen(), "At")))
      @app.select_below()
    }

    for _ in 0..5 { @app.select_above() }
    @app.move_cursor(1)
  }

  lines
}

test "a block is said to be beyond help only if one of its own sectors has too many flights" {
  var desk = Desk(each(1, 5, 6), each(1..=5))
  _ = desk.press(each("a", "G"))
  known = desk.app.watch.traffic
  for (minute, block, line) in desk.selections() {
    is_hopeless = Grouping.all_split.blocks.any(single => {
      block.has(single.first) and known.occupancy(single, minute) > single.capacity
    })

    if line.ends_with("no grouping clears it") { expect is_hopeless }
    if ["needs", "least bad", "advice clears"].any(words => line.contains(words)) {
      expect not is_hopeless
    }

    expect not line.ends_with("…")
  }
}
