// The Overload row and the Unavoidable line.
import ../airspace { Grouping }
import ../schedule { Staff }
import ./desk { Desk, escape, right }
import ./reading { line_of, overload_lines }

test "every page's overload lines follow the traffic, from one rush to the next" {
  set_time_limit(120s)
  var summaries = "", marks = ""
  for (exercise, staff) in [(0, 1), (1, 2), (2, 2), (3, 3), (4, 4), (5, 6)] {
    var desk = Desk(u32(exercise), staff)
    for round in 0..10 {
      // Each page is seen with the schedule, and then with a preview.
      for key in ["f", "d", "?", "?", "G", "f", "d", "?", "?", "a"] {
        shown = overload_lines(desk.press(key))
        expect shown == desk.expected()
        summaries.add(shown.summary)
        marks.add(shown.marks)
      }

      // This manager takes the advice only now and then, so some of it comes too late.
      _ = desk.press(if round % 3 == 2 { "\r" } else { escape })
      for _ in 0..13 { desk.app.advance() }
    }
  }

  for words in ["None", "too soon", "controllers", "no grouping", "least bad"] {
    expect summaries.contains(words)
  }

  expect marks.contains("!") and marks.contains("X")
}

test "an overload that no grouping for the staff clears is marked, whatever the manager does" {
  staff: Staff = each(1, 2, 3)
  var desk = Desk(staff: staff)
  screen = desk.press(each("", "a", "a\r", "g", "G\r", "x", escape))
  known = desk.app.watch.traffic
  marks = line_of(screen, "Overload").char_list()[17..]
  var hopeless_minutes = 0
  for ahead, mark in marks {
    can_be_cleared = Grouping.all.any(grouping => {
      grouping.blocks.size <= staff
        and grouping.blocks.all(block => known.occupancy(block, 360 + ahead) <= block.capacity)
    })

    if can_be_cleared { continue }
    expect mark == 'X'
    hopeless_minutes += 1
  }

  expect marks.size == 60 and hopeless_minutes > 0
  expect line_of(screen, "Unavoidable").contains("min. Worst")
}

test "scheduling the advice clears the avoidable marks, and leaves the others" {
  var desk = Desk()
  before = desk.press("....")
  expect line_of(before, "Overload").contains("!!XX!!!!!XXX!!")
  expect before.contains("too many: the advice clears it")

  after = desk.press("a\r")
  expect line_of(after, "Overload") == line_of(before, "Overload").replace("!", "·")
  expect after.contains("Unavoidable 6 min. Worst WL +2 at 06:48: no grouping clears it")
}

test "a sector's overload stays visible while it's combined" {
  var desk = Desk(31)
  shown = overload_lines(desk.press("a\r"))
  expect desk.app.watch.traffic.occupancy(:south_low, 401) == 11
  expect desk.app.plan().grouping_at(401).blocks.has(:south)
  expect shown.marks.char_list()[41] == 'X' and shown.summary.starts_with("2 min.")
}

test "a single sector's overload isn't blamed on a late handover" {
  var desk = Desk(39)
  expect overload_lines(desk.press("++G\r" + "n".repeat(60))).summary
    == "8 min. Worst WL +3 at 07:05: no grouping clears it"
}

test "a block's overload isn't blamed on a late handover, if one of its sectors is as far over" {
  var desk = Desk(3, 3)
  expect overload_lines(desk.press("ggg\r" + "n".repeat(56))).summary
    == "6 min. Worst WEST +4 at 07:05: no grouping clears it"
  expect desk.app.watch.traffic.occupancy(:west_high, 425) == 16

  line = line_of(desk.press(right.repeat(9)), "At 07:05")
  expect line.contains("WEST has") and line.ends_with(": no grouping clears it")
}

test "an overload that an earlier split would have cut is too soon for a handover" {
  var desk = Desk(41)
  expect overload_lines(desk.press("n".repeat(17))).summary
    == "18 min. Worst ALL +11 at 06:26: too soon for a handover"
}

test "on a narrow terminal the marks wrap, and each row says when it starts" {
  var desk = Desk(size: (60, 20))
  expect desk.screen().contains("""
     Overload  06:00 ·······················!!!!!!!
               06:30 !!!!!!!!!!!XX!!!!!XXX!!!X!!!!!
     Unavoidable 6 min. Worst WL +2 at 06:48: no grouping clears
                 it
    """)
}

test "every page gives way to the overload lines on a small terminal" {
  set_time_limit(120s)
  var desk = Desk(staff: each(2, 4))
  for _ in 0..each(0, 41) { desk.app.advance() }
  _ = desk.press(each("", "f", "d", "?", "g"))
  expected = desk.expected()
  for (columns, fewest_rows) in [
    (27, 12),
    (36, 12),
    (37, 6),
    (46, 6),
    (47, 4),
    (76, 4),
    (77, 2),
    (136, 2),
  ] {
    for rows in fewest_rows..=24 {
      desk.session.resize((columns, rows))

      // The screen ends in an ellipsis when the lines below these are cut off.
      expect overload_lines(desk.screen().trim_end().trim_suffix("…").trim_end()) == expected
    }
  }
}

test "a wide terminal repeats each mark, and loses none" {
  (columns, width) = each((137, 2), (196, 2), (197, 3))
  var desk = Desk(size: (columns, 24))
  widened = desk.expected().marks.char_list().map(mark => "{mark}".repeat(width)).join("")
  expect overload_lines(desk.screen()).marks == widened
}

test "marks that can't fit say that they're cut, and the overloaded minutes are still counted" {
  var desk = Desk(size: each((26, 24), (20, 12), (27, 11), (37, 5), (60, 3), (60, 2)))
  shown = overload_lines(desk.press(each("", "f", "?")))
  expect shown.marks.ends_with("…") and shown.summary.starts_with("6 min.")
}

test "a terminal of one row has the unavoidable overloads" {
  var desk = Desk(size: (80, 1))
  expect desk.screen().contains("Unavoidable 6 min. Worst WL +2 at 06:48: no grouping clears it")
}
