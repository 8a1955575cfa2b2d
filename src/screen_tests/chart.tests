// The cursor, the bands and their names.
import ../airspace { Sector }
import ./desk { Desk, left, right }

test "the cursor stays on its minute as the clock runs, and never leaves the hour" {
  var desk = Desk()
  expect desk.press(left).contains("06:00▼")
  expect desk.press("{right}{right}n").contains("06:02▼")
  expect desk.press("nn").contains("06:03▼")
  expect desk.press(".......").contains("07:02▼")
}

test "a band's top row gives each minute's overload" {
  var desk = Desk()
  heading = desk.screen().lines()[2].pad_end(80).char_list()
  for minute in 360..420 {
    excess = desk.app.watch.traffic.occupancy(:whole, minute) - 18
    mark = heading[17 + minute - 360]
    if excess > 9 {
      expect mark == '+'
    } else if excess > 0 {
      expect "{mark}" == "{excess}"
    } else {
      expect mark is 'A' | 'L' | ' '
    }
  }
}

test "a block's name isn't cut down to another block's" {
  var desk = Desk()
  screen = desk.press("gg\r..GG\r" + "n".repeat(15))
  expect desk.app.watch.schedule.open == :south_apart
  expect not screen.lines()[2].contains("NORTHALL")
}

test "a block that opens overloaded is named once there's room" {
  var desk = Desk()
  expect desk.press("....{right}GGG").lines()[4].contains("11WL   221   1")
}

// Each word in the chart, with the sector whose row it's on and the column where it starts.
fn chart_words(screen: Str) -> List<(Sector, Size, Text)> {
  var words = List<(Sector, Size, Text)>()
  for sector in Sector.all {
    var word = ""
    for column, cell in "{screen.lines()[2 + 2 * Int(sector)].pad_end(17)} ".char_list()[17..] {
      if cell is 'A'..='Z' {
        word.push_char(cell)
      } else if not word.is_empty() {
        words.push((sector, column - word.size, word))
        word.clear()
      }
    }
  }

  words
}

test "every word in the chart is the whole name of the block below it" {
  (columns, width) = each((80, 1), (137, 2))
  var desk = Desk(each(1, 5, 6), each(2, 5), size: (columns, 24)), names = Set<Text>()
  for _ in 0..60 {
    for (sector, column, word) in chart_words(desk.press("a\rn")) {
      for under in column..column + word.size {
        worked = desk.app.plan().grouping_at(desk.app.watch.now() + under / width)
        expect word == worked.block_of(sector).title
      }

      names.add(word)
    }
  }

  expect names.size >= 3
}
