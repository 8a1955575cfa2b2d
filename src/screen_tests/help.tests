// The help page.
import ./desk { Desk, down, escape }

test "the help scrolls from the keys to the permitted groupings, and covers no overload" {
  var desk = Desk()
  screen = desk.press("?")
  expect screen.contains("go to the next peak") and screen.contains("Unavoidable 6 min")
  expect desk.press(down.repeat(60)).contains("6 staff: WH 12, WL 10, NH 12, NL 10, SH 12, SL 10")
  expect desk.press(each("?", escape)).contains("▶ALL")
}

test "the help explains holds, and none of it is cut off at 80 columns" {
  var desk = Desk(), seen = desk.press("?")
  for key in [
    "list the departures",
    "preview a hold",
    "preview suggested holds",
    "preview releasing all holds",
  ] {
    expect seen.contains(key)
  }

  for _ in 0..60 { seen.add(desk.press(down)) }
  expect seen.contains("can be held for 1 to 20 minutes") and not seen.contains("…")
  expect seen.contains("u, on the chart or the departures, previews releasing all the holds.")
}
