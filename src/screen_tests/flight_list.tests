// The list of the flights behind a peak.
import ./desk { Desk, down, escape, left, right }
import ./reading { departure_rows, flight_rows, squeezed }

// The lines of the panel beside the list.
fn route_rows(screen: Str) -> List<Text> {
  screen.lines()
    .filter_map(line => line.split_text("│").get(3))
    .filter(row => not row.is_blank())
    .map(squeezed)
}

test "f lists each flight behind a peak once, even one that's crossing an internal border" {
  var desk = Desk(size: (80, 70))
  screen = desk.press("pf")
  count = desk.app.watch.forecast.count(:whole, desk.app.cursor)
  expect desk.app.watch.forecast.counts.all(counts => counts[0] <= count)
  expect screen.contains("{count} flights in ALL")

  rows = flight_rows(screen)
  expect rows.size == count and Set.of(rows.map(row => "{row.trim()[..7]}")).size == count
  expect rows.any(row => row.contains("→"))
}

test "the flights listed behind each peak are those counted in it, in split blocks too" {
  var desk = Desk(each(1, 2, 3), size: (80, 70))
  _ = desk.press(each("f", "af", "a\rnnnnnnnnnnnnnnnf"))
  for _ in 0..8 {
    screen = desk.press("p")
    (block, minute) = (desk.app.block(), desk.app.cursor)
    counted = desk.app.watch.traffic.flights_in(block, minute).map(flight => flight.callsign)
    expect flight_rows(screen).map(row => "{row[..7]}") == counted.sorted()
    expect screen.contains("{block.title} has {counted.size} flights")
  }
}

test "the arrows choose whose route is shown" {
  var desk = Desk()
  expect desk.press("f").contains("HRN5242 through the sectors")
  expect desk.press(down).contains("HRN6902 through the sectors")
}

test "a route has the time, manner and place of each entry and exit" {
  var desk = Desk(18, 6)
  screen = desk.press("G.f")
  expect screen.contains("1 flight in WH at 06:10")
  expect flight_rows(screen) is [row] and row.starts_with("SKU7631")
  expect route_rows(screen) == [
    "06:09:09 →WH crossing FL319 0E 154N",
    "06:15:39 WH→WL descending FL244 36E 131N",
    "06:30:34 WL→ landing FL000 40E 70N",
  ]
}

test "the list follows a previewed block, and Esc goes back one step at a time" {
  var desk = Desk()
  screen = desk.press("a.....{left}{left}{down}f")
  expect screen.contains("12 flights in WL at 06:48") and screen.contains("Unavoidable 6 min")
  expect desk.press(escape).contains("▶WL") and desk.screen().contains("PREVIEW")
  expect not desk.press(escape).contains("PREVIEW")
}

test "both lists show a previewed hold, and the peak's list says which flights can be held" {
  var desk = Desk(size: (80, 50))
  _ = desk.hold("HRN4342")
  expect departure_rows(desk.press("d")).has("HRN4342 Westport 06:39:44 5 min PREVIEW")

  rows = flight_rows(desk.press("d....{right}f")).map(squeezed)
  for row in ["HRN4342 FL023 WL 5 min", "KES4292 FL000 WL can hold", "TRN1299 FL056 WL -"] {
    expect rows.has(row)
  }
}

test "the peak's list marks a hold that's too late to change" {
  var desk = Desk()
  _ = desk.hold("KES6377")
  _ = desk.press("]".repeat(15) + "\r")
  desk.session.resize((80, 70))
  rows = flight_rows(desk.press("n".repeat(27) + ".f")).map(squeezed)
  expect rows.any(row => row.starts_with("KES6377") and row.ends_with("WL 20 (fixed)"))
}
