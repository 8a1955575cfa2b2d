import ./helpers { route_of }

test "a block is overloaded only beyond its capacity, and only while it's worked" {
  var known = Traffic.new()
  for n in 0..14 {
    level = if n < 7 { 200 } else { 300 }
    known.file("WEST{n}", route_of([(6000, 10, 10, level), (9000, 90, 10, level)]))
  }

  for n in 0..6 {
    known.file("EAST{n}", route_of([(6300, 110, 10, 300), (12000, 190, 10, 300)]))
  }

  hour = Forecast.of(known, 100)
  expect [100, 105, 149, 150, 159].map(minute => hour.count(:whole, minute)) == [14, 20, 20, 6, 6]
  expect hour.end() == 160 and hour.excess(:west, 105) == 0 and hour.excess(:whole, 105) == 2

  combined = Schedule.new(100, 2)
  expect hour.total_excess(combined) == 2 * 45
  expect combined.with_change(100, :west_apart) is some(split) and hour.total_excess(split) == 2 * 5
}
