import ./helpers { Load, forecast_of, load }

// Where four presses lead, if WEST is split from EAST at minute 10.
fn tour(loads: [Load]) -> List<(Minute, Block)> {
  plan = Schedule.new(0, 2).with_change(10, :west_apart) else panic("two can work that")
  var here = Peak { minute: 0, block: :whole }, stops = List<(Minute, Block)>()
  for _ in 0..4 {
    here = next_after(forecast_of(loads), plan, here)
    stops.push((here.minute, here.block))
  }

  stops
}

test "each busy spell has one peak, even if two share a minute" {
  loads = [
    load(:west_low, 13, 15, 30),
    load(:west_high, 4, 20, 23),
    load(:south_low, 16, 20, 25),
    load(:west_low, 13, 59, 60),
  ]
  expect tour(loads) == [(20, :west), (20, :east), (59, :west), (20, :west)]
}

test "a quiet hour's peak is its fullest minute" {
  expect tour([load(:south_low, 6, 31, 33)]).all(stop => stop == (31, :east))
}

test "a spell's peak is where a sector is overloaded, even if its block has more flights later" {
  loads = [load(:west_low, 11, 20, 21), load(:west_low, 7, 21, 25), load(:west_high, 7, 21, 25)]
  expect tour(loads).all(stop => stop == (20, :west))
}
