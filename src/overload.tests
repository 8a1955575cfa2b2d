import ./advice { recommend }
import ./helpers { Load, forecast_of, load }
import ./schedule { Staff }

fn left_over(loads: [Load], staff: Staff) -> List<(Minute, Block, Int, Reason)> {
  hour = forecast_of(loads)
  unavoidable(hour, recommend(hour, Schedule.new(0, staff)))
    .map(each => (each.minute, each.block, each.excess, each.reason))
}

test "an overload that the advice clears is avoidable" {
  (hour, plan) =
    (forecast_of([load(:west_high, 10, 20, 30), load(:north_high, 10, 20, 30)]), Schedule.new(0, 2))
  advised = recommend(hour, plan)
  expect verdict(hour, plan, advised, 19) == :clear
    and verdict(hour, plan, advised, 20) == :avoidable
  expect unavoidable(hour, advised).is_empty()
}

test "an overload is unavoidable until a handover could finish" {
  expect left_over([load(:west_high, 10, 9, 30), load(:north_high, 10, 9, 30)], 6)
    == [(9, :whole, 4, :too_soon)]
}

test "it's too soon only if the block is further over capacity than each of its sectors" {
  for (others, excess, why) in [(0, 2, Reason.hopeless), (8, 2, :hopeless), (9, 3, :too_soon)] {
    expect left_over([load(:west_low, 12, 0, 1), load(:south_high, others, 0, 1)], 6)
      == [(0, :whole, excess, why)]
  }
}

test "an overload for want of staff says how many it needs" {
  loads = [load(:west_high, 10, 20, 21), load(:west_low, 10, 20, 21)]
  expect left_over(loads, 2) == [(20, :whole, 6, :needs_staff(3))]
  expect left_over(loads, 3).is_empty()
}

test "no staff can clear a single sector that has too many flights" {
  expect left_over([load(:south_low, 20, 59, 60)], 6) == [(59, :whole, 10, :hopeless)]
}

test "a brief overload is left if regrouping for it would cause a longer one" {
  loads = [
    load(:north_high, 10, 15, 30),
    load(:south_high, 10, 15, 21),
    load(:west_high, 10, 22, 23),
    load(:south_high, 10, 24, 30),
  ]
  expect left_over(loads, 2) == [(22, :northwest, 4, :least_bad)]
}

test "an overload is too soon until the handover after the one that's under way" {
  var plan = Schedule.new(-5, 3).with_change(5, :west_apart) else panic("three can work that")
  for _ in 0..5 { plan.advance() }
  hour = forecast_of([load(:west_high, 8, 14, 30), load(:west_low, 8, 14, 30)])
  expect unavoidable(hour, recommend(hour, plan))
    == [Overload { minute: 14, block: :west, excess: 2, reason: :too_soon }]
}

test "the worst block is the one furthest over its capacity, and of two minutes the earlier" {
  plan = Schedule.new(0, 6).with_change(10, :all_split) else panic("six can work that")
  hour = forecast_of([load(:west_high, 20, 20, 25), load(:south_low, 19, 22, 24)])
  expect worst_of(unavoidable(hour, plan))
    == Overload { minute: 22, block: :south_low, excess: 9, reason: :hopeless }
}

test "the worst block's reason is its own, and not another sector's" {
  loads = [
    load(:west_high, 2, 20, 21),
    load(:west_low, 11, 20, 21),
    load(:north_high, 10, 20, 21),
    load(:south_high, 10, 20, 21),
  ]
  expect left_over(loads, 2) == [(20, :east, 4, :needs_staff(3))]
  expect left_over(loads, 3) == [(20, :west, 1, :hopeless)]
}
