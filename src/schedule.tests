// A schedule for four controllers at minute 100, once these changes have been asked for.
fn booking(changes: [(Minute, Grouping)]) -> Schedule {
  var plan = Schedule.new(100, 4)
  for (from, grouping) in changes {
    plan = plan.with_change(from, grouping) else panic("refused")
  }

  plan
}

fn Schedule.pairs(self) -> List<(Minute, Grouping)> {
  @booked.map(change => (change.at, change.grouping))
}

test "a change that's asked for too soon waits for a whole handover" {
  expect booking([(each(-5, 100, 109, 110), :areas)]).pairs() == [(110, :areas)]
  expect booking([(111, :areas)]).pairs() == [(111, :areas)]
}

test "a grouping is refused only if it needs more controllers than there are" {
  expect booking([]).with_change(120, :west_joined) is none
  expect booking([]).with_change(120, :west_split) is not none
}

test "a change replaces those whose handovers overlap its own, and keeps the others" {
  expect booking([(120, :areas), (139, :combined), (130, :west_apart)]).pairs()
    == [(120, :areas), (130, :west_apart)]
  expect booking([(121, :areas), (140, :combined), (130, :west_apart)]).pairs()
    == [(130, :west_apart), (140, :combined)]
}

test "a change that would change nothing is dropped" {
  expect booking([(120, :combined)]).booked.is_empty()
  expect booking([(140, :areas), (120, :areas)]).pairs() == [(120, :areas)]
}

test "a change can be called off until its handover begins" {
  var plan = booking([(110, :areas)])
  expect plan.cancel_last() is not none and plan.grouping_at(110) == :combined

  plan = booking([(110, :areas)])
  plan.advance()
  expect plan.cancel_last() is none and plan.grouping_at(110) == :areas and plan.earliest() == 120
}

test "changes that are back to back each take effect on their minute" {
  var plan = booking([(110, :areas), (120, :west_apart)])
  while plan.now < 125 {
    plan.advance()
    expect plan.open
      == if plan.now < 110 {
        Grouping.combined
      } else if plan.now < 120 {
        :areas
      } else {
        :west_apart
      }
  }
}

test "a controller can't leave while booked, being briefed or working" {
  var plan = booking([(110, :areas)])
  for _ in 0..each(0, 5, 15) { plan.advance() }
  expect plan.set_staff(3)
  expect not plan.set_staff(2) and plan.staff == 3
}
