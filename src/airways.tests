test "every airway passes through the airspace, and ends on the ground or outside it" {
  visits = timed_route(0, each(Airway.all).flown_at(each(220, 400))).visits()
  expect not visits.is_empty()
  for visit in visits {
    expect visit.entry.manner != :taking_off or visit.entry.point.level == 0
    expect visit.exit.manner != :landing or visit.exit.point.level == 0
  }
}

test "a rush builds, and then it's quiet until the next" {
  airway = each(Airway.all)
  expect airway.flights_per_hour(1, 360)
    < airway.flights_per_hour(1, 375)
    < airway.flights_per_hour(1, 390)
  expect airway.flights_per_hour(1, each(420, 450, 480)) == quiet_flights_per_hour
}
