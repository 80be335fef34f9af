import ./samples { day_pass, minute, scope, ticket, travel }

test "a scope has to include every zone of a ride" {
  expect scope(2, 4).allows(travel(0, 2, 4))
  expect scope(2, 4).allows(travel(0, 3, 3))
  expect not scope(2, 4).allows(travel(0, 1, 2))
  expect not scope(2, 4).allows(travel(0, 4, 5))
}

test "only an off-peak scope cares about the peak" {
  expect scope(1, 1).allows(travel(0, 1, 1, is_peak: each(false, true)))
  expect scope(1, 1, allows_peak: false).allows(travel(0, 1, 1))
  expect not scope(1, 1, allows_peak: false).allows(travel(0, 1, 1, is_peak: true))
}

test "a ticket lasts through its window's last second, and a pass lasts all day" {
  // Before 1970, a fraction is dropped toward the past too.
  first = minute(each(10, -30, -100))
  first_used = first + each(0s, 999_999us)
  expect ticket(200, scope(1, 1)).lasts(first_used, first + 60m + each(0s, 1us, 999_999us))
  expect not ticket(200, scope(1, 1)).lasts(first_used, first + 60m + 1s)
  expect day_pass(700, scope(1, 1)).lasts(minute(0), minute(1499))
}

expect "{Zones { low: 2, high: 2 }}, {Zones { low: 1, high: 3 }}" == "zone 2, zones 1-3"
