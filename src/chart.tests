import ./helpers/samples { Point, chart_of, rectangle }

test "a flight skips the ranches that haven't joined" {
  expect rectangle().flight_km(group_of([])) == 0
  expect rectangle().flight_km(group_of([1])) == 150 + 150
  expect rectangle().flight_km(group_of([0, 2])) == 120 + 150 + 90
  expect rectangle().flight_km(group_of([0, 1, 2])) == 120 + 90 + 120 + 90
}

test "a flight keeps the listed order, even if another is shorter" {
  crossed = chart_of([Point { x: 120, y: 0 }, Point { x: 0, y: 90 }, Point { x: 120, y: 90 }])
  expect crossed.flight_km(group_of([2, 0, 1])) == 120 + 150 + 120 + 150
}

test "a distance that's longer than a detour, by more than is allowed, is found" {
  var km = rectangle().km
  km[0][1] = 270
  expect find_shortcut(km, 0) is none
  km[0][1] = 271
  expect find_shortcut(km, 0) == Shortcut { from: 0, via: 2, to: 1 }
  expect find_shortcut(km, rounding_km) is none
  km[0][1] = 272
  expect find_shortcut(km, rounding_km) == Shortcut { from: 0, via: 2, to: 1 }
}
