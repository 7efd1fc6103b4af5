pub data Point { x: u8, y: u8 }

// The ranches are at these points, and the base is at (0, 0). Rounding up never makes a shortcut.
pub fn chart_of(points: [Point]) -> Chart {
  var km: Grid = [[0; 6]; 6]
  for from in 0..=base {
    for to in 0..=base {
      km[from][to] = km_between(point_at(points, from), point_at(points, to))
    }
  }

  Chart { km }
}

fn point_at(points: [Point], place: Place) -> Point {
  if place < min(points.size, base) { points[place] } else { Point { x: 0, y: 0 } }
}

fn km_between(a: Point, b: Point) -> Km {
  (across, down) = (F64(a.x) - F64(b.x), F64(a.y) - F64(b.y))
  (across * across + down * down).sqrt().ceil().to_int_clamped(0, 2_000)
}

// The ranches are these tenths of a km along one road from the base, and each distance is rounded
// to the nearest km. That often leaves one a km longer than a detour.
pub fn rounded_road(tenths: [u8; max_stops]) -> Chart {
  along = tenths.map(it => Int(it)) + [0]
  var km: Grid = [[0; 6]; 6]
  for from in 0..=base {
    for to in 0..=base { km[from][to] = ((along[from] - along[to]).abs() + 5) / 10 }
  }

  Chart { km }
}

// The base and three ranches are the corners of a rectangle, 120 km by 90.
pub fn rectangle() -> Chart {
  chart_of([Point { x: 120, y: 0 }, Point { x: 120, y: 90 }, Point { x: 0, y: 90 }])
}

test "a flight skips the ranches that haven't joined" {
  expect rectangle().flight_km(group_of([])) == 0
  expect rectangle().flight_km(group_of([1])) == 150 + 150
  expect rectangle().flight_km(group_of([0, 2])) == 120 + 150 + 90
  expect rectangle().flight_km(group_of([0, 1, 2])) == 120 + 90 + 120 + 90
}

test "a flight keeps the listed order, even if another is shorter" {
  crossed = chart_of([Point { x: 120, y: 0 }, Point { x: 0, y: 90 }, Point { x: 120, y: 90 }])
  expect crossed.flight_km(group_of([2, 0, 1])) == 120 + 150 + 120 + 150
}

test "a distance that's longer than a detour, by more than is allowed, is found" {
  var km = rectangle().km
  km[0][1] = 270
  expect find_shortcut(km, 0) is none
  km[0][1] = 271
  expect find_shortcut(km, 0) == Shortcut { from: 0, via: 2, to: 1 }
  expect find_shortcut(km, rounding_km) is none
  km[0][1] = 272
  expect find_shortcut(km, rounding_km) == Shortcut { from: 0, via: 2, to: 1 }
}
