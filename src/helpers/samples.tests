// Charts and tours as plain values, for tests that need no server.
import time { Date }
import ../../share/units { Km, Limit, max_stops }
import ../chart { Chart, Grid, Place, Stop, base }
import ../tour { Details, Tour }

// ## Charts

pub data Point { x: u8, y: u8 }

// The ranches are at these points, and the base is at (0, 0). Rounding up never makes a shortcut.
pub fn chart_of(points: [Point]) -> Chart {
  var km: Grid = [[0; 6]; 6]
  for from in 0..=base {
    for to in 0..=base {
      km[from][to] = km_between(point_at(points, from), point_at(points, to))
    }
  }

  Chart { km }
}

fn point_at(points: [Point], place: Place) -> Point {
  if place < min(points.size, base) { points[place] } else { Point { x: 0, y: 0 } }
}

fn km_between(a: Point, b: Point) -> Km {
  (across, down) = (F64(a.x) - F64(b.x), F64(a.y) - F64(b.y))
  (across * across + down * down).sqrt().ceil().to_int_clamped(0, 2_000)
}

// The ranches are these tenths of a km along one road from the base, and each distance is rounded
// to the nearest km. That often leaves one a km longer than a detour.
pub fn rounded_road(tenths: [u8; max_stops]) -> Chart {
  along = tenths.map(it => Int(it)) + [0]
  var km: Grid = [[0; 6]; 6]
  for from in 0..=base {
    for to in 0..=base { km[from][to] = ((along[from] - along[to]).abs() + 5) / 10 }
  }

  Chart { km }
}

// The base and three ranches are the corners of a rectangle, 120 km by 90.
pub fn rectangle() -> Chart {
  chart_of([Point { x: 120, y: 0 }, Point { x: 120, y: 90 }, Point { x: 0, y: 90 }])
}

// ## Tours

pub fn march(day: Int) -> Date { Date.of(2027, 3, day) else panic("March has that day") }

pub fn sample_details() -> Details {
  Details { title: "Autumn muster", flies_on: march(20), closes_on: march(15), rate: 4, note: "" }
}

// Alder is 120 km from the base, Bore is 90 km on, and Coolibah is 120 km on and 90 km from home.
pub fn sample_tour() -> Tour {
  Tour { details: sample_details(), route: ["alder", "bore", "coolibah"], chart: rectangle() }
}

// Two ranches far out, with one beside the base listed between them.
pub fn zigzag_tour() -> Tour {
  chart = chart_of([Point { x: 200, y: 0 }, Point { x: 10, y: 0 }, Point { x: 210, y: 0 }])
  Tour { ..sample_tour(), chart }
}

pub fn with_confirmed(unbooked: Tour, stops: [Stop]) -> Tour {
  var tour = unbooked
  for stop in stops { tour.agreed[stop] = tour.quote(stop).price }
  tour
}

// The tour once that stop's rancher has set a limit on March 1, and the two steps have been taken.
pub fn with_limit(earlier: Tour, stop: Stop, limit: Limit?) -> Tour {
  var tour = earlier
  tour.set_limit(stop, limit, tour.position(stop, march(1)), march(1), 0)
  tour.settled(march(1))
}
