// Lays out a map from distances alone, since the operator enters no coordinates. Place 0 is the
// base.

pub data Point { x: F64, y: F64 }

pub const width = 560.0
pub const height = 300.0
const margin = 44.0
const marker_room = 30.0

// A distance counts as at least this share of the longest, so that nothing is divided by zero.
const least_gap = 0.01

pub fn distance(a: Point, b: Point) -> F64 {
  ((a.x - b.x) * (a.x - b.x) + (a.y - b.y) * (a.y - b.y)).sqrt()
}

// `km` has a row for each place, with its distance to each place.
pub fn lay_out(km: [List<Int>]) -> List<Point> {
  longest = F64(max(1, km.flat_map(row => row).max() else 1))
  gaps = km.map(row => row.map(leg => max(F64(leg) / longest, least_gap)))
  var points = triangulated(gaps)
  relax(edit points, (a, b, _) => gaps[a][b])
  var drawn = fitted(points)
  relax(edit drawn, (_, _, apart) => max(apart, marker_room))
  drawn
}

// Puts the base on the left and the farthest ranch on the right. Their distances then leave each
// other ranch two places to be, one on each side.
fn triangulated(gaps: [List<F64>]) -> List<Point> {
  far = gaps[0].find_last_where(gap => gaps[0].all(other => other <= gap)) else 0
  span = gaps[0][far]
  var points: List<Point> = [Point { x: 0.0, y: 0.0 }]
  for place in 1..gaps.size {
    (from_base, from_far) = (gaps[place][0], if place == far { 0.0 } else { gaps[place][far] })
    x = (span * span + from_base * from_base - from_far * from_far) / (2.0 * span)

    // The nudge keeps ranches in a line from landing on each other.
    y = max(0.0, from_base * from_base - x * x).sqrt() + 0.001 * F64(place)
    (above, below) = (Point { x, y: -y }, Point { x, y })
    is_below = misfit(below, points, gaps[place]) < misfit(above, points, gaps[place])
    points.push(if is_below { below } else { above })
  }

  points
}

fn misfit(point: Point, placed: [Point], gaps: [F64]) -> F64 {
  var total = 0.0
  for place, other in placed { total += (distance(point, other) - gaps[place]).abs() }
  total
}

// Moves each pair of points, again and again, toward the distance that's `wanted` between them.
// That's given their places and how far apart they are now.
fn relax(edit points: List<Point>, wanted: fn(Int, Int, F64) -> F64) {
  for _ in 0..60 {
    for a in 0..points.size {
      for b in 0..a {
        apart = max(distance(points[a], points[b]), 0.000_001)
        pull = 0.25 * (apart - wanted(a, b, apart)) / apart
        (dx, dy) = ((points[b].x - points[a].x) * pull, (points[b].y - points[a].y) * pull)
        points[a] = Point { x: points[a].x + dx, y: points[a].y + dy }
        points[b] = Point { x: points[b].x - dx, y: points[b].y - dy }
      }
    }
  }
}

// Scales both directions alike, and centers the result in the frame.
fn fitted(points: [Point]) -> List<Point> {
  (center_x, across) = center_and_extent(points.map(point => point.x))
  (center_y, down) = center_and_extent(points.map(point => point.y))
  scale = min((width - 2.0 * margin) / across, (height - 2.0 * margin) / down)
  points.map(point => Point {
    x: width / 2.0 + (point.x - center_x) * scale,
    y: height / 2.0 + (point.y - center_y) * scale,
  })
}

fn center_and_extent(values: [F64]) -> (F64, F64) {
  var low = values[0], high = values[0]
  for value in values { (low, high) = (min(low, value), max(high, value)) }
  ((low + high) / 2.0, max(high - low, least_gap))
}
