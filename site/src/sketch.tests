test "a rectangle's distances are drawn to one scale" {
  km: List<List<Int>> = [[0, 120, 150, 90], [120, 0, 90, 150], [150, 90, 0, 120], [90, 150, 120, 0]]
  points = lay_out(km)
  scale = distance(points[0], points[2]) / 150.0
  (a, b) = (each(0..4), each(0..4))
  expect (distance(points[a], points[b]) / scale - F64(km[a][b])).abs() < 0.5
}

test "ranches in a line, or all in one spot, are drawn apart and in the frame" {
  lines: List<List<Int>> = [[0, 0], [0, 500], [0, 0, 0, 0, 0, 0], [0, 400, 400, 401, 402, 403]]
  along = lines[each(0..4)]
  points = lay_out(along.map(a => along.map(b => (a - b).abs())))
  for at, point in points {
    // A marker's radius is 13.
    expect 13.0 <= point.x <= width - 13.0 and 13.0 <= point.y <= height - 13.0
    expect points[..at].all(other => distance(point, other) > 26.0)
  }
}
