import ./chart { group_of }
import ./helpers/samples { Point, chart_of, rectangle }

// The stops that are on a tour at $4 a km, after both steps.
fn settled(chart: ShareableChart, confirmed: [Stop], limits: [Limit?]) -> List<Int> {
  var terms = Terms { chart, rate: 4, limits: [none; max_stops] }
  for stop, limit in limits { terms.limits[stop] = limit }
  aboard = terms.settle(group_of(confirmed))
  [0, 1, 2, 3, 4].filter(stop => aboard[stop])
}

test "ranches that can't go alone join together, if each is within its limit to the cent" {
  expect settled(rectangle(), [], [600, 839.99]) == []
  expect settled(rectangle(), [], [599.99, 840]) == []
  expect settled(rectangle(), [], [600, 840]) == [0, 1]
  expect settled(rectangle(), [], [560, 680, 440]) == [0, 1, 2]
}

test "one ranch's coming off can take another off, but never one with no limit" {
  expect settled(rectangle(), [0, 1], [560, 1000]) == []
  expect settled(rectangle(), [0, 1], [560, none]) == [1]
}

// The rectangle, with its far corner last.
fn crossed() -> ShareableChart {
  chart_of([Point { x: 120, y: 0 }, Point { x: 0, y: 90 }, Point { x: 120, y: 90 }])
}

test "a ranch waits if it would raise a price, even one that would be within its limit" {
  expect settled(crossed(), [0, 2], [5000, 5000, 5000]) == [0, 2]
}

test "a ranch that comes off can rejoin with one that was waiting" {
  expect settled(crossed(), [2], [none, 720, 1000]) == [1, 2]
}

test "a tie goes to the earlier stop" {
  expect settled(crossed(), [2], [600, 480]) == [0, 2]
  expect settled(crossed(), [2], [599.99, 480]) == [1, 2]
}

test "a larger group comes before an earlier stop" {
  yard = Point { x: 0, y: 90 }
  chart = chart_of([Point { x: 120, y: 0 }, yard, yard, Point { x: 120, y: 90 }])
  expect settled(chart, [3], [600, 480]) == [0, 3]
  expect settled(chart, [3], [600, 480, 480]) == [1, 2, 3]
}

test "five ranches in one yard join only all together" {
  yard = chart_of([Point { x: 100, y: 0 }; 5])
  expect settled(yard, [], [160, 160, 160, 160, 160]) == [0, 1, 2, 3, 4]
  expect settled(yard, [], [160, 160, 160, 160, 159.99]) == []
}
