import ./helpers/samples { Point, chart_of, rectangle, rounded_road }

const factorials = [1, 1, 2, 6, 24, 120]

fn group_from_bits(bits: Int) -> Group {
  [(bits & 1) != 0, (bits & 2) != 0, (bits & 4) != 0, (bits & 8) != 0, (bits & 16) != 0]
}

fn size_of(group: Group) -> Int { group.count(is_in => is_in) }

test "every group's orders are all there, once each" {
  group = group_from_bits(each(0..32))
  orders = joining_orders(group)
  expect orders.size == factorials[size_of(group)] and Set.of(orders).size == orders.size
  expect orders.all(order => order.size == size_of(group) and group_of(order) == group)
}

test "ranches along one line share each stretch equally among those who need it" {
  // All three need the first 60 km, two need the next 30, and one needs the last 10.
  line = chart_of([Point { x: 60, y: 0 }, Point { x: 90, y: 0 }, Point { x: 100, y: 0 }])
  expect divide(line, 1, group_of([0, 1, 2])) == [40, 70, 90, 0, 0]
}

test "a ranch that's alone pays for its own round trip, and an empty tour costs nothing" {
  expect divide(rectangle(), 4.5, group_of([1])) == [0, 1350, 0, 0, 0]
  expect divide(rectangle(), 4.5, group_of([])) == [0, 0, 0, 0, 0]
}

test "odd cents go to the earlier of equal ranches" {
  yard = Point { x: 50, y: 0 }
  expect divide(chart_of([yard, yard, yard]), 1.01, group_of([0, 1, 2]))
    == [33.67, 33.67, 33.66, 0, 0]
}

test "an odd cent goes to the share that lost most, though it's the last and the smallest" {
  // The exact shares are 12.5417, 6.5217, 3.5117 and 1.505.
  line = chart_of([4, 3, 2, 1].map(km => Point { x: u8(km), y: 0 }))
  expect divide(line, 3.01, group_of([0, 1, 2, 3])) == [12.54, 6.52, 3.51, 1.51, 0]
}

// The textbook's formula, which weighs groups and never lists an order. It gives 120 times the km.
fn model_km(chart: Chart, group: Group, stop: Stop) -> Int {
  var total = 0
  for bits in 0..32 {
    others = group_from_bits(bits)
    if others[stop] { continue }
    weight = factorials[size_of(others)] * factorials[4 - size_of(others)]
    total += weight
      * (model_flight(chart, group, bits | (1 << stop)) - model_flight(chart, group, bits))
  }

  total
}

fn model_flight(chart: Chart, group: Group, bits: Int) -> Int {
  path = [5] + [0, 1, 2, 3, 4].filter(stop => group[stop] and group_from_bits(bits)[stop]) + [5]
  List.filled_by(path.size - 1, leg => Int(chart.km[path[leg]][path[leg + 1]])).sum()
}

test "each share is within a cent of the textbook's" (
  points: [Point; 5],
  group: Group,
  rate: Rate,
) {
  chart = chart_of(points)
  shares = divide(chart, rate, group)
  expect shares.sum() == rate * model_flight(chart, group, 31)
  for stop in 0..max_stops {
    expect (shares[stop].units * 120 - rate.units * model_km(chart, group, stop)).abs() < 120
  }
}

// Shares aren't saved, so a different rounding would move prices that have been confirmed.
test "each share is the textbook's, as the library's largest remainder method rounds it" (
  points: [Point; 5],
  group: Group,
  rate: Rate,
) {
  chart = chart_of(points)
  weights = [0, 1, 2, 3, 4].map(stop => model_km(chart, group, stop))
  total: Dollars = rate * model_flight(chart, group, 31)
  expect divide(chart, rate, group) == (total.split_by_weights(weights) else [0, 0, 0, 0, 0])
}

test "a ranch beside the base can have a share below zero, in just some groups" {
  // The first is 0 km from the base. The second is 20 km from it, and 21 from the base.
  expect find_negative_share(rounded_road([4, 208, 0, 0, 0]))
    == NegativeShare { group: group_of([0, 1]), stop: 0 }

  // At 1 km, it adds 2 km by joining first, and saves 1 km by joining after any other.
  expect find_negative_share(rounded_road([14, 208, 208, 0, 0])) is none
  expect divide(rounded_road([14, 208, 208, 0, 0]), 4, group_of([0, 1, 2])) == [0, 82, 82, 0, 0]
  expect find_negative_share(rounded_road([14, 208, 208, 208, 0]))
    == NegativeShare { group: group_of([0, 1, 2, 3]), stop: 0 }
}

test "a ranch that's 2 km from the base makes up for its shortcuts, however many there are" {
  expect find_negative_share(rounded_road([24, 208, 208, 208, 208])) is none
}

test "rounded distances are shared as the textbook says, unless it gives a share below zero" (
  tenths: [u8; 5],
  group: Group,
  rate: Rate,
) {
  chart = rounded_road(tenths)
  if find_negative_share(chart) is some(found) {
    expect model_km(chart, found.group, found.stop) < 0 and chart.km[5][found.stop] <= 1
    return
  }

  for bits in 0..32 {
    for stop in 0..max_stops { expect model_km(chart, group_from_bits(bits), stop) >= 0 }
  }

  weights = [0, 1, 2, 3, 4].map(stop => model_km(chart, group, stop))
  total: Dollars = rate * model_flight(chart, group, 31)
  expect divide(chart, rate, group) == (total.split_by_weights(weights) else [0, 0, 0, 0, 0])
}
