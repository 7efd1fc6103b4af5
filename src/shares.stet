// How a tour's travel cost is divided. Each share is what that ranch adds to the cost, averaged
// over every order in which the ranches could have joined. This is known as the Shapley value.
import ../share/units { Dollars, Rate, max_stops }
import ./chart { Chart, Grid, Group, Place, Stop, group_of, number_of, numbered }
import ./rounding

// A ranch that's on a shortcut takes a km off the flight in some orders of joining. If it's also
// beside the base, it may add too little in the others to make up for that, and be paid to join.
pub type ShareableChart = Chart where find_negative_share(it) is none

// This stop's share would be below zero, if just this group joined.
pub data NegativeShare { group: Group, stop: Stop }

// Any ranch may stay out or leave, so this tries every group.
pub fn find_negative_share(chart: Chart) -> NegativeShare? {
  claim (result is none) == pays_nobody(chart)

  if not chart.has_shortcut() { return none }
  for number in 0..32 {
    invariant every done: Group {
      every stop: Stop {
        number_of(done) >= number or km_added(chart, done, stop) >= 0
      }
    }

    group = numbered(number)
    km = added_in_all_orders(chart, joining_orders(group), group)
    for stop in 0..max_stops {
      if km[stop] < 0 { return NegativeShare { group, stop } }
    }
  }

  none
}

// Whichever group joins, no share is below zero before it's rounded. With no shortcut, no ranch
// adds less than nothing in any order.
pub spec fn pays_nobody(chart: Chart) -> Bool {
  not chart.has_shortcut() or every group: Group {
    every stop: Stop { km_added(chart, group, stop) >= 0 }
  }
}

// Earlier releases saved only distances like these, so every tour of theirs can still be read.
pub proof fn old_charts_are_shareable(km: Grid) {
  require every a: Place {
    every b: Place {
      every c: Place { km[a][c] <= km[a][b] + km[b][c] }
    }
  }

  claim chart.find_shortcut(km, chart.rounding_km) is none
  claim pays_nobody(Chart { km })
}

pub fn travel_cost(chart: Chart, rate: Rate, group: Group) -> Dollars {
  claim result.units == rate.units * chart.flight_km(group)

  rate * chart.flight_km(group)
}

// Returns each stop's share. They're rounded down, and the odd cents go to the shares that lost the
// most by that, or in a tie to the earlier stop.
pub fn divide(chart: ShareableChart, rate: Rate, group: Group) -> List<Dollars> {
  claim result.size == max_stops and result.sum() == travel_cost(chart, rate, group)
  claim every stop: Stop {
    if group[stop] { result[stop] >= 0 } else { result[stop] == 0 }
  }

  claim are_averages(result, chart, rate, group)

  orders = joining_orders(group)
  km = added_in_all_orders(chart, orders, group)
  var exact = [0; max_stops]
  for stop in 0..max_stops {
    invariant every done in 0..stop { exact[done] == rate.units * km[done] }

    exact[stop] = rate.units * km[stop]
  }

  prove exact.sum() == (rate.units * chart.flight_km(group)) * orders.size
  cents = rounding.to_cents(exact, orders.size)
  cents.map(it => Dollars.units(it))
}

// Each share is less than a cent from the exact average. If one is rounded up and another isn't, it
// stood to lose more, or as much and is earlier.
pub spec fn are_averages(shares: [Dollars], chart: Chart, rate: Rate, group: Group) -> Bool {
  count = joining_orders(group).size
  shares.size == max_stops and count >= 1 and every stop: Stop {
    ours = cents_added(chart, rate, group, stop)
    (shares[stop].units - 1) * count < ours < (shares[stop].units + 1) * count
      and every other: Stop {
        theirs = cents_added(chart, rate, group, other)
        if shares[stop].units * count > ours and shares[other].units * count <= theirs {
          ours % count > theirs % count or (ours % count == theirs % count and stop < other)
        }
      }
  }
}

// The cost that a stop adds, summed over all the orders of joining.
spec fn cents_added(chart: Chart, rate: Rate, group: Group, stop: Stop) -> Int {
  rate.units * km_added(chart, group, stop)
}

spec fn km_added(chart: Chart, group: Group, stop: Stop) -> Int {
  joining_orders(group).sum(order => added_in_order(chart, order)[stop])
}

// The km that each stop adds, summed over all the orders of joining.
fn added_in_all_orders(chart: Chart, orders: [List<Stop>], group: Group) -> [Int; max_stops] {
  proved require every order in orders { group_of(order) == group }
  claim result.sum() == orders.size * chart.flight_km(group)
  claim every stop: Stop {
    result[stop] == orders.sum(order => added_in_order(chart, order)[stop])
      and (chart.has_shortcut() or result[stop] >= 0)
      and (group[stop] or result[stop] == 0)
  }

  var totals = [0; max_stops]
  for done, order in orders {
    invariant totals.sum() == done * chart.flight_km(group)
    invariant every stop: Stop {
      totals[stop] == orders[..done].sum(earlier => added_in_order(chart, earlier)[stop])
        and (chart.has_shortcut() or totals[stop] >= 0)
        and (group[stop] or totals[stop] == 0)
    }

    added = added_in_order(chart, order)
    for stop in 0..max_stops { totals[stop] += added[stop] }
  }

  totals
}

// The km that each stop adds, if they join in this order.
fn added_in_order(chart: Chart, order: [Stop]) -> [Int; max_stops] {
  claim result.sum() == chart.flight_km(group_of(order))
  claim every stop: Stop {
    (chart.has_shortcut() or result[stop] >= 0) and (order.has(stop) or result[stop] == 0)
  }

  claim every joiner in order { result[joiner] == km_added_at(chart, order, joiner) }

  var added = [0; max_stops], earlier = [false; max_stops]
  for done, joiner in order {
    invariant earlier == group_of(order[..done]) and added.sum() == chart.flight_km(earlier)
    invariant every stop: Stop {
      (chart.has_shortcut() or added[stop] >= 0) and (earlier[stop] or added[stop] == 0)
    }

    invariant every stop in order[..done] { added[stop] == km_added_at(chart, order, stop) }

    added[joiner] += chart.added_km(earlier, joiner)
    earlier[joiner] = true
  }

  added
}

// How much longer the flight is with `joiner` than with just those who come before it in the order.
spec fn km_added_at(chart: Chart, order: [Stop], joiner: Stop) -> Int {
  at = order.find(joiner) else return 0
  chart.flight_km(group_of(order[..at + 1])) - chart.flight_km(group_of(order[..at]))
}

// Every order in which the group's ranches could have joined. Five have 120.
pub fn joining_orders(group: Group) -> List<List<Stop>> {
  claim result.size >= 1
  claim every order in result { group_of(order) == group }

  var orders: List<List<Stop>> = [[]]
  for joiner in 0..max_stops {
    invariant every order in orders {
      every stop: Stop { order.has(stop) == (group[stop] and stop < joiner) }
    }

    if group[joiner] { orders = orders.flat_map(order => insertions(order, joiner)) }
  }

  orders
}

// The order with `joiner` put first, with it put second, and so on.
fn insertions(order: [Stop], joiner: Stop) -> List<List<Stop>> {
  claim result.size == order.size + 1
  claim every longer in result {
    every stop: Stop { longer.has(stop) == (order.has(stop) or stop == joiner) }
  }

  List.filled_by(order.size + 1, at => {
    var longer: List<Stop> = order
    longer.insert(at, joiner)
    longer
  })
}
