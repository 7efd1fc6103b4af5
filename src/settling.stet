// The two steps by which the ranches' limits decide who is on a tour.
import ../share/units { Dollars, Limit, Rate, max_stops }
import ./chart { Group, Stop, number_of, numbered, size }
import ./shares { ShareableChart }

// All that the steps go by, apart from who is confirmed.
pub data Terms { chart: ShareableChart, rate: Rate, limits: [Limit?; max_stops] }

pub const nobody: Group = [false; max_stops]

fn Terms.shares(self, group: Group) -> List<Dollars> { shares.divide(@chart, @rate, group) }

// Only claims call this. To a proof, it's none if working out the shares would never return.
fn Terms.known_shares(self, group: Group) -> List<Dollars>? { @shares(group) }

pub spec fn Terms.share(self, group: Group, stop: Stop) -> Dollars {
  @known_shares(group)?.get(stop) else 0
}

// Who is on the tour after both steps.
pub fn Terms.settle(self, confirmed: Group) -> Group {
  // Nobody pays more than their limit, and no group is left waiting that could join.
  claim @can_afford(result)
  claim every joiners: Group { joiners == nobody or not @could_join(result, joiners) }

  // A ranch with no limit is never moved.
  claim every stop: Stop { @limits[stop] is not none or result[stop] == confirmed[stop] }

  // Unless someone was above their limit, nobody comes off or pays more.
  claim if @can_afford(confirmed) {
    every stop: Stop {
      if confirmed[stop] {
        result[stop] and @share(result, stop) <= @share(confirmed, stop)
      }
    }
  }

  staying = @staying(confirmed)
  joining = @joining(staying)

  // Any more who could join now would have made a larger group.
  prove every more: Group {
    if more != nobody and @could_join(together(staying, joining), more) {
      @could_join(staying, together(joining, more))
        and comes_before(together(joining, more), joining)
    }
  }

  prove every more: Group {
    not (@could_join(staying, together(joining, more))
      and comes_before(together(joining, more), joining))
  }

  together(staying, joining)
}

// ## Step 1

pub spec fn Terms.can_afford(self, group: Group) -> Bool {
  opaque

  every stop: Stop {
    if group[stop] and @limits[stop] is some(limit) { @share(group, stop) <= limit }
  }
}

// Those who are above their limits come off, all at once, until none is.
fn Terms.staying(self, confirmed: Group) -> Group {
  decreases size(confirmed)
  claim @can_afford(result) and if @can_afford(confirmed) { result == confirmed }
  claim every stop: Stop {
    if @limits[stop] is none or not confirmed[stop] { result[stop] == confirmed[stop] }
  }

  prices = @shares(confirmed)
  var rest = confirmed
  for stop in 0..max_stops {
    if @limits[stop] is some(limit) and prices[stop] > limit { rest[stop] = false }
  }

  if rest == confirmed { confirmed } else { @staying(rest) }
}

// ## Step 2

// The joiners are all waiting, would be within their limits, and would raise no price.
pub spec fn Terms.could_join(self, confirmed: Group, joiners: Group) -> Bool {
  opaque

  every stop: Stop {
    price = @share(together(confirmed, joiners), stop)
    if joiners[stop] {
      not confirmed[stop] and @limits[stop] is some(limit) and price <= limit
    } else {
      not confirmed[stop] or price <= @share(confirmed, stop)
    }
  }
}

// A larger group comes first, and in a tie the one with the earliest stop where they differ.
spec fn comes_before(a: Group, b: Group) -> Bool {
  size(a) > size(b)
    or (size(a) == size(b) and any stop: Stop {
      a[stop] and not b[stop] and every earlier in 0..stop { a[earlier] == b[earlier] }
    })
}

fn Terms.joining(self, confirmed: Group) -> Group {
  claim @could_join(confirmed, result)
  claim every other: Group {
    if @could_join(confirmed, other) { not comes_before(other, result) }
  }

  var best = nobody
  for number in 1..32 {
    invariant @could_join(confirmed, best) and number_of(best) < number
    invariant every other: Group {
      if number_of(other) < number and @could_join(confirmed, other) {
        not comes_before(other, best)
      }
    }

    // In a tie, the group with the higher number has the earlier stop.
    group = numbered(number)
    if size(group) >= size(best) and @admit(confirmed, group) { best = group }
  }

  best
}

fn Terms.admit(self, confirmed: Group, joiners: Group) -> Bool {
  claim result == @could_join(confirmed, joiners)

  for stop in 0..max_stops {
    if joiners[stop] and (confirmed[stop] or @limits[stop] is none) { return false }
  }

  (now, then) = (@shares(confirmed), @shares(together(confirmed, joiners)))
  for stop in 0..max_stops {
    if confirmed[stop] and then[stop] > now[stop] { return false }
    if joiners[stop] and @limits[stop] is some(limit) and then[stop] > limit { return false }
  }

  true
}

fn together(a: Group, b: Group) -> Group {
  [a[0] or b[0], a[1] or b[1], a[2] or b[2], a[3] or b[3], a[4] or b[4]]
}
