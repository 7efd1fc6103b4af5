// The arithmetic behind one ranch's price, laid out so that a rancher can check it.
import calls
import fields
import server/backend { Now, User }
import ../share/units { Dollars }
import ./access
import ./chart { Group, Stop, group_of }
import ./shares
import ./state { State }
import ./tour { Tour }
import ./tours

// In this many `orders` of joining, just the ranches named in `earlier` come before this one.
pub data Case { id: Text, earlier: List<Text>, orders: Int, added_km: Int, added_cost: Dollars }

pub Case is fields.Fields

pub data Working { cases: List<Case>, order_count: Int, price: Dollars }

// For a ranch that hasn't confirmed, this explains its quote.
export query for_ranch(user: User, now: Now, db: State, id: Text, ranch_id: Text) -> Working {
  claim if succeeds { tours.may_see_bookings(db, user, id) }

  if access.find_tour(db, user, now, id) is :whole(whole)
      and whole.stop_of(ranch_id) is some(stop) {
    return working(db, whole, stop)
  }

  fail calls.not_found("There's no such price on this tour.")
}

fn working(db: State, whole: Tour, own: Stop) -> Working {
  var group = whole.confirmed()
  group[own] = true
  orders = shares.joining_orders(group)

  var counts = Map<List<Stop>, Int>()
  for order in orders {
    position = order.find_where(stop => stop == own) else panic("every order has the whole group")
    counts.get_or_insert(order[..position].sorted(), 0) += 1
  }

  groups = counts.keys().sorted().sorted_by(earlier => earlier.size)
  Working {
    cases: groups.map(earlier => case_of(db, whole, own, earlier, counts[earlier])),
    order_count: orders.size,
    price: whole.quote(own).price,
  }
}

fn case_of(db: State, whole: Tour, own: Stop, earlier: [Stop], orders: Int) -> Case {
  added_km = whole.chart.added_km(group_of(earlier), own)
  Case {
    id: earlier.map(stop => "{stop}").join(","),
    earlier: earlier.map(stop => db.place_name(whole.route[stop])),
    orders,
    added_km,
    added_cost: whole.details.rate * added_km,
  }
}
