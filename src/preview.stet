// What a route would cost, which the operator sees while planning it.
import fields
import server/backend { Staff }
import ../share/units { Dollars, Rate }
import ./chart { Chart, Stop, group_of }
import ./planning
import ./shares
import ./state { State }
import ./tour { Tour, every_stop }
import ./tour_distances { Charted }

pub data Estimate { key ranch_id: Text, name: Text, alone: Dollars, share: Dollars }

pub Estimate is fields.Fields

// The same ranches, in another order.
pub data ShorterRoute { route: List<Text>, km_saved: Int }

// The figures are for a tour that every listed ranch has joined.
pub data Figures {
  estimates: List<Estimate>,
  flight_km: Int,
  travel_cost: Dollars,
  shorter: ShorterRoute?,
}

pub type Preview = priced(Figures) | problem(Text)

// `tour_id` is none for a tour that hasn't been opened.
export query of_route(
  _: Staff,
  db: State,
  tour_id: Text?,
  ranch_ids: List<Text>,
  rate: Rate,
) -> Preview {
  earlier = db.tours.get(tour_id else "")
  route = planning.checked_route(db, ranch_ids) catch error { return :problem(error.message) }
  charted = tour_distances.chart_to_save(db, route, earlier) catch error {
    return :problem(error.message)
  }

  :priced(figures(db, route, charted, rate, earlier))
}

fn figures(db: State, route: [Text], charted: Charted, rate: Rate, earlier: Tour?) -> Figures {
  Charted { chart: distances, misfit } = charted
  stops = every_stop.filter(stop => stop < route.size)
  everyone = group_of(stops)
  divided = shares.divide(distances, rate, everyone)
  Figures {
    estimates: stops.map(stop => Estimate {
      ranch_id: route[stop],
      name: db.place_name(route[stop]),
      alone: shares.travel_cost(distances, rate, group_of([stop])),
      share: divided[stop],
    }),
    flight_km: distances.flight_km(everyone),
    travel_cost: shares.travel_cost(distances, rate, everyone),
    // Another order is a new route, which would be refused for distances that don't fit.
    shorter: if misfit is none {
      shorter_route(db, route, distances, stops, earlier)
    } else {
      none
    },
  }
}

// Five ranches have few enough orders to try them all. Those that have booked keep their order.
fn shorter_route(
  db: State,
  route: [Text],
  distances: Chart,
  stops: [Stop],
  earlier: Tour?,
) -> ShorterRoute? {
  booked = (earlier?.bookings() else []).map(booking => booking.ranch_id)
  orders = shares.joining_orders(group_of(stops)).sorted().filter(order => {
    order.map(stop => route[stop]).filter(id => booked.has(id)) == booked
  })

  for order in orders.sorted_by(it => km_in_order(distances, it)) {
    km_saved = km_in_order(distances, stops) - km_in_order(distances, order)
    if km_saved <= 0 { break }

    // The same distances can put a share below zero in one order, and not in another.
    reordered = order.map(stop => route[stop])
    _ = tour_distances.chart_for(db, reordered, earlier) catch _ { continue }
    return ShorterRoute { route: reordered, km_saved }
  }

  none
}

fn km_in_order(distances: Chart, order: [Stop]) -> Int {
  var at: chart.Place = chart.base, km = 0
  for stop in order {
    km += distances.km[at][stop]
    at = stop
  }

  km + distances.km[at][chart.base]
}
