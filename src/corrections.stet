// Where a tour's own distances differ from the operator's list, which only an operator is told.
import calls
import server/backend { Now, Staff }
import ../share/units { Km }
import ./chart { Chart, Place, Stop }
import ./planning
import ./state { State, base_id, place_id }
import ./tour { Route }
import ./tour_distances

pub data Difference { leg: Text, listed_km: Km, priced_km: Km }

export query on_tour(_: Staff, now: Now, db: State, id: Text) -> List<Difference> {
  claim if db.tours.row(id) is some(found) and not found.phase(tour.today(now)).is_over() {
    succeeds and tells_every_correction(result, db, found.route, found.chart)
  }

  saved = db.tours.get(id) else fail calls.not_found("There's no such tour.")
  if saved.phase(tour.today(now)).is_over() { [] } else { compare(db, saved.route, saved.chart) }
}

// The differences that a tour would still have after saving it with this route.
export query left_out(_: Staff, db: State, id: Text, ranch_ids: List<Text>) -> List<Difference> {
  saved = db.tours.get(id) else fail calls.not_found("There's no such tour.")

  // A route that's refused leaves the tour as it is.
  unsaved = compare(db, saved.route, saved.chart)
  route = planning.checked_route(db, ranch_ids) catch _ { return unsaved }
  charted = tour_distances.chart_to_save(db, route, saved) catch _ { return unsaved }
  compare(db, route, charted.chart)
}

// Those from the base come first, and then those from each stop to the later ones.
fn compare(db: State, route: Route, priced: Chart) -> List<Difference> {
  claim tells_every_correction(result, db, route, priced)

  var found = List<Difference>()
  for next in 0..route.size {
    invariant every a: Place {
      every b: Stop {
        if (a == chart.base and next > 0) or a + 1 < next {
          tells_of(found, db, route, priced, a, b)
        }
      }
    }

    from: Place = if next == 0 { chart.base } else { next - 1 }
    spec earlier = found
    for to in next..route.size {
      invariant every it in earlier { found.has(it) }
      invariant every b in next..to { tells_of(found, db, route, priced, from, b) }

      // A distance that has been cleared isn't a difference.
      listed_km = db.km_between(place_id(route, from), route[to]) else continue
      priced_km = priced.km[from][to]
      if listed_km == priced_km { continue }
      found.push(Difference { leg: db.leg_name(route, from, to), listed_km, priced_km })
    }
  }

  found
}

spec fn tells_every_correction(told: [Difference], db: State, route: Route, priced: Chart) -> Bool {
  every from: Place {
    every to: Stop { tells_of(told, db, route, priced, from, to) }
  }
}

// If the tour can fly this leg, and the list has another distance for it, both figures are told.
spec fn tells_of(
  told: [Difference],
  db: State,
  route: Route,
  priced: Chart,
  from: Place,
  to: Stop,
) -> Bool {
  if to < route.size
      and (from == chart.base or from < to)
      and db.km_between(route.get(from) else base_id, route[to]) is some(listed_km)
      and listed_km != priced.km[from][to] {
    leg = db.leg_name(route, from, to)
    told.has(Difference { leg, listed_km, priced_km: priced.km[from][to] })
  }
}
