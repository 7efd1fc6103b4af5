// Where a tour's own distances differ from the operator's list, which only an operator is told.
import calls
import server/backend { Now, Staff }
import ../share/units { Km }
import ./chart { Chart, Place, Stop }
import ./routing { leg_name, place_id }
import ./state { State }
import ./tour { Route }

pub data Difference { leg: Text, listed_km: Km, priced_km: Km }

export query on_tour(_: Staff, now: Now, db: State, id: Text) -> List<Difference> {
  saved = db.tours.get(id) else fail calls.not_found("There's no such tour.")
  if saved.phase(tour.today(now)).is_over() { [] } else { compare(db, saved.route, saved.chart) }
}

// The differences that a tour would still have after saving it with this route.
export query left_out(_: Staff, db: State, id: Text, ranch_ids: List<Text>) -> List<Difference> {
  saved = db.tours.get(id) else fail calls.not_found("There's no such tour.")

  // A route that's refused leaves the tour as it is.
  unsaved = compare(db, saved.route, saved.chart)
  route = routing.checked(db, ranch_ids) catch _ { return unsaved }
  charted = routing.chart_to_save(db, route, saved) catch _ { return unsaved }
  compare(db, route, charted.chart)
}

// A distance that has been cleared isn't a difference.
fn compare(db: State, route: Route, priced: Chart) -> List<Difference> {
  var found = List<Difference>()
  for from in [chart.base] + List.filled_by(route.size, stop => stop) {
    for to in 0..route.size {
      if from != chart.base and to <= from { continue }
      priced_km = priced.km[from][to]
      listed_km = db.km_between(place_id(route, from), route[to]) else continue
      if listed_km != priced_km {
        found.push(Difference { leg: leg_name(db, route, from, to), listed_km, priced_km })
      }
    }
  }

  found
}
