// What an operator is told about corrections that a tour leaves out: on its page, in the planner
// and on the run sheet. tour_distances.stet decides which it takes in.
import calls
import time { Date }
import server/backend { Now, Staff }
import ../share/units { Km }
import ./chart { Chart, Place, Stop }
import ./planning
import ./state { State, base_id, place_id }
import ./tour { Route, Tour }
import ./tour_distances { Charted }

// `listed_km` is in the operator's list, and `priced_km` is the tour's own. `leg` names the places.
pub data Difference { from: Place, to: Stop, leg: Text, listed_km: Km, priced_km: Km }

// If `misfit` is there, it says why saving the tour takes in no correction at all.
pub data Report { misfit: Text? = none, differences: List<Difference> }

export query on_tour(_: Staff, now: Now, db: State, id: Text) -> Report {
  claim if db.tours.row(id) is some(found) and not found.phase(tour.today(now)).is_over() {
    succeeds and tells_every_correction(result.differences, db, found.route, found.chart)
  }

  saved = db.tours.get(id) else fail calls.not_found("There's no such tour.")
  Report {
    misfit: misfit_of(tour_distances.chart_to_save(db, saved.route, saved)),
    differences: differences(db, saved, tour.today(now)),
  }
}

// What a tour would still leave out after saving it with this route.
export query after_saving(_: Staff, db: State, id: Text, ranch_ids: List<Text>) -> Report {
  saved = db.tours.get(id) else fail calls.not_found("There's no such tour.")

  // A route that's refused leaves the tour as it is, and the planner's preview gives the reason.
  unsaved = Report { differences: compare(db, saved.route, saved.chart) }
  route = planning.checked_route(db, ranch_ids) catch _ { return unsaved }
  charted = tour_distances.chart_to_save(db, route, saved) catch _ { return unsaved }
  Report { misfit: misfit_of(charted), differences: compare(db, route, charted.chart) }
}

fn misfit_of(charted: Charted) -> Text? {
  why = try charted.misfit
  "None of the latest corrections is taken in, so this tour's distances stay as they were. {why}"
}

// A tour that's flown or canceled has none.
pub fn differences(db: State, saved: Tour, day: Date) -> List<Difference> {
  if saved.phase(day).is_over() { [] } else { compare(db, saved.route, saved.chart) }
}

// Those from the base come first, and then those from each stop to the later ones.
fn compare(db: State, route: Route, priced: Chart) -> List<Difference> {
  claim tells_every_correction(result, db, route, priced)

  var found = List<Difference>()
  for next in 0..route.size {
    invariant every a: Place {
      every b: Stop {
        if (a == chart.base and next > 0) or a + 1 < next {
          tells_of(found, db, route, priced, a, b)
        }
      }
    }

    from: Place = if next == 0 { chart.base } else { next - 1 }
    spec earlier = found
    for to in next..route.size {
      invariant every it in earlier { found.has(it) }
      invariant every b in next..to { tells_of(found, db, route, priced, from, b) }

      // A distance that has been cleared isn't a difference.
      listed_km = db.km_between(place_id(route, from), route[to]) else continue
      priced_km = priced.km[from][to]
      if listed_km == priced_km { continue }
      leg = db.leg_name(route, from, to)
      found.push(Difference { from, to, leg, listed_km, priced_km })
    }
  }

  found
}

spec fn tells_every_correction(told: [Difference], db: State, route: Route, priced: Chart) -> Bool {
  every from: Place {
    every to: Stop { tells_of(told, db, route, priced, from, to) }
  }
}

// If the tour can fly this leg, and the list has another distance for it, both figures are told.
spec fn tells_of(
  told: [Difference],
  db: State,
  route: Route,
  priced: Chart,
  from: Place,
  to: Stop,
) -> Bool {
  if to < route.size
      and (from == chart.base or from < to)
      and db.km_between(route.get(from) else base_id, route[to]) is some(listed_km)
      and listed_km != priced.km[from][to] {
    leg = db.leg_name(route, from, to)
    told.has(Difference { from, to, leg, listed_km, priced_km: priced.km[from][to] })
  }
}
