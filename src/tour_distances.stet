// Which distances a tour is priced at. It copies them from the operator's list whenever it's saved.
import ../share/units { Km }
import ./chart { Chart, Grid, Place }
import ./misfits
import ./shares { ShareableChart }
import ./state { State, base_id, place_id }
import ./tour { Route, Tour }

// If `misfit` is there, the chart is the tour's old one, and that's why the corrections don't fit.
pub data Charted { chart: ShareableChart, misfit: Text? = none }

// The distances that saving a tour would give it. One that keeps its route can do without the
// operator's corrections, so it takes in all of them or none.
pub fn chart_to_save(db: State, route: Route, earlier: Tour?) -> Charted {
  spec fits = distances_fit(db, route, earlier)
  claim succeeds == (fits or earlier?.route == route)
  claim if succeeds {
    (result.misfit is none) == fits
      and if fits {
        every a: Place {
          every b: Place { result.chart.km[a][b] == km_due(db, route, earlier, a, b) }
        }
      } else {
        result.chart == earlier?.chart
      }
  }

  corrected = chart_for(db, route, earlier) catch error {
    if earlier is some(was) and was.route == route {
      return Charted { chart: was.chart, misfit: error.message }
    }

    fail error
  }

  Charted { chart: corrected }
}

// Takes the distances from the operator's list, apart from any that an `earlier` version of the
// tour has used for its confirmed prices.
pub fn chart_for(db: State, route: Route, earlier: Tour?) -> ShareableChart {
  claim succeeds == distances_fit(db, route, earlier)

  // The rule on shares refuses only distances that need the km for rounding.
  claim if are_within_detours(db, route, earlier, 0) { succeeds }
  claim if succeeds {
    every a: Place {
      every b: Place { result.km[a][b] == km_due(db, route, earlier, a, b) }
    }
  }

  var km: Grid = [[0; chart.base + 1]; chart.base + 1]
  for from in 0..=chart.base {
    invariant every a in 0..from {
      every b: Place { km[a][b] == km_due(db, route, earlier, a, b) }
    }

    for to in 0..=chart.base {
      invariant every a in 0..from {
        every b: Place { km[a][b] == km_due(db, route, earlier, a, b) }
      }

      invariant every b in 0..to { km[from][b] == km_due(db, route, earlier, from, b) }

      km[from][to] = km_to_price(db, place_id(route, from), place_id(route, to), earlier)
    }
  }

  if chart.find_shortcut(km, chart.rounding_km) is some(found) {
    fail misfits.longer_than_detour(db, route, km, found)
  }

  gathered = Chart { km }
  if shares.find_negative_share(gathered) is some(negative) {
    fail misfits.share_below_zero(db, route, km, negative)
  }

  gathered
}

fn km_to_price(db: State, from: Str, to: Str, earlier: Tour?) -> Km {
  if earlier is some(was)
      and priced_place(was, from) is some(a)
      and priced_place(was, to) is some(b) {
    return was.chart.km[a][b]
  }

  db.km_between(from, to) else fail misfits.missing(db, from, to)
}

// Finds the base, or a ranch that has confirmed.
fn priced_place(was: Tour, id: Str) -> Place? {
  if id == base_id { return chart.base }
  stop = try was.stop_of(id)
  if was.has_confirmed(stop) { stop } else { none }
}

// ## What the claims above go by
// These are apart from the code on purpose, so that one slip can't change both.

// The distance that a tour has to use between two of its places.
spec fn km_due(db: State, route: Route, earlier: Tour?, a: Place, b: Place) -> Km? {
  (from, to) = (route.get(a) else base_id, route.get(b) else base_id)
  if earlier is some(was)
      and flown_place(was, from) is some(old_a)
      and flown_place(was, to) is some(old_b) {
    return was.chart.km[old_a][old_b]
  }

  if from == to {
    0
  } else {
    db.distances.row(if from < to { (from, to) } else { (to, from) })
  }
}

// They're at most 1 km longer than a detour, and would put no share below zero.
spec fn distances_fit(db: State, route: Route, earlier: Tour?) -> Bool {
  are_within_detours(db, route, earlier, 1) and every due: Chart {
    if every a: Place {
      every b: Place { due.km[a][b] == km_due(db, route, earlier, a, b) }
    } {
      shares.pays_nobody(due)
    }
  }
}

// None of them is missing, or longer than a detour by more than `allowed_km`.
spec fn are_within_detours(db: State, route: Route, earlier: Tour?, allowed_km: Int) -> Bool {
  every a: Place {
    every b: Place {
      every c: Place {
        km_due(db, route, earlier, a, c) is some(straight)
          and km_due(db, route, earlier, a, b) is some(out)
          and km_due(db, route, earlier, b, c) is some(back)
          and straight <= out + back + allowed_km
      }
    }
  }
}

spec fn flown_place(was: Tour, id: Str) -> Place? {
  if id == base_id { return chart.base }
  stop = try was.stop_of(id)
  if was.agreed[stop] is none { none } else { stop }
}
