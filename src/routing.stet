// Checks a route that an operator has typed, and gathers the distances that it needs.
import calls
import ../share/units { Km, max_stops }
import ./chart { Chart, Grid, Place, Shortcut }
import ./shares { NegativeShare, ShareableChart }
import ./state { State, base_id }
import ./tour { Route, Tour }

pub fn checked(db: State, ranch_ids: [Text]) -> Route {
  if ranch_ids.is_empty() { fail calls.invalid("Put at least one ranch on the route.") }
  if ranch_ids.size > max_stops { fail calls.invalid("A tour takes up to five ranches.") }
  if not ranch_ids.all(id => db.ranches.has(id)) {
    fail calls.invalid("One of those ranches has been removed.")
  }

  Route.of(ranch_ids) else fail calls.invalid("A ranch is listed twice.")
}

// If `misfit` is there, it says why the chart is the tour's old one.
pub data Charted { chart: ShareableChart, misfit: Text? = none }

// The distances that saving a tour would give it. One that keeps its route can do without the
// operator's corrections, so it takes in all of them or none.
pub fn chart_to_save(db: State, route: Route, earlier: Tour?) -> Charted {
  spec fits = distances_fit(db, route, earlier)
  claim succeeds == (fits or earlier?.route == route)
  claim if succeeds {
    (result.misfit is none) == fits
      and if fits {
        every a: Place {
          every b: Place { result.chart.km[a][b] == km_due(db, route, earlier, a, b) }
        }
      } else {
        result.chart == earlier?.chart
      }
  }

  corrected = chart_for(db, route, earlier) catch error {
    if earlier is some(was) and was.route == route {
      left_out =
        "None of the latest corrections is taken in, so this tour's distances stay as they were."
      return Charted { chart: was.chart, misfit: "{left_out} {error.message}" }
    }

    fail error
  }

  Charted { chart: corrected }
}

// Takes the distances from the operator's list, apart from any that an `earlier` version of the
// tour has used for its confirmed prices.
pub fn chart_for(db: State, route: Route, earlier: Tour?) -> ShareableChart {
  claim succeeds == distances_fit(db, route, earlier)

  // The rule on shares refuses only distances that need the km for rounding.
  claim if are_within_detours(db, route, earlier, 0) { succeeds }
  claim if succeeds {
    every a: Place {
      every b: Place { result.km[a][b] == km_due(db, route, earlier, a, b) }
    }
  }

  var km: Grid = [[0; chart.base + 1]; chart.base + 1]
  for from in 0..=chart.base {
    invariant every a in 0..from {
      every b: Place { km[a][b] == km_due(db, route, earlier, a, b) }
    }

    for to in 0..=chart.base {
      invariant every a in 0..from {
        every b: Place { km[a][b] == km_due(db, route, earlier, a, b) }
      }

      invariant every b in 0..to { km[from][b] == km_due(db, route, earlier, from, b) }

      km[from][to] = leg_km(db, place_id(route, from), place_id(route, to), earlier)
    }
  }

  if chart.find_shortcut(km, chart.rounding_km) is some(found) {
    fail calls.invalid("{described(db, route, km, found)} {advice(db, route, km, found)}")
  }

  gathered = Chart { km }
  if shares.find_negative_share(gathered) is some(negative) {
    cause = cause_of(km, negative)
    harm = "That could put the share for {name_of(db, route, negative.stop)} below zero."
    fail calls.invalid("{described(db, route, km, cause)} {harm} {advice(db, route, km, cause)}")
  }

  gathered
}

// The distance that a tour has to use between two of its places.
spec fn km_due(db: State, route: Route, earlier: Tour?, a: Place, b: Place) -> Km? {
  (from, to) = (route.get(a) else base_id, route.get(b) else base_id)
  if earlier is some(was)
      and flown_place(was, from) is some(old_a)
      and flown_place(was, to) is some(old_b) {
    return was.chart.km[old_a][old_b]
  }

  if from == to {
    0
  } else {
    db.distances.row(if from < to { (from, to) } else { (to, from) })
  }
}

// They're at most 1 km longer than a detour, and would put no share below zero.
spec fn distances_fit(db: State, route: Route, earlier: Tour?) -> Bool {
  are_within_detours(db, route, earlier, 1) and every due: Chart {
    if every a: Place {
      every b: Place { due.km[a][b] == km_due(db, route, earlier, a, b) }
    } {
      shares.pays_nobody(due)
    }
  }
}

// None of them is missing, or longer than a detour by more than `allowed_km`.
spec fn are_within_detours(db: State, route: Route, earlier: Tour?, allowed_km: Int) -> Bool {
  every a: Place {
    every b: Place {
      every c: Place {
        km_due(db, route, earlier, a, c) is some(straight)
          and km_due(db, route, earlier, a, b) is some(out)
          and km_due(db, route, earlier, b, c) is some(back)
          and straight <= out + back + allowed_km
      }
    }
  }
}

spec fn flown_place(was: Tour, id: Str) -> Place? {
  if id == base_id { return chart.base }
  stop = try was.stop_of(id)
  if was.agreed[stop] is none { none } else { stop }
}

// A shortcut by way of the stop, between places that the group flies to before and after it.
fn cause_of(km: Grid, negative: NegativeShare) -> Shortcut {
  NegativeShare { group, stop: via } = negative
  for from in reverse 0..=chart.base {
    if from != chart.base and not (group[from] and from < via) { continue }
    for to in via + 1..=chart.base {
      if to != chart.base and not group[to] { continue }
      if km[from][via] + km[via][to] < km[from][to] { return Shortcut { from, via, to } }
    }
  }

  panic("a ranch shortens a flight only by being on a shortcut")
}

fn described(db: State, route: Route, km: Grid, shortcut: Shortcut) -> Text {
  Shortcut { from, via, to } = shortcut
  detour = "{km[from][via] + km[via][to]} km by way of {name_of(db, route, via)}"
  "{leg_name(db, route, from, to)} is {km[from][to]} km, but it's only {detour}."
}

fn advice(db: State, route: Route, km: Grid, shortcut: Shortcut) -> Text {
  Shortcut { from, via, to } = shortcut

  // The operator's list doesn't show a distance that they've corrected since it was confirmed.
  for (a, b) in [(from, to), (from, via), (via, to)] {
    if db.km_between(place_id(route, a), place_id(route, b)) == km[a][b] { continue }
    kept = "This tour keeps {leg_name(db, route, a, b)} at {km[a][b]} km, since a confirmed price rests on it."
    return "{kept} Make the other distances fit that, or drop a ranch that hasn't confirmed."
  }

  "Check those distances."
}

pub fn leg_name(db: State, route: Route, from: Place, to: Place) -> Text {
  "{name_of(db, route, from)} to {name_of(db, route, to)}"
}

fn name_of(db: State, route: Route, place: Place) -> Text { db.place_name(place_id(route, place)) }

pub fn place_id(route: Route, place: Place) -> Text { route.get(place) else base_id }

fn leg_km(db: State, from: Str, to: Str, earlier: Tour?) -> Km {
  if earlier is some(was)
      and priced_place(was, from) is some(a)
      and priced_place(was, to) is some(b) {
    return was.chart.km[a][b]
  }

  db.km_between(from, to)
    else fail calls.invalid("Enter the distance from {db.place_name(from)} to {db.place_name(to)}.")
}

// Finds the base, or a ranch that has confirmed.
fn priced_place(was: Tour, id: Str) -> Place? {
  if id == base_id { return chart.base }
  stop = try was.stop_of(id)
  if was.has_confirmed(stop) { stop } else { none }
}
