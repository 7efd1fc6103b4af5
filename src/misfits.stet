// Words the refusal of distances that don't fit a route, so that the operator knows which to check.
import calls { CallError }
import ./chart { Grid, Shortcut }
import ./shares { NegativeShare }
import ./state { State, place_id }
import ./tour { Route }

// `from` and `to` are the ids of two places.
pub fn missing(db: State, from: Str, to: Str) -> CallError {
  calls.invalid("Enter the distance from {db.place_name(from)} to {db.place_name(to)}.")
}

pub fn longer_than_detour(db: State, route: Route, km: Grid, shortcut: Shortcut) -> CallError {
  calls.invalid("{described(db, route, km, shortcut)} {advice(db, route, km, shortcut)}")
}

pub fn share_below_zero(db: State, route: Route, km: Grid, negative: NegativeShare) -> CallError {
  cause = cause_of(km, negative)
  harm = "That could put the share for {db.name_at(route, negative.stop)} below zero."
  calls.invalid("{described(db, route, km, cause)} {harm} {advice(db, route, km, cause)}")
}

// A shortcut by way of the stop, between places that the group flies to before and after it.
fn cause_of(km: Grid, negative: NegativeShare) -> Shortcut {
  NegativeShare { group, stop: via } = negative
  for from in reverse 0..=chart.base {
    if from != chart.base and not (group[from] and from < via) { continue }
    for to in via + 1..=chart.base {
      if to != chart.base and not group[to] { continue }
      if km[from][via] + km[via][to] < km[from][to] { return Shortcut { from, via, to } }
    }
  }

  panic("a ranch shortens a flight only by being on a shortcut")
}

fn described(db: State, route: Route, km: Grid, shortcut: Shortcut) -> Text {
  Shortcut { from, via, to } = shortcut
  detour = "{km[from][via] + km[via][to]} km by way of {db.name_at(route, via)}"
  "{db.leg_name(route, from, to)} is {km[from][to]} km, but it's only {detour}."
}

fn advice(db: State, route: Route, km: Grid, shortcut: Shortcut) -> Text {
  Shortcut { from, via, to } = shortcut

  // The operator's list doesn't show a distance that they've corrected since it was confirmed.
  for (a, b) in [(from, to), (from, via), (via, to)] {
    if db.km_between(place_id(route, a), place_id(route, b)) == km[a][b] { continue }
    kept = "This tour keeps {db.leg_name(route, a, b)} at {km[a][b]} km, since a confirmed price rests on it."
    return "{kept} Make the other distances fit that, or drop a ranch that hasn't confirmed."
  }

  "Check those distances."
}
