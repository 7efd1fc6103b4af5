// The operator's list of flying distances. A tour copies the ones that it needs.
import calls { Edit }
import unicode
import server/backend { Staff }
import ../share/units { Km }
import ./planning
import ./state { State, base_id }

// Which distances a form has: those from one ranch, or all that a route needs.
pub type Scope = ranch(Text) | route(List<Text>)

pub data Leg { key id: Text, label: Text, km: Km? }

export query list(_: Staff, db: State, scope: Scope) -> List<Leg> { legs(db, scope) }

export mutation save(_: Staff, edit db: State, scope: Scope, change: Edit<List<Leg>>) -> List<Leg> {
  typed = change.over(legs(db, scope))
  for (from, to) in pairs(db, scope) {
    leg = typed.first_where(it => it.id == leg_id(from, to)) else continue
    key = state.leg_key(from, to)
    if leg.km is some(km) { db.distances.put(key, km) } else { db.distances.remove(key) }
  }

  legs(db, scope)
}

fn legs(db: State, scope: Scope) -> List<Leg> {
  pairs(db, scope).map(((from, to)) => Leg {
    id: leg_id(from, to),
    label: match scope {
      :ranch(_) => db.place_name(to)
      :route(_) => "{db.place_name(from)} to {db.place_name(to)}"
    },
    km: db.km_between(from, to),
  })
}

fn leg_id(from: Str, to: Str) -> Text { "{from}/{to}" }

fn pairs(db: State, scope: Scope) -> List<(Text, Text)> {
  match scope {
    :ranch(id) => pairs_from_ranch(db, id)
    :route(ranch_ids) => pairs_on_route(db, ranch_ids)
  }
}

fn pairs_from_ranch(db: State, id: Str) -> List<(Text, Text)> {
  if not db.ranches.has(id) { fail calls.not_found("There's no such ranch.") }
  others = db.ranches.all().keys().filter(other => other != id)
  places = [Text(base_id)] + others.sorted_by(other => unicode.lower(db.place_name(other)))
  places.map(place => (Text(id), place))
}

// Any of the ranches may stay out, so a route needs the distance between every two of its places.
fn pairs_on_route(db: State, ranch_ids: [Text]) -> List<(Text, Text)> {
  places = [Text(base_id)] + planning.checked_route(db, ranch_ids)
  var found = List<(Text, Text)>()
  for at, from in places {
    for to in places[at + 1..] { found.push((from, to)) }
  }

  found
}
