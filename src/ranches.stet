// The ranches that the helicopter serves, and who runs each.
import calls { Edit, Seen }
import fields
import unicode
import server/backend { Staff, Tx, User }
import ./access
import ./account
import ./state { Ranch, RanchName, State }

pub data RanchDetails { name: RanchName, rancher_id: Text? }

// `rancher` is their name, which is empty if the ranch has none.
pub data ListedRanch { key id: Text, name: Text, rancher: Text, from_base: Int? }

pub ListedRanch is fields.Fields

export query list(user: User, db: State) -> List<ListedRanch> {
  access.ranch_ids(db, user).map(id => listed(db, id)).sorted_by(it => unicode.lower(it.name))
}

fn listed(db: State, id: Str) -> ListedRanch {
  ranch = db.ranches.get(id) else panic("it has just been listed")
  ListedRanch {
    id,
    name: ranch.name,
    rancher: account.name_of(db, ranch.rancher_id else ""),
    from_base: db.km_between(state.base_id, id),
  }
}

// The ids of everyone who has a ranch.
export query rancher_ids(_: Staff, db: State) -> List<Text> {
  db.ranches.all().values().filter_map(ranch => ranch.rancher_id)
}

pub data RanchPage { details: RanchDetails, from_base: Int? }

export query page(user: User, db: State, id: Text) -> RanchPage {
  details = details_of(access.ranch(db, user, id))
  RanchPage { details, from_base: db.km_between(state.base_id, id) }
}

fn details_of(ranch: Ranch) -> RanchDetails {
  RanchDetails { name: ranch.name, rancher_id: ranch.rancher_id }
}

// Returns the new ranch's id.
export mutation add(_: Staff, edit db: State, edit tx: Tx, details: RanchDetails) -> Text {
  id = tx.new_id()
  save(edit db, id, details)
  id
}

export mutation update(
  staff: Staff,
  edit db: State,
  id: Text,
  change: Edit<RanchDetails>,
) -> RanchDetails {
  details = change.over(details_of(access.ranch(db, User.of_staff(staff), id)))
  save(edit db, id, details)
  details
}

// This is for a ranch that was entered by mistake. One that a tour lists is part of its record.
export mutation remove(_: Staff, edit db: State, id: Text, seen: Seen<RanchDetails>) {
  saved = db.ranches.get(id) else return
  seen.check_unchanged(details_of(saved))
  if db.tours.all().values().first_where(it => it.route.has(id)) is some(listing) {
    fail calls.invalid(
      "{saved.name} is on the route of {listing.details.title}, so it can't be removed."
    )
  }

  for key in db.distances.all().keys() {
    if key.0 == id or key.1 == id { db.distances.remove(key) }
  }

  for key in db.requests.all().keys() {
    if key.1 == id { db.requests.remove(key) }
  }

  db.pilot_notes.remove(id)
  db.ranches.remove(id)
}

fn save(edit db: State, id: Str, details: RanchDetails) {
  namesake = db.ranches.find(it => it.name, state.name_key(details.name))
  if namesake is some((other_id, _)) and other_id != id {
    fail calls.invalid("There's already a ranch with that name.", field: "name")
  }

  if details.rancher_id is some(rancher_id) and not db.names.has(rancher_id) {
    fail calls.invalid("That person no longer has an account.", field: "rancher_id")
  }

  db.ranches.put(id, Ranch { name: details.name, rancher_id: details.rancher_id })
}
