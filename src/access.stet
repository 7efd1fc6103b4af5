// Who may see and do what. Queries and mutations get their rows from these functions, and don't
// test the user themselves. What's for operators alone takes `Staff` instead.
import calls
import time { Date }
import server/backend { User }
import server/private_rows
import ../share/units { Limit }
import ./chart { Chart, Stop }
import ./roles { Role }
import ./state { PilotNotes, Ranch, Request, State }
import ./tour { Details, Tour }

pub fn is_operator(user: User) -> Bool { user.role >= Role.operator.rank() }

// ## Ranches

pub fn runs(db: State, user: User, ranch_id: Str) -> Bool {
  db.ranches.get(ranch_id)?.rancher_id == user.id
}

pub fn check_runs(db: State, user: User, ranch_id: Str) {
  if not runs(db, user, ranch_id) { fail calls.not_found("You have no such ranch.") }
}

pub fn own_ranch_ids(db: State, user: User) -> List<Text> {
  claim every id in result { db.ranches.row(id)?.rancher_id == user.id }

  db.ranches.all_with_key(it => it.rancher, user.id).keys()
}

// An operator sees every ranch, and a rancher their own.
pub fn ranch_ids(db: State, user: User) -> List<Text> {
  if is_operator(user) { db.ranches.all().keys() } else { own_ranch_ids(db, user) }
}

pub fn ranch(db: State, user: User, id: Str) -> Ranch {
  if db.ranches.get(id) is some(found) and (is_operator(user) or found.rancher_id == user.id) {
    return found
  }

  fail calls.not_found("There's no such ranch.")
}

// The notes are blank until someone saves them.
pub fn pilot_notes(db: State, user: User, ranch_id: Str) -> PilotNotes {
  claim if succeeds {
    is_operator(user) or db.ranches.row(ranch_id)?.rancher_id == user.id
  }

  _ = ranch(db, user, ranch_id)
  stored = db.pilot_notes.get(ranch_id) else return PilotNotes {}
  stored.read(private_rows.read_as(ranch_id)) else panic("notes are saved under their owner")
}

// ## Tours

// What every rancher may know of an open tour. It doesn't say who has confirmed.
pub data Notice { details: Details, route: List<Text>, chart: Chart }

pub type VisibleTour = whole(Tour) | notice(Notice)

pub fn VisibleTour.route(self) -> List<Text> {
  match self {
    :whole(whole) => whole.route
    :notice(notice) => notice.route
  }
}

fn visible_part(db: State, user: User, now: Moment, saved: Tour) -> VisibleTour? {
  claim (result is some(:whole(_)))
    == (is_operator(user) or any id in saved.route { runs(db, user, id) })

  // Anyone else is shown something only while it's open, and only if they run a ranch.
  claim if result is some(:notice(_)) {
    saved.phase(tour.today(now)) is :open and any id: Text { runs(db, user, id) }
  }

  if is_operator(user) or saved.route.any(id => runs(db, user, id)) { return :whole(saved) }
  if saved.phase(tour.today(now)) is not :open or own_ranch_ids(db, user).is_empty() { return none }
  :notice(Notice { details: saved.details, route: saved.route, chart: saved.chart })
}

pub fn find_tour(db: State, user: User, now: Moment, id: Str) -> VisibleTour {
  if db.tours.get(id) is some(saved) and visible_part(db, user, now, saved) is some(part) {
    return part
  }

  fail calls.not_found("There's no such tour, or it's no longer open to you.")
}

pub fn tour_ids(db: State, user: User, now: Moment) -> List<Text> {
  var ids = List<Text>()
  for row in db.tours.all() {
    if visible_part(db, user, now, row.value()) is not none { ids.push(row.key()) }
  }

  ids
}

// Finds a ranch on a tour for its own rancher, and for nobody else.
pub fn own_stop(db: State, user: User, id: Str, ranch_id: Str) -> (Tour, Stop) {
  if runs(db, user, ranch_id)
      and db.tours.get(id) is some(saved)
      and saved.stop_of(ranch_id) is some(stop) {
    return (saved, stop)
  }

  fail calls.not_found("You have no such ranch on this tour's route.")
}

// Anyone but the ranch's rancher and the operators is told that there's none.
pub fn limit(db: State, user: User, whole: Tour, stop: Stop, day: Date) -> Limit? {
  if is_operator(user) or runs(db, user, whole.route[stop]) { whole.limit(stop, day) } else { none }
}

// A tour's requests, each with its ranch's id. A rancher sees only their own. Those are looked up,
// and not picked out from everyone's, so that privacy.stet can prove that the others aren't read.
pub fn requests(db: State, user: User, id: Str) -> List<(Text, Request)> {
  if is_operator(user) {
    return db.requests.all().under(id).map(row => (row.key().1, row.value()))
  }

  own = own_ranch_ids(db, user).map(ranch_id => (ranch_id, db.requests.get((id, ranch_id))))
  own.filter_map(((ranch_id, request)) => some((ranch_id, try request)))
}
