// A ranch that isn't on a tour's route asks to join it. The operator lists it, or declines.
import calls
import server/backend { Now, Staff, Tx, User }
import ./access
import ./state { Request, State }
import ./tour

pub type Progress = not_asked | asked | declined

pub data Applicant { key ranch_id: Text, name: Text, progress: Progress }

// The caller's own ranches that the tour doesn't list.
export query own(user: User, now: Now, db: State, id: Text) -> List<Applicant> {
  route = access.find_tour(db, user, now, id).route()
  unlisted = access.own_ranch_ids(db, user).filter(ranch_id => not route.has(ranch_id))
  unlisted.map(ranch_id => applicant(db, id, ranch_id))
}

// The ranches that have asked and had no answer, of those that the user may know about. The first
// to ask comes first.
pub fn applicants(db: State, user: User, id: Str) -> List<Applicant> {
  unanswered = access.requests(db, user, id).filter(((_, request)) => not request.is_declined)
  unanswered
    .sorted_by(((_, request)) => request.asked_at)
    .map(((ranch_id, _)) => Applicant { ranch_id, name: db.place_name(ranch_id), progress: :asked })
}

fn applicant(db: State, id: Str, ranch_id: Str) -> Applicant {
  progress: Progress = match db.requests.get((id, ranch_id)) {
    none => :not_asked
    some(request) => if request.is_declined { :declined } else { :asked }
  }

  Applicant { ranch_id, name: db.place_name(ranch_id), progress }
}

export mutation ask(user: User, edit db: State, edit tx: Tx, id: Text, ranch_id: Text) {
  access.check_runs(db, user, ranch_id)
  route = access.find_tour(db, user, tx.now, id).route()
  if db.tours.get(id)?.phase(tour.today(tx.now)) != :open {
    fail calls.invalid("This tour is no longer taking bookings.")
  }

  if route.has(ranch_id) {
    fail calls.invalid("Your ranch is on the route now, so you can confirm its quote.")
  }

  if not db.requests.has((id, ranch_id)) {
    db.requests.insert((id, ranch_id), Request { asked_at: tx.now })
  }
}

// A request that has been declined stays, so that it can't be made again and again.
export mutation withdraw(user: User, edit db: State, id: Text, ranch_id: Text) {
  access.check_runs(db, user, ranch_id)
  if db.requests.get((id, ranch_id))?.is_declined == false { db.requests.remove((id, ranch_id)) }
}

export mutation decline(_: Staff, edit db: State, id: Text, ranch_id: Text) {
  request = db.requests.get((id, ranch_id))
    else fail calls.invalid("That ranch has been listed, or is no longer asking.")
  db.requests.put((id, ranch_id), Request { ..request, is_declined: true })
}
