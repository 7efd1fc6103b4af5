// Proves that a ranch's request to join makes no difference to what another rancher is sent.
// Nothing calls this code.
import server/backend { Now, User }
import ./account
import ./history
import ./offers
import ./pilot_notes
import ./ranches
import ./requests
import ./roles { Role }
import ./state { Request, State }
import ./tours
import ./working

// A request is made, declined or, if `request` is none, withdrawn.
pub data Secret { tour_id: Text, ranch_id: Text, request: Request? }

// This doesn't ask access.stet, or a mistake there would change the rule along with the code.
fn Secret.is_kept_from(self, db: State, user: User) -> Bool {
  user.role < Role.operator.rank() and db.ranches.get(@ranch_id)?.rancher_id != user.id
}

fn Secret.save(self, edit db: State) {
  key = (@tour_id, @ranch_id)
  if @request is some(request) { db.requests.put(key, request) } else { db.requests.remove(key) }
}

type Outcome<T, E> = replied(T) | refused(E)

fn outcome<T, E>(ask: fn() -> T fails E) -> Outcome<T, E> {
  :replied(ask() catch refusal { return :refused(refusal) })
}

pub fn list_keeps_secret(secret: Secret, edit db: State, user: User, now: Now) -> ProofOnly<Bool>
    fails nothing {
  claim result

  if not secret.is_kept_from(db, user) { return proof_only(true) }
  before = outcome(() => tours.list(user, now, db))
  secret.save(edit db)
  prove every id: Text {
    identical(requests.applicants(db, user, id), requests.applicants(old db, user, id))
  }

  after = outcome(() => tours.list(user, now, db))
  proof_only(identical(before, after))
}

pub fn page_keeps_secret(
  secret: Secret,
  edit db: State,
  user: User,
  now: Now,
  id: Text,
) -> ProofOnly<Bool> fails nothing {
  claim result

  if not secret.is_kept_from(db, user) { return proof_only(true) }
  before = outcome(() => tours.page(user, now, db, id))
  secret.save(edit db)
  prove identical(requests.applicants(db, user, id), requests.applicants(old db, user, id))
  after = outcome(() => tours.page(user, now, db, id))
  proof_only(identical(before, after))
}

pub fn price_queries_keep_secret(
  secret: Secret,
  edit db: State,
  user: User,
  now: Now,
  id: Text,
  ranch_id: Text,
) -> ProofOnly<Bool> fails nothing {
  claim result

  if not secret.is_kept_from(db, user) { return proof_only(true) }
  before = (
    outcome(() => offers.on_tour(user, now, db, id)),
    outcome(() => history.of_tour(user, now, db, id)),
    outcome(() => working.for_ranch(user, now, db, id, ranch_id)),
  )
  secret.save(edit db)
  after = (
    outcome(() => offers.on_tour(user, now, db, id)),
    outcome(() => history.of_tour(user, now, db, id)),
    outcome(() => working.for_ranch(user, now, db, id, ranch_id)),
  )
  proof_only(identical(before, after))
}

// Every other query that reads the saved data and is open to a rancher. Add each new one.
pub fn other_queries_keep_secret(
  secret: Secret,
  edit db: State,
  user: User,
  now: Now,
  id: Text,
  ranch_id: Text,
) -> ProofOnly<Bool> fails nothing {
  claim result

  if not secret.is_kept_from(db, user) { return proof_only(true) }
  before = (
    outcome(() => requests.own(user, now, db, id)),
    outcome(() => ranches.list(user, db)),
    outcome(() => ranches.page(user, db, ranch_id)),
    outcome(() => pilot_notes.of_ranch(user, db, ranch_id)),
    outcome(() => account.my_name(user, db)),
  )
  secret.save(edit db)
  after = (
    outcome(() => requests.own(user, now, db, id)),
    outcome(() => ranches.list(user, db)),
    outcome(() => ranches.page(user, db, ranch_id)),
    outcome(() => pilot_notes.of_ranch(user, db, ranch_id)),
    outcome(() => account.my_name(user, db)),
  )
  proof_only(identical(before, after))
}
