// Who may see and do what. Queries and mutations get their rows from these functions, and don't
// test the user themselves. What's for operators alone takes `Staff` instead.
import calls
import server/backend { User }
import ./roles { Role }
import ./state { Ranch, State }

pub fn is_operator(user: User) -> Bool { user.role >= Role.operator.rank() }

pub fn own_ranch_ids(db: State, user: User) -> List<Text> {
  db.ranches.all_with_key(it => it.rancher, user.id).keys()
}

// An operator sees every ranch, and a rancher their own.
pub fn ranch_ids(db: State, user: User) -> List<Text> {
  if is_operator(user) { db.ranches.all().keys() } else { own_ranch_ids(db, user) }
}

pub fn ranch(db: State, user: User, id: Str) -> Ranch {
  if db.ranches.get(id) is some(found) and (is_operator(user) or found.rancher_id == user.id) {
    return found
  }

  fail calls.not_found("There's no such ranch.")
}
