// Who may see and do what. Queries and mutations get their rows from these functions, and don't
// test the user themselves. What's for operators alone takes `Staff` instead.
import server/backend { User }
import ./roles { Role }
import ./state { State }

pub fn is_operator(user: User) -> Bool { user.role >= Role.operator.rank() }

pub fn own_ranch_ids(db: State, user: User) -> List<Text> {
  db.ranches.all_with_key(it => it.rancher, user.id).keys()
}

// An operator sees every ranch, and a rancher their own.
pub fn ranch_ids(db: State, user: User) -> List<Text> {
  if is_operator(user) { db.ranches.all().keys() } else { own_ranch_ids(db, user) }
}
