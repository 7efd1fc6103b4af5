// These tests break each rule in `State.rules` on purpose. The mutations never do, so nothing else
// would notice if a rule were weakened or removed.

// Ann runs Alder Downs.
fn sample_state() -> State {
  var sample = State {}
  sample.ranches.insert("alder", Ranch { name: "Alder Downs", rancher_id: "ann" })
  sample
}

// Returns the rule that stops `user_id` from making this edit, if any does. Olga is the operator.
fn broken_rule(user_id: Str, make_edit: fn(edit State)) -> Text? {
  role = if user_id == "olga" { Role.operator } else { Role.rancher }
  before = sample_state()
  var after = copy before, tx = saved_state.fake_tx(user_id, Moment.epoch(), role.rank())
  make_edit(edit after)
  saved_state.run_rules(before, after, edit tx)
  tx.broken_rule.map(rule => "{rule.text()}")
}

test "only an operator can set someone else's name" {
  expect broken_rule(each("ann", "olga"), db => db.names.put("ann", "Ann")) is none
  expect broken_rule("bo", db => db.names.put("ann", "Ann"))
    == "only an operator can set someone else's name"
}

test "only an operator changes a ranch or a distance" {
  given_to_bo = Ranch { name: "Alder Downs", rancher_id: "bo" }
  expect broken_rule("olga", db => db.ranches.put("alder", given_to_bo)) is none
  expect broken_rule(each("ann", "bo"), db => db.ranches.put("alder", given_to_bo))
    == "only an operator changes a ranch or a distance"
  expect broken_rule("ann", db => db.distances.put(leg_key("alder", base_id), 1))
    == "only an operator changes a ranch or a distance"
}
