// These tests break each rule in `State.rules` on purpose. The mutations never do, so nothing else
// would notice if a rule were weakened or removed.

import ./chart { Point, chart_of }
import ./tour { march, with_confirmed, zigzag_tour }

// Ann runs Alder Downs, Bo runs Bore Creek and Cy runs Coolibah. Ann and Cy have confirmed on a
// tour whose bookings close on March 15, and on which Bo's joining would raise their prices.
fn sample_state() -> State {
  var sample = State {}
  sample.ranches.insert("alder", Ranch { name: "Alder Downs", rancher_id: "ann" })
  sample.ranches.insert("bore", Ranch { name: "Bore Creek", rancher_id: "bo" })
  sample.ranches.insert("coolibah", Ranch { name: "Coolibah", rancher_id: "cy" })
  sample.tours.insert("1", with_confirmed(zigzag_tour(), [0, 2]))
  sample.history.insert(("1", "1"), Event { at: Moment.epoch(), what: :opened })
  sample
}

// Returns the rule that stops `user_id` from making this edit, if any does. Olga is the operator.
fn broken_rule(user_id: Str, day: Int = 1, make_edit: fn(edit State)) -> Text? {
  role = if user_id == "olga" { Role.operator } else { Role.rancher }
  before = sample_state()
  var after = copy before, tx = saved_state.fake_tx(user_id, march(day).start_of_day(), role.rank())
  make_edit(edit after)
  saved_state.run_rules(before, after, edit tx)
  tx.broken_rule.map(rule => "{rule.text()}")
}

test "only an operator can set someone else's name" {
  expect broken_rule(each("ann", "olga"), db => db.names.put("ann", "Ann")) is none
  expect broken_rule("bo", db => db.names.put("ann", "Ann"))
    == "only an operator can set someone else's name"
}

test "only an operator changes a ranch or a distance" {
  given_to_bo = Ranch { name: "Alder Downs", rancher_id: "bo" }
  expect broken_rule("olga", db => db.ranches.put("alder", given_to_bo)) is none
  expect broken_rule(each("ann", "bo"), db => db.ranches.put("alder", given_to_bo))
    == "only an operator changes a ranch or a distance"
  expect broken_rule("ann", db => db.distances.put(leg_key("alder", base_id), 1))
    == "only an operator changes a ranch or a distance"
}

// The same, for an edit of the tour that gives it a new revision.
fn broken_tour_rule(user_id: Str, day: Int = 1, make_edit: fn(edit Tour)) -> Text? {
  broken_rule(user_id, day, db => {
    var edited = db.tours.get("1") else panic("the sample has it")
    edited.revision += 1
    make_edit(edit edited)
    db.tours.put("1", edited)
  })
}

test "only an operator plans a tour" {
  rule = "only an operator plans a tour"
  expect broken_tour_rule("olga", it => { it.is_canceled = true }) is none
  expect broken_tour_rule("ann", it => { it.is_canceled = true }) == rule
  expect broken_tour_rule("ann", it => { it.details.rate = 1 }) == rule
  expect broken_tour_rule("ann", it => { it.chart = chart_of([]) }) == rule
  expect broken_rule("olga", db => db.tours.put("2", zigzag_tour())) is none
  expect broken_rule("ann", db => db.tours.put("2", zigzag_tour())) == rule
}

test "a tour doesn't change after its deadlines, and is never removed" {
  rule = "a tour doesn't change after its deadlines"
  expect broken_tour_rule("ann", 15, it => { it.agreed[0] = none }) is none
  expect broken_tour_rule("ann", 16, it => { it.agreed[0] = none }) == rule
  expect broken_tour_rule("olga", 20, it => { it.is_canceled = true }) is none
  expect broken_tour_rule("olga", 21, it => { it.is_canceled = true }) == rule
  expect broken_rule("olga", db => db.tours.remove("1")) == rule
}

test "only its rancher books for a ranch" {
  rule = "only its rancher books for a ranch"
  expect broken_tour_rule(each("cy", "olga"), it => { it.agreed[0] = none }) == rule
  expect broken_tour_rule("olga", it => { it.route = ["bore", "alder", "coolibah"] }) == rule
  expect broken_rule("olga", db => db.tours.put("2", with_confirmed(zigzag_tour(), [0]))) == rule
}

test "a price rises only when a neighbor leaves" {
  rule = "a price rises only when a neighbor leaves"
  expect broken_tour_rule("cy", it => { it.agreed[2] = none }) is none
  expect broken_tour_rule("bo", it => { it.agreed[1] = it.quote(1).price }) == rule
  expect broken_tour_rule("olga", it => { it.details.rate = 4.01 }) == rule
  expect broken_tour_rule("olga", it => {
    it.chart = chart_of([Point { x: 201, y: 0 }, Point { x: 10, y: 0 }, Point { x: 210, y: 0 }])
  }) == rule
}

test "every change to a tour outdates its quotes" {
  expect broken_tour_rule("ann", it => {
    it.agreed[0] = none
    it.revision -= 1
  }) == "every change to a tour outdates its quotes"
}

test "only its rancher asks for a ranch" {
  request = Request { asked_at: Moment.epoch() }
  expect broken_rule("bo", db => db.requests.put(("2", "bore"), request)) is none
  expect broken_rule(each("ann", "olga"), db => db.requests.put(("2", "bore"), request))
    == "only its rancher asks for a ranch"
}

test "no other rancher changes a ranch's notes" {
  notes = Private("bore", PilotNotes {})
  expect broken_rule(each("bo", "olga"), db => db.pilot_notes.put("bore", notes)) is none
  expect broken_rule("ann", db => db.pilot_notes.put("bore", notes))
    == "no other rancher changes a ranch's notes"
}

test "a tour's history is never rewritten" {
  expect broken_rule("olga", db => db.history.remove(("1", "1")))
    == "a tour's history is never rewritten"
}
