// These tests break each rule in `State.rules` on purpose. The mutations never do, so nothing else
// would notice if a rule were weakened or removed.

import ../share/units { Limit }
import ./chart { Chart, Grid }
import ./tour { Route }
import ./helpers/samples {
  Point, chart_of, march, sample_tour, with_confirmed, with_limit, zigzag_tour,
}

// Ann runs Alder Downs, Bo runs Bore Creek and Cy runs Coolibah. Ann and Cy have confirmed on a
// tour whose bookings close on March 15, and on which Bo's joining would raise their prices.
// A test can pass another tour to be `saved` in its place.
fn sample_state(saved: Tour?) -> State {
  var sample = State {}
  sample.ranches.insert("alder", Ranch { name: "Alder Downs", rancher_id: "ann" })
  sample.ranches.insert("bore", Ranch { name: "Bore Creek", rancher_id: "bo" })
  sample.ranches.insert("coolibah", Ranch { name: "Coolibah", rancher_id: "cy" })
  sample.tours.insert("1", saved else with_confirmed(zigzag_tour(), [0, 2]))
  sample.requests.insert(("3", "bore"), Request { asked_at: Moment.epoch(), is_declined: true })
  sample.history.insert(("1", "1"), Event { at: Moment.epoch(), what: :opened })
  sample
}

fn record_join(edit db: State, tour_id: Str, ranch_id: Str, day: Int = 1) {
  event = Event { at: march(day).start_of_day(), what: :joined(ranch_id, 840) }
  db.history.insert((tour_id, "join {db.history.size()}"), event)
}

// Returns the rule that stops `user_id` from making this edit, if any does. Olga is the operator.
fn broken_rule(
  user_id: Str,
  day: Int = 1,
  saved: Tour? = none,
  make_edit: fn(edit State),
) -> Text? {
  broken_rule_from(sample_state(saved), user_id, day, make_edit)
}

fn broken_rule_from(before: State, user_id: Str, day: Int, make_edit: fn(edit State)) -> Text? {
  role = if user_id == "olga" { Role.operator } else { Role.rancher }
  var after = copy before, tx = saved_state.fake_tx(user_id, march(day).start_of_day(), role.rank())
  make_edit(edit after)
  saved_state.run_rules(before, after, edit tx)
  tx.broken_rule.map(rule => "{rule.text()}")
}

test "only an operator can set someone else's name" {
  expect broken_rule(each("ann", "olga"), db => db.names.put("ann", "Ann")) is none
  expect broken_rule("bo", db => db.names.put("ann", "Ann"))
    == "only an operator can set someone else's name"
}

test "only an operator changes a ranch or a distance" {
  given_to_bo = Ranch { name: "Alder Downs", rancher_id: "bo" }
  expect broken_rule("olga", db => db.ranches.put("alder", given_to_bo)) is none
  expect broken_rule(each("ann", "bo"), db => db.ranches.put("alder", given_to_bo))
    == "only an operator changes a ranch or a distance"
  expect broken_rule("ann", db => db.distances.put(leg_key("alder", base_id), 1))
    == "only an operator changes a ranch or a distance"
}

test "a ranch that a tour lists isn't removed" {
  rule = "a ranch that a tour lists isn't removed"
  canceled = Tour { ..zigzag_tour(), is_canceled: true }
  expect broken_rule("olga", db => db.ranches.remove(each("alder", "bore"))) == rule
  expect broken_rule("olga", saved: canceled, db => db.ranches.remove("bore")) == rule
}

// The same, for an edit of the tour that gives it a new revision.
fn broken_tour_rule(
  user_id: Str,
  day: Int = 1,
  saved: Tour? = none,
  make_edit: fn(edit Tour),
) -> Text? {
  broken_rule(user_id, day, saved, db => {
    var edited = db.tours.get("1") else panic("the sample has it")
    edited.revision += 1
    make_edit(edit edited)
    db.tours.put("1", edited)
  })
}

test "only an operator plans a tour" {
  rule = "only an operator plans a tour"
  expect broken_tour_rule("olga", it => { it.is_canceled = true }) is none
  expect broken_tour_rule("ann", it => { it.is_canceled = true }) == rule
  expect broken_tour_rule("ann", it => { it.details.rate = 1 }) == rule
  expect broken_tour_rule("ann", it => { it.chart = chart_of([]) }) == rule
  expect broken_rule("olga", db => db.tours.put("2", zigzag_tour())) is none
  expect broken_rule("ann", db => db.tours.put("2", zigzag_tour())) == rule
}

test "nobody joins or leaves on the flying day or later, whenever bookings are said to close" {
  rule = "nobody joins or leaves on the flying day or later"
  var saved = with_confirmed(sample_tour(), [0])
  saved.details.closes_on = march(each(19, 20, 25))
  expect broken_tour_rule("ann", 19, saved, it => { it.agreed[0] = none }) is none
  day = each(20, 21)
  expect broken_tour_rule("ann", day, saved, it => { it.agreed[0] = none }) == rule
  expect broken_tour_rule("bo", day, saved, it => { it.agreed[1] = 840 }) == rule
}

test "a tour doesn't change after its deadlines, and is never removed" {
  rule = "a tour doesn't change after its deadlines"
  expect broken_tour_rule("ann", 15, it => { it.agreed[0] = none }) is none
  expect broken_tour_rule("ann", 16, it => { it.agreed[0] = none }) == rule
  expect broken_tour_rule("olga", each(20, 21, 23), it => { it.is_canceled = true }) is none
  expect broken_tour_rule("olga", 24, it => { it.is_canceled = true }) == rule
  expect broken_rule("olga", db => db.tours.remove("1")) == rule
}

test "new dates or a new route leave bookings open" {
  rule = "new dates or a new route leave bookings open"
  expect broken_tour_rule("olga", 15, it => { it.details.flies_on = march(25) }) is none
  expect broken_tour_rule("olga", 16, it => { it.details.flies_on = march(25) }) == rule
  expect broken_tour_rule("olga", 16, it => { it.details.closes_on = march(16) }) is none
  expect broken_tour_rule("olga", 10, it => { it.details.flies_on = march(9) }) == rule
  expect broken_tour_rule("olga", 10, it => { it.details.closes_on = march(20) }) == rule
  expect broken_tour_rule("olga", 16, it => { it.route = ["alder", "dingo", "coolibah"] }) == rule
  expect broken_rule("olga", 16, db => db.tours.put("2", zigzag_tour())) == rule
}

test "only its rancher books for a ranch" {
  rule = "only its rancher books for a ranch"
  expect broken_tour_rule(each("cy", "olga"), it => { it.agreed[0] = none }) == rule
  expect broken_tour_rule("olga", it => { it.route = ["bore", "alder", "coolibah"] }) == rule
  expect broken_rule("olga", db => db.tours.put("2", with_confirmed(zigzag_tour(), [0]))) == rule
}

test "a price rises only when a neighbor leaves" {
  rule = "a price rises only when a neighbor leaves"
  expect broken_tour_rule("cy", it => { it.agreed[2] = none }) is none
  expect broken_tour_rule("bo", it => { it.agreed[1] = it.quote(1).price }) == rule
  expect broken_tour_rule("olga", it => { it.details.rate = 4.01 }) == rule
  expect broken_tour_rule("olga", it => { it.details.rate = 3.99 }) == rule  // Nor may it fall.
  expect broken_tour_rule("olga", it => {
    it.chart = chart_of([Point { x: 201, y: 0 }, Point { x: 10, y: 0 }, Point { x: 210, y: 0 }])
  }) == rule
}

fn join_bore(edit db: State, day: Int) {
  _ = db.tours.update("1", it => {
    it.agreed[1] = 840
    it.revision += 1
  })

  record_join(edit db, "1", "bore", day)
}

test "a join is recorded, and is one of at most five that day" {
  rule = "a join is recorded, and is one of at most five that day"
  saved = with_confirmed(sample_tour(), [0])
  expect broken_tour_rule("bo", saved: saved, it => { it.agreed[1] = 840 }) == rule

  var before = sample_state(saved)
  for _ in 0..4 { record_join(edit before, "1", "bore") }
  record_join(edit before, "2", "bore")
  record_join(edit before, "1", "alder")
  expect broken_rule_from(before, "bo", 1, db => join_bore(edit db, 1)) is none
  record_join(edit before, "1", "bore")
  expect broken_rule_from(before, "bo", 1, db => join_bore(edit db, 1)) == rule
  expect broken_rule_from(before, "bo", 2, db => join_bore(edit db, 2)) is none
}

test "a booking is saved at its quote, and keeps that price on record" {
  rule = "a booking is saved at its quote"
  saved = with_confirmed(sample_tour(), [0])
  expect broken_rule("bo", saved: saved, db => join_bore(edit db, 1)) is none

  // The last is Bo's quote from before Ann joined.
  price: Dollars = each(839.99, 840.01, 1200)
  expect broken_tour_rule("bo", saved: saved, it => { it.agreed[1] = price }) == rule
  expect broken_tour_rule("ann", saved: saved, it => { it.agreed[0] = price }) == rule
}

test "only a listed ranch is booked" {
  expect broken_tour_rule("olga", saved: sample_tour(), it => { it.agreed[3] = 0 })
    == "only a listed ranch is booked"
}

test "two ranches can't be booked at once, at quotes that each leave out the other" {
  was = sample_tour()
  expect not tour_rules.books_at_quote(was, Tour { ..was, agreed: [960, 1200, none, none, none] })
  expect not tour_rules.books_at_quote(was, Tour { ..was, agreed: [600, 840, none, none, none] })
}

// Ann and Cy have confirmed, and pay nothing, since their ranches are at the base.
fn free_tour() -> Tour {
  chart = chart_of([Point { x: 0, y: 0 }, Point { x: 10, y: 0 }])
  with_confirmed(Tour { ..zigzag_tour(), chart }, [0, 2])
}

test "the rate is fixed once a ranch has confirmed, even if no share would move" {
  expect broken_tour_rule("olga", saved: free_tour(), it => { it.details.rate = 5 })
    == "confirmed ranches keep their rate, order and distances"
  expect broken_tour_rule("olga", saved: zigzag_tour(), it => { it.details.rate = 5 }) is none
}

test "the distances among confirmed ranches are fixed, even if no share would move" {
  // Two ranches 50 km out and 100 km apart fly as far as two that share a yard 100 km out.
  var km: Grid = [[0; 6]; 6]
  for place in 2..=5 {
    for ranch in 0..2 { (km[ranch][place], km[place][ranch]) = (50, 50) }
  }

  (km[0][1], km[1][0]) = (100, 100)
  apart = Tour { ..zigzag_tour(), route: ["alder", "bore"], chart: Chart { km } }
  yard = Point { x: 100, y: 0 }
  expect broken_tour_rule("olga", saved: with_confirmed(apart, [0, 1]), it => {
    it.chart = chart_of([yard, yard])
  }) == "confirmed ranches keep their rate, order and distances"
}

// The rules on bookings stop a bad route first, so this asks the one rule by itself.
fn keeps_terms_on(route: Route) -> Bool {
  was = with_confirmed(Tour { ..zigzag_tour(), chart: chart_of([]) }, [0, 2])
  tour_rules.keeps_terms(was, Tour { ..was, route })
}

test keeps_terms_on {
  ["alder", "coolibah", "bore"]  => true
  ["dingo", "alder", "coolibah"] => true
  ["coolibah", "bore", "alder"]  => false
  ["alder", "bore", "dingo"]     => false
}

test "every change to a tour outdates its quotes" {
  expect broken_tour_rule("ann", it => {
    it.agreed[0] = none
    it.revision -= 1
  }) == "every change to a tour outdates its quotes"
}

// Ann is waiting at $600, or is confirmed alone at her limit.
fn ann_waits() -> Tour { with_limit(sample_tour(), 0, 600) }
fn ann_at_limit() -> Tour { with_limit(sample_tour(), 0, 960) }

test "only its rancher sets a ranch's limit, and only while bookings are open" {
  (rule, saved) = ("only its rancher sets a ranch's limit", ann_at_limit())
  limit: Limit? = each(1000, none)
  expect broken_tour_rule("ann", 15, saved, it => { it.limits[0] = limit }) is none
  expect broken_tour_rule("ann", 16, saved, it => { it.limits[0] = limit }) == rule
  expect broken_tour_rule(each("bo", "olga"), 1, saved, it => { it.limits[0] = limit }) == rule
  expect broken_tour_rule("olga", 1, ann_waits(), it => { it.limits[0] = none }) == rule
  expect broken_rule("olga", db => db.tours.put("2", ann_waits())) == rule
}

test "a wait that has ended is gone for good" {
  (rule, saved) = ("a wait that has ended is gone for good", ann_waits())
  expect broken_tour_rule("olga", 15, saved, it => { it.details.closes_on = march(18) }) is none
  expect broken_tour_rule("olga", 16, saved, it => { it.details.closes_on = march(18) }) == rule
  expect broken_tour_rule("olga", 1, saved, it => { it.details.flies_on = march(25) }) == rule
}

test "beginning to wait uses one of the day's joins" {
  rule = "beginning to wait uses one of the day's joins"
  expect broken_tour_rule("ann", 1, sample_tour(), it => { it.limits[0] = 600 }) == rule

  var before = sample_state(sample_tour())
  used = each(4, 5)
  for _ in 0..used { record_join(edit before, "1", "alder") }
  broken = broken_rule_from(before, "ann", 1, db => {
    db.tours.put("1", ann_waits())
    db.history.insert(("1", "wait"), Event {
      at: march(1).start_of_day(),
      what: :began_waiting("alder"),
    })
  })

  expect if used == 5 { broken == rule } else { broken is none }
}

test "no confirmed ranch's share is above its limit" {
  (rule, saved) = ("no confirmed ranch's share is above its limit", with_limit(ann_waits(), 1, 840))
  expect broken_tour_rule("ann", 1, saved, it => { it.limits[0] = 599.99 }) == rule
  expect broken_tour_rule("bo", 1, saved, it => { (it.agreed[1], it.limits[1]) = (none, none) })
    == rule
}

test "limits move ranches by the two steps, and in no other way" {
  rule = "limits move ranches by the two steps"
  expect broken_tour_rule("ann", 1, ann_waits(), it => { it.limits[0] = 960 }) == rule
  expect broken_tour_rule(each("bo", "olga"), 1, ann_at_limit(), it => { it.agreed[0] = none })
    == rule
  price: Dollars = each(960, 1000)
  broken =
    broken_tour_rule("ann", 1, ann_waits(), it => { (it.agreed[0], it.limits[0]) = (price, 1000) })
  expect if price == 960 { broken is none } else { broken == rule }
}

test "only its rancher asks for a ranch" {
  request = Request { asked_at: Moment.epoch() }
  expect broken_rule("bo", db => db.requests.put(("2", "bore"), request)) is none
  expect broken_rule(each("ann", "olga"), db => db.requests.put(("2", "bore"), request))
    == "only its rancher asks for a ranch"
}

test "a declined request stays declined, for as long as there's such a ranch" {
  (rule, user_id) = ("a declined request stays declined", each("bo", "olga"))
  asked_again = Request { asked_at: Moment.epoch() }
  expect broken_rule(user_id, db => db.requests.put(("3", "bore"), asked_again)) == rule
  expect broken_rule(user_id, db => db.requests.remove(("3", "bore"))) == rule
  unlisted = Tour { ..sample_tour(), route: ["alder"] }
  expect broken_rule("olga", saved: unlisted, db => {
    db.requests.remove(("3", "bore"))
    db.ranches.remove("bore")
  }) is none
}

test "no other rancher changes a ranch's notes" {
  notes = Private("bore", PilotNotes {})
  expect broken_rule(each("bo", "olga"), db => db.pilot_notes.put("bore", notes)) is none
  expect broken_rule("ann", db => db.pilot_notes.put("bore", notes))
    == "no other rancher changes a ranch's notes"
}

test "a tour's history is never rewritten" {
  expect broken_rule("olga", db => db.history.remove(("1", "1")))
    == "a tour's history is never rewritten"
}
