// Opening, changing and canceling a tour, which only an operator does.
import calls { Edit, Seen }
import time { Date }
import server/backend { Now, Staff, Tx }
import ../share/units { Rate, max_stops }
import ./chart { Stop }
import ./state { State }
import ./tour { Details, Route, Tour }
import ./tour_distances
import ./tour_rules { is_carried_over }
import ./tour_saving { save_tour }

// `route` has the ranches' ids, in flying order.
pub data Plan { details: Details, route: List<Text> }

fn plan_of(saved: Tour) -> Plan {
  Plan { details: saved.details.in_force(), route: saved.route }
}

export query current(_: Staff, now: Now, db: State, id: Text) -> Plan {
  plan_of(changeable_tour(db, id, tour.today(now)))
}

// The rate of the tour that was opened last, which a new one starts from.
export query latest_rate(_: Staff, db: State) -> Rate? {
  db.tours.all().reversed().limit(1).values().first()?.details.rate
}

// Returns the new tour's id.
export mutation open(_: Staff, edit db: State, edit tx: Tx, plan: Plan) -> Text {
  check_dates(plan.details, tour.today(tx.now))
  route = checked_route(db, plan.route)
  id = tx.new_id()
  if db.tours.has(id) { panic("a new id is never in use") }
  opened = Tour { details: plan.details, route, chart: tour_distances.chart_for(db, route, none) }
  save_tour(edit db, edit tx, id, opened, :opened)
  id
}

export mutation update(
  _: Staff,
  edit db: State,
  edit tx: Tx,
  id: Text,
  change: Edit<Plan>,
) -> Plan {
  today = tour.today(tx.now)
  was = changeable_tour(db, id, today)
  shown = plan_of(was)
  plan = change.over(shown)

  // New dates or a new route have to leave the ranchers time to join or withdraw.
  is_moved = plan.details.dates() != shown.details.dates()
  if is_moved or plan.route != was.route { check_dates(plan.details, today) }

  changed = replanned(db, was, plan, today)
  if not tour_rules.keeps_terms(was, changed) or not tour_rules.keeps_bookings(was, changed) {
    fail calls.invalid(
      "Ranches have confirmed, so the rate can't change, and they have to stay on the route in the same order."
    )
  }

  // This can't happen, since the edit has just been found to keep every confirmed share, and their
  // limits were carried over. It's here for the proof that no share is above its limit. Once
  // bookings have closed, the two steps no longer see to that, and the prover needs to be told.
  if not changed.is_within_limits() { panic("the confirmed shares and limits are as they were") }

  // Saving the form as it was mustn't outdate anyone's quote, even if a limit has lapsed.
  same = Tour { ..was, details: shown.details, limits: changed.limits, revision: changed.revision }
  if changed == same { return plan }
  save_tour(edit db, edit tx, id, changed, if is_moved { :rescheduled } else { :replanned })

  // A ranch that's listed has had its answer. One that was declined stays so, if it's dropped
  // again.
  for ranch_id in changed.route {
    if db.requests.get((id, ranch_id))?.is_declined == false { db.requests.remove((id, ranch_id)) }
  }

  plan
}

export mutation cancel(_: Staff, edit db: State, edit tx: Tx, id: Text, revision: Seen<Int>) {
  // Canceling is what keeps ranchers from paying for a flight that never happened, so nothing else
  // may stop it.
  claim if (old db).tours.row(id) is some(saved) {
    succeeds
      == (not saved.is_canceled
        and time.days_between(saved.details.flies_on, tour.today(tx.now)) <= 3
        and revision.value == saved.revision)
  }

  claim if succeeds { db.tours.row(id)?.is_canceled == true }

  was = changeable_tour(db, id, tour.today(tx.now))
  revision.check_unchanged(was.revision)
  canceled = Tour { ..was, is_canceled: true, revision: was.revision + 1 }
  save_tour(edit db, edit tx, id, canceled, :canceled)
}

fn changeable_tour(db: State, id: Str, today: Date) -> Tour {
  found = db.tours.get(id) else fail calls.not_found("There's no such tour.")
  phase = found.phase(today)
  if phase.is_over() {
    fail calls.invalid("This tour has been {phase.name}, so it can't be changed.")
  }

  found
}

// Checks a route that an operator has typed.
pub fn checked_route(db: State, ranch_ids: [Text]) -> Route {
  if ranch_ids.is_empty() { fail calls.invalid("Put at least one ranch on the route.") }
  if ranch_ids.size > max_stops { fail calls.invalid("A tour takes up to five ranches.") }
  if not ranch_ids.all(id => db.ranches.has(id)) {
    fail calls.invalid("One of those ranches has been removed.")
  }

  Route.of(ranch_ids) else fail calls.invalid("A ranch is listed twice.")
}

fn check_dates(details: Details, today: Date) {
  if details.flies_on < today { fail calls.invalid("That flying day has already passed.") }
  if details.closes_on >= details.flies_on {
    fail calls.invalid(
      "The last day for bookings has to be before the flying day, so that no ranch can leave once it's been mustered."
    )
  }

  if details.closes_on < today {
    fail calls.invalid(
      "The last day for bookings has to be today or later, so that ranchers can decide."
    )
  }
}

// Each booking and limit moves with its ranch to that ranch's new stop. A new flying day ends every
// wait.
fn replanned(db: State, was: Tour, plan: Plan, today: Date) -> Tour {
  // Nothing in the operator's list of distances can stop an edit that keeps the route.
  claim if plan.route == was.route and every id in was.route { db.ranches.has(id) } { succeeds }
  claim if succeeds {
    identical(result.details, plan.details) and tour_rules.carries_over(was, result, today)
  }

  claim if succeeds and was.phase(today) is not :open {
    every stop: Stop { not result.is_waiting(stop, today) }
  }

  route = checked_route(db, plan.route)
  var now = Tour {
    details: plan.details,
    route,
    chart: tour_distances.chart_to_save(db, route, was).chart,
    revision: was.revision + 1,
  }

  for stop in 0..route.size {
    invariant every it: Stop {
      if it < stop {
        is_carried_over(was, now, it, today)
      } else {
        now.agreed[it] is none and now.limits[it] is none
      }
    }

    old_stop = was.stop_of(route[stop]) else continue
    now.agreed[stop] = was.agreed[old_stop]
    if was.has_confirmed(old_stop) or plan.details.flies_on == was.details.flies_on {
      now.limits[stop] = was.limit(old_stop, today)
    }
  }

  now
}
