// Opening, changing and canceling a tour, which only an operator does.
import calls { Edit, Seen }
import time { Date }
import server/backend { Now, Staff, Tx }
import ../share/units { Km, Rate }
import ./chart { Chart, Grid, Place }
import ./distances
import ./history
import ./state { State, base_id }
import ./tour { Details, Route, Tour }
import ./tour_rules

// `route` has the ranches' ids, in flying order.
pub data Plan { details: Details, route: List<Text> }

fn plan_of(saved: Tour) -> Plan { Plan { details: saved.details, route: saved.route } }

export query current(_: Staff, now: Now, db: State, id: Text) -> Plan {
  plan_of(changeable_tour(db, id, tour.today(now)))
}

// The rate of the tour that was opened last, which a new one starts from.
export query latest_rate(_: Staff, db: State) -> Rate? {
  db.tours.all().reversed().limit(1).values().first()?.details.rate
}

// Returns the new tour's id.
export mutation open(_: Staff, edit db: State, edit tx: Tx, plan: Plan) -> Text {
  check_dates(plan.details, tour.today(tx.now))
  route = checked_route(db, plan.route)
  id = tx.new_id()
  if db.tours.has(id) { panic("a new id is never in use") }
  opened = Tour { details: plan.details, route, chart: chart_for(db, route, none) }
  history.save_tour(edit db, edit tx, id, opened, :opened)
  id
}

export mutation update(
  _: Staff,
  edit db: State,
  edit tx: Tx,
  id: Text,
  change: Edit<Plan>,
) -> Plan {
  today = tour.today(tx.now)
  was = changeable_tour(db, id, today)
  plan = change.over(plan_of(was))

  // New dates or a new route have to leave the ranchers time to join or withdraw.
  is_moved = plan.details.dates() != was.details.dates()
  if is_moved or plan.route != was.route { check_dates(plan.details, today) }

  now = replanned(db, was, plan)
  if not tour_rules.keeps_bookings(was, now) {
    fail calls.invalid(
      "Ranches have confirmed, so the rate can't change, and they have to stay on the route in the same order."
    )
  }

  // Saving the form as it was mustn't outdate anyone's quote.
  if now == was { return plan }
  changed = Tour { ..now, revision: was.revision + 1 }
  history.save_tour(edit db, edit tx, id, changed, if is_moved { :rescheduled } else { :replanned })

  // A ranch that's listed has had its answer.
  for ranch_id in now.route { db.requests.remove((id, ranch_id)) }
  plan
}

export mutation cancel(_: Staff, edit db: State, edit tx: Tx, id: Text, revision: Seen<Int>) {
  was = changeable_tour(db, id, tour.today(tx.now))
  revision.check_unchanged(was.revision)
  canceled = Tour { ..was, is_canceled: true, revision: was.revision + 1 }
  history.save_tour(edit db, edit tx, id, canceled, :canceled)
}

fn changeable_tour(db: State, id: Str, today: Date) -> Tour {
  found = db.tours.get(id) else fail calls.not_found("There's no such tour.")
  phase = found.phase(today)
  if phase.is_over() {
    fail calls.invalid("This tour has been {phase.name}, so it can't be changed.")
  }

  found
}

fn check_dates(details: Details, today: Date) {
  if details.flies_on < today { fail calls.invalid("That flying day has already passed.") }
  if details.closes_on > details.flies_on {
    fail calls.invalid("The last day for bookings can't be after the flying day.")
  }

  if details.closes_on < today {
    fail calls.invalid(
      "The last day for bookings has to be today or later, so that ranchers can decide."
    )
  }
}

pub fn checked_route(db: State, ranch_ids: [Text]) -> Route {
  distances.check_route(db, ranch_ids)
  Route.of(ranch_ids) else panic("check_route has just passed it")
}

// Each booking moves with its ranch to that ranch's new stop.
fn replanned(db: State, was: Tour, plan: Plan) -> Tour {
  route = checked_route(db, plan.route)
  var now = Tour {
    details: plan.details,
    route,
    chart: chart_for(db, route, was),
    revision: was.revision,
  }

  for stop in now.stops() {
    if was.stop_of(route[stop]) is some(old_stop) { now.agreed[stop] = was.agreed[old_stop] }
  }

  now
}

// Takes the distances from the operator's list, apart from any that an `earlier` version of the
// tour has used for its confirmed prices.
pub fn chart_for(db: State, route: Route, earlier: Tour?) -> Chart {
  var km: Grid = [[0; chart.base + 1]; chart.base + 1]
  for from in 0..=chart.base {
    for to in 0..=chart.base {
      km[from][to] = leg_km(db, place_id(route, from), place_id(route, to), earlier)
    }
  }

  if chart.find_shortcut(km) is some(found) {
    [from, via, to] = [found.from, found.via, found.to].map(
      place => db.place_name(place_id(route, place))
    ) else panic("there are three")
    fail calls.invalid(
      "{from} to {to} is {km[found.from][found.to]} km, but it's only {km[found.from][found.via] + km[found.via][found.to]} km by way of {via}. Check those distances."
    )
  }

  Chart { km }
}

fn place_id(route: Route, place: Place) -> Text { route.get(place) else base_id }

fn leg_km(db: State, from: Str, to: Str, earlier: Tour?) -> Km {
  if earlier is some(was)
      and priced_place(was, from) is some(a)
      and priced_place(was, to) is some(b) {
    return was.chart.km[a][b]
  }

  db.km_between(from, to)
    else fail calls.invalid("Enter the distance from {db.place_name(from)} to {db.place_name(to)}.")
}

// Finds the base, or a ranch that has confirmed.
fn priced_place(was: Tour, id: Str) -> Place? {
  if id == base_id { return chart.base }
  stop = try was.stop_of(id)
  if was.has_confirmed(stop) { stop } else { none }
}
