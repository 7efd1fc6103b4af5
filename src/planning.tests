import server/scenarios { TestClient, checkpoint, wait }
import ./account { signed_in }
import ./distances { enter_distances }
import ./main { play }
import ./people { invited }
import ./ranches { add_ranch }
import ./tour { march, sample_details }

// Ann runs Alder Downs, Bo runs Bore Creek and Cy runs Coolibah. With the base, those are the
// corners of a rectangle, 120 km by 90. Scenes start on March 1.
pub data District {
  operator: TestClient,
  ann: TestClient,
  bo: TestClient,
  cy: TestClient,
  alder: Text,
  bore: Text,
  coolibah: Text,
}

pub fn district() -> District {
  operator = signed_in("admin")
  ((ann, ann_id), (bo, bo_id), (cy, cy_id)) = (invited("ann"), invited("bo"), invited("cy"))
  alder = add_ranch(operator, "Alder Downs", ann_id)
  bore = add_ranch(operator, "Bore Creek", bo_id)
  coolibah = add_ranch(operator, "Coolibah", cy_id)
  enter_distances(operator, [alder, bore, coolibah], [120, 150, 90, 90, 150, 120])
  District { operator, ann, bo, cy, alder, bore, coolibah }
}

// It costs $4 a km, takes bookings through March 15, and flies on March 20.
pub fn District.plan(self) -> Plan {
  Plan { details: sample_details(), route: [@alder, @bore, @coolibah] }
}

// The same, without Coolibah.
pub fn District.short_plan(self) -> Plan { Plan { ..@plan(), route: [@alder, @bore] } }

pub fn dated(plan: Plan, closes_on: Int, flies_on: Int) -> Plan {
  details = Details { ..plan.details, closes_on: march(closes_on), flies_on: march(flies_on) }
  Plan { ..plan, details }
}

// Lets time pass until that day of March, and that time of day in Darwin.
pub fn wait_until(day: Int, time_of_day: Duration = 0s) {
  then = march(day).start_of_day() + time_of_day - 9h - 30m
  wait(Duration.from_ms(then.ms() - checkpoint().at))
}

pub fn District.open(self, plan: Plan) -> Text { @operator.send(Server.planning.open(plan)) }

pub fn District.replan(self, id: Str, was: Plan, now: Plan) {
  _ = @operator.send(Server.planning.update(id, Edit.of(was, now)))
}

pub fn District.refusal(self, plan: Plan) -> Text {
  @open(plan) catch error { return error.message }
}

test "a tour takes one to five real ranches, once each" with scenarios {
  play(() => {
    here = district()
    routed = here.plan()
    six = [here.alder, here.bore, here.coolibah, "d", "e", "f"]
    expect here.refusal(Plan { ..routed, route: [] }) == "Put at least one ranch on the route."
    expect here.refusal(Plan { ..routed, route: six }) == "A tour takes up to five ranches."
    expect here.refusal(Plan { ..routed, route: [here.bore, here.bore] })
      == "A ranch is listed twice."
    expect here.refusal(Plan { ..routed, route: ["base"] })
      == "One of those ranches has been removed."
  })
}

test "a tour needs every distance, and none may be far longer than a detour" with scenarios {
  play(() => {
    here = district()
    dingo = add_ranch(here.operator, "Dingo Gap")
    plan = Plan { ..here.plan(), route: [here.alder, dingo] }
    expect here.refusal(plan) == "Enter the distance from Alder Downs to Dingo Gap."
    enter_distances(here.operator, plan.route, [120, 1500, 40])
    expect here.refusal(plan)
      == "Base to Dingo Gap is 1500 km, but it's only 160 km by way of Alder Downs. Check those distances."
  })
}

test "a tour's dates have to be ahead, and in order" with scenarios {
  play(() => {
    here = district()
    var plan = here.plan()
    plan.details.closes_on = march(each(20, 21))
    expect here.refusal(plan)
      == "The last day for bookings has to be before the flying day, so that no ranch can leave once it's been mustered."
    wait(24h)
    plan.details.closes_on = march(1)
    expect here.refusal(plan).starts_with("The last day for bookings has to be today or later")
    plan.details.flies_on = march(1)
    expect here.refusal(plan) == "That flying day has already passed."
  })
}

test "only an operator plans, and not after canceling" with scenarios {
  play(() => {
    here = district()
    (id, plan) = (here.open(here.plan()), here.plan())
    expect here.ann.send(Server.planning.open(plan)) fails e and e.kind is :forbidden
    expect here.ann.send(Server.planning.update(id, Edit.of(plan, plan))) fails e
      and e.kind is :forbidden
    expect here.ann.send(Server.planning.cancel(id, Seen.of(1))) fails e and e.kind is :forbidden

    here.operator.send(Server.planning.cancel(id, Seen.of(1)))
    expect here.replan(id, plan, plan) fails e
      and e.message == "This tour has been canceled, so it can't be changed."
  })
}
