// The ranches that most scenes are played on, and what their operator does.
import calls { Edit }
import server/scenarios { TestClient, checkpoint, wait }
import ../../share/units { Km }
import ../account { signed_in }
import ../distances { Leg }
import ../people { invited }
import ../planning { Plan }
import ../ranches { RanchDetails }
import ../state { RanchName }
import ../tour { Details }
import ./samples { march, sample_details }

// Ann runs Alder Downs, Bo runs Bore Creek and Cy runs Coolibah. With the base, those are the
// corners of a rectangle, 120 km by 90. Scenes start on March 1.
pub data District {
  operator: TestClient,
  ann: TestClient,
  bo: TestClient,
  cy: TestClient,
  alder: Text,
  bore: Text,
  coolibah: Text,
}

pub fn district() -> District {
  operator = signed_in("admin")
  ((ann, ann_id), (bo, bo_id), (cy, cy_id)) = (invited("ann"), invited("bo"), invited("cy"))
  alder = add_ranch(operator, "Alder Downs", ann_id)
  bore = add_ranch(operator, "Bore Creek", bo_id)
  coolibah = add_ranch(operator, "Coolibah", cy_id)
  enter_distances(operator, [alder, bore, coolibah], [120, 150, 90, 90, 150, 120])
  District { operator, ann, bo, cy, alder, bore, coolibah }
}

pub fn District.ranchers(self) -> List<TestClient> { [@ann, @bo, @cy] }

// Lets time pass until that day of March, and that time of day in Darwin.
pub fn wait_until(day: Int, time_of_day: Duration = 0s) {
  then = march(day).start_of_day() + time_of_day - 9h - 30m
  wait(Duration.from_ms(then.ms() - checkpoint().at))
}

// ## Ranches

pub fn add_ranch(operator: TestClient, name: RanchName, rancher_id: Text? = none) -> Text {
  operator.send(Server.ranches.add(RanchDetails { name, rancher_id }))
}

pub fn District.rancher_id(self, ranch_id: Str) -> Text {
  copy (@operator.send(Server.ranches.page(ranch_id)).details.rancher_id else panic("it has one"))
}

pub fn District.edit_ranch(self, id: Str, make_edit: fn(edit RanchDetails)) {
  seen = @operator.send(Server.ranches.page(id)).details
  var typed = copy seen
  make_edit(edit typed)
  _ = @operator.send(Server.ranches.update(id, Edit.of(seen, typed)))
}

// Enters a route's distances: from the base to each ranch, then from the first to each later one,
// and so on.
pub fn enter_distances(operator: TestClient, route: List<Text>, kms: [Km]) {
  seen = operator.send(Server.distances.list(:route(route)))
  typed = List.filled_by(seen.size, i => Leg { ..seen[i], km: kms[i] })
  _ = operator.send(Server.distances.save(:route(route), Edit.of(seen, typed)))
}

// ## Plans

// It costs $4 a km, takes bookings through March 15, and flies on March 20.
pub fn District.plan(self) -> Plan {
  Plan { details: sample_details(), route: [@alder, @bore, @coolibah] }
}

// The same, without Coolibah.
pub fn District.short_plan(self) -> Plan { Plan { ..@plan(), route: [@alder, @bore] } }

// On this route, Alder Downs and Coolibah can't both go with Bore Creek.
pub fn District.crossed_plan(self) -> Plan { Plan { ..@plan(), route: [@alder, @coolibah, @bore] } }

pub fn dated(plan: Plan, closes_on: Int, flies_on: Int) -> Plan {
  details = Details { ..plan.details, closes_on: march(closes_on), flies_on: march(flies_on) }
  Plan { ..plan, details }
}

// ## Tours

pub fn District.open(self, plan: Plan) -> Text { @operator.send(Server.planning.open(plan)) }

// Moves Bore Creek beside the base, between two ranches that are far out on the same line.
pub fn District.open_zigzag(self) -> Text {
  enter_distances(@operator, @plan().route, [200, 10, 210, 190, 10, 200])
  @open(@plan())
}

// Opens `short_plan()`, with Bore Creek 1 km farther out than it is by way of Alder Downs.
pub fn District.open_rounded(self) -> Text {
  enter_distances(@operator, @short_plan().route, [100, 151, 50])
  @open(@short_plan())
}

pub fn District.replan(self, id: Str, was: Plan, now: Plan) {
  _ = @operator.send(Server.planning.update(id, Edit.of(was, now)))
}

pub fn District.refusal(self, plan: Plan) -> Text {
  @open(plan) catch error { return error.message }
}
