import calls { Edit, Seen }
import server/access_test { Customer }
import server/scenarios { TestClient, anonymous }
import server/two_worlds
import ./account { joined, signed_in }
import ./booking
import ./corrections
import ./distances
import ./main { play }
import ./people { invited }
import ./pilot_notes { Notes }
import ./planning { Plan }
import ./requests
import ./state { Contact }
import ./tour { Position, Quote }
import ./working
import ./helpers/bookings { booked_tour, confirm, confirming, leaving, limit_to, limiting }
import ./helpers/district { District, add_ranch, district, enter_distances }
import ./helpers/samples { sample_details }

// This fails if a user can see or change what's another's, or use what's only for staff. It finds
// each export by itself. What the app is meant to share is listed here.
test "each route keeps users apart" with scenarios {
  set_time_limit(5m)
  access_test.run(play, set_up_users, [
    :shared("/_calls/account/join"),
    :shared("/_calls/reset/*"),
    :shared("/_calls/tours/*"),
    :shared_input("/_calls/history/of_tour", "id"),
    :shared_input("/_calls/requests/*", "id"),
    :shared_input("/_calls/offers/on_tour", "id"),
  ])
}

// The test above lets a `:shared` route send anything. This one plays a scene twice, changing only
// a secret, and fails if any route then sends an outsider something different.
test "only staff can tell what a member's email address is" with scenarios {
  set_time_limit(5m)
  two_worlds.run(play, worlds => {
    (admin, (bo, _)) = (signed_in("admin"), invited("bo"))
    _ = worlds.secretly_either(
      owner: admin,
      outsiders: [bo, anonymous()],
      () => admin.post_call(Server.people.invite("Ann", "ann@example.com", :rancher)),
      () => admin.post_call(Server.people.invite("Ann", "amy@example.com", :rancher)),
    )

    try_other_calls([bo, anonymous()])
  })
}

test "neighbors can't tell what a ranch has told the pilot" with scenarios {
  set_time_limit(5m)
  two_worlds.run(play, worlds => {
    here = district()
    id = booked_tour(here, here.plan(), [here.ann, here.bo])
    _ = worlds.secretly_either(
      owner: here.ann,
      outsiders: [here.bo, anonymous()],
      () => here.ann.post_call(Server.pilot_notes.save(here.alder, new_notes("UHF 12"))),
      () => here.ann.post_call(Server.pilot_notes.save(here.alder, new_notes("UHF 40"))),
    )

    try_workings(here, id)
    try_other_calls([here.bo, anonymous()])
    here.bo.send(leaving(here.bo, id))
  })
}

test "a rancher whom a tour doesn't list can't tell who has confirmed" with scenarios {
  set_time_limit(5m)
  two_worlds.run(play, worlds => {
    here = district()
    id = here.open(here.short_plan())
    press = confirming(here.ann, id)
    _ = worlds.secretly(
      owner: here.ann,
      outsiders: [here.cy, anonymous()],
      () => here.ann.post_call(press),
    )
    try_other_calls([here.cy, anonymous()])
  })
}

test "a neighbor can't tell the amount of a limit, whether that ranch is waiting or confirmed"
    with scenarios {
  set_time_limit(5m)
  amounts: (Limit, Limit) = each((300, 400), (1000, 2000))
  two_worlds.run(play, worlds => {
    here = district()
    id = here.open(here.plan())
    (low, high) = (limiting(here.ann, id, amounts.0), limiting(here.ann, id, amounts.1))
    _ = worlds.secretly_either(
      owner: here.ann,
      outsiders: [here.bo, anonymous()],
      () => here.ann.post_call(low),
      () => here.ann.post_call(high),
    )

    try_workings(here, id)
    _ = here.bo.post_call(low)
    confirm(here.bo, id)
    here.bo.send(leaving(here.bo, id))
    limit_to(here.bo, id, 700)
    try_other_calls([here.bo, anonymous()])
  })
}

test "a rancher whom a tour doesn't list can't tell who is waiting" with scenarios {
  set_time_limit(5m)
  two_worlds.run(play, worlds => {
    here = district()
    id = here.open(here.short_plan())
    press = limiting(here.ann, id, 600)
    _ = worlds.secretly(
      owner: here.ann,
      outsiders: [here.cy, anonymous()],
      () => here.ann.post_call(press),
    )
    try_other_calls([here.cy, anonymous()])
  })
}

// Ann is on the route, and Cy isn't, and has asked to join too.
test "no other rancher can tell that a ranch has asked to join" with scenarios {
  set_time_limit(5m)
  two_worlds.run(play, worlds => {
    here = district()
    plan = Plan { ..here.plan(), route: [here.alder] }
    id = here.open(plan)
    _ = worlds.secretly(
      owner: here.bo,
      outsiders: [here.ann, here.cy, anonymous()],
      () => here.bo.post_call(Server.requests.ask(id, here.bore)),
    )

    try_others_request([here.ann, here.cy], id, here.bore)
    confirm(here.ann, id)
    here.ann.send(leaving(here.ann, id))
    here.cy.send(Server.requests.ask(id, here.coolibah))
    _ = here.open(plan)  // A later id mustn't count the changes before it.
    try_other_calls([here.ann, here.cy, anonymous()])
  })
}

test "no other rancher can tell that a request has been declined" with scenarios {
  set_time_limit(5m)
  two_worlds.run(play, worlds => {
    here = district()
    id = here.open(Plan { ..here.plan(), route: [here.alder] })
    here.bo.send(Server.requests.ask(id, here.bore))
    here.cy.send(Server.requests.ask(id, here.coolibah))
    _ = worlds.secretly(
      owner: here.bo,
      outsiders: [here.ann, here.cy],
      () => here.operator.post_call(Server.requests.decline(id, here.bore)),
    )

    try_others_request([here.ann, here.cy], id, here.bore)
    try_other_calls([here.ann, here.cy])
  })
}

// The tour's id and the ranch's have to agree for these to get anywhere.
fn try_others_request(outsiders: [TestClient], id: Str, ranch_id: Str) {
  for outsider in outsiders {
    _ = outsider.post_call(Server.requests.ask(id, ranch_id))
    _ = outsider.post_call(Server.requests.withdraw(id, ranch_id))
    _ = outsider.post_call(Server.requests.decline(id, ranch_id))
  }
}

test "someone with no ranch can't tell that a tour has been opened" with scenarios {
  set_time_limit(5m)
  two_worlds.run(play, worlds => {
    (here, mal) = (district(), joined("mal"))
    _ = worlds.secretly(
      owner: here.operator,
      outsiders: [mal, anonymous()],
      () => here.operator.post_call(Server.planning.open(here.plan())),
    )

    try_other_calls([mal, anonymous()])
  })
}

// These have too many combinations for two_worlds to try.
fn try_workings(here: District, id: Str) {
  for outsider in [here.bo, anonymous()] {
    for ranch_id in here.plan().route {
      _ = outsider.post_call(Server.working.for_ranch(id, ranch_id))
    }
  }
}

fn new_notes(contact: Contact) -> Edit<Notes> { Edit.of(Notes {}, Notes { contact }) }

// two_worlds can't make up the arguments for these calls.
fn try_other_calls(outsiders: [TestClient]) {
  for outsider in outsiders {
    _ = outsider.post_call(Server.corrections.after_saving("a-tour", []))
    _ = outsider.post_call(Server.distances.list(:route([])))
    _ = outsider.post_call(Server.distances.save(:route([]), Edit.of([], [])))
    _ = outsider.post_call(Server.planning.open(Plan { details: sample_details(), route: [] }))
    _ = outsider.post_call(Server.requests.decline("a-tour", "a-ranch"))
    position = Seen.of(Position { quote: Quote { revision: 1, price: 960 }, limit: none })
    _ = outsider.post_call(Server.booking.set_limit("a-tour", "a-ranch", position, 600))
  }
}

// List what a lower role may use after `except`, so that a route that's added later is refused too.
const only_for_admins = """
  /_calls/people/* except /_calls/people/list /_calls/people/invite /_calls/people/withdraw
  /_calls/people/set_disabled
  """

// This is called for each of two users, on one server. If the test can't make an export work, it
// prints a line to add here, and a release waits for that.
fn set_up_users(name: Str) -> Customer {
  ((user, user_id), signed_out, admin) = (invited(name), joined("old-{name}"), signed_in("admin"))
  expect signed_out.post("/_calls/sign_out", "").status() == 204
  ((clerk, _), (leaver, leaver_id)) =
    (invited("clerk-{name}", :operator), invited("left-{name}", :operator))
  route: List<Text> = [
    add_ranch(admin, "{name} Downs", user_id),
    add_ranch(admin, "{name} Creek", user_id),
  ]
  enter_distances(admin, route, [120, 150, 90])
  _ = user.send(Server.pilot_notes.save(route[0], new_notes("Ask for {name}")))
  id = admin.send(Server.planning.open(Plan { details: sample_details(), route }))
  confirm(user, id)
  _ = user.send(Server.working.for_ranch(id, route[1]))
  user.send(leaving(user, id))
  confirm(user, id)
  limit_to(user, id, 1234.56)
  user.send(Server.requests.ask(id, add_ranch(admin, "{name} Gap", user_id)))
  _ = add_ranch(admin, "Left {name} Downs", leaver_id)
  Customer {
    people: [user],
    staff: [copy admin, copy clerk],  // They may see every user's data.
    staff_only: [
      "/_calls/people/*", "/_calls/corrections/*", "/_calls/distances/*",
      "/_calls/pilot_notes/run_sheet", "/_calls/planning/*", "/_calls/preview/*",
      "/_calls/ranches/add", "/_calls/ranches/rancher_ids", "/_calls/ranches/remove",
      "/_calls/ranches/update", "/_calls/requests/decline",
    ],
    refused: [(signed_out, "/_calls/account/my_name"), (clerk, only_for_admins)],
    leavers: [(leaver, admin.new_call(Server.people.set_disabled(leaver_id, true)))],
  }
}
