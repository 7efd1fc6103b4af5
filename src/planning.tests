import server/scenarios { wait }
import ./main { play }
import ./helpers/district { add_ranch, district, enter_distances }
import ./helpers/samples { march }

test "a tour takes one to five real ranches, once each" with scenarios {
  play(() => {
    here = district()
    routed = here.plan()
    six = [here.alder, here.bore, here.coolibah, "d", "e", "f"]
    expect here.refusal(Plan { ..routed, route: [] }) == "Put at least one ranch on the route."
    expect here.refusal(Plan { ..routed, route: six }) == "A tour takes up to five ranches."
    expect here.refusal(Plan { ..routed, route: [here.bore, here.bore] })
      == "A ranch is listed twice."
    expect here.refusal(Plan { ..routed, route: ["base"] })
      == "One of those ranches has been removed."
  })
}

test "a tour needs every distance, and none may be far longer than a detour" with scenarios {
  play(() => {
    here = district()
    dingo = add_ranch(here.operator, "Dingo Gap")
    plan = Plan { ..here.plan(), route: [here.alder, dingo] }
    expect here.refusal(plan) == "Enter the distance from Alder Downs to Dingo Gap."
    enter_distances(here.operator, plan.route, [120, 1500, 40])
    expect here.refusal(plan)
      == "Base to Dingo Gap is 1500 km, but it's only 160 km by way of Alder Downs. Check those distances."
  })
}

test "a tour's dates have to be ahead, and in order" with scenarios {
  play(() => {
    here = district()
    var plan = here.plan()
    plan.details.closes_on = march(each(20, 21))
    expect here.refusal(plan)
      == "The last day for bookings has to be before the flying day, so that no ranch can leave once it's been mustered."
    wait(24h)
    plan.details.closes_on = march(1)
    expect here.refusal(plan).starts_with("The last day for bookings has to be today or later")
    plan.details.flies_on = march(1)
    expect here.refusal(plan) == "That flying day has already passed."
  })
}

test "only an operator plans, and not after canceling" with scenarios {
  play(() => {
    here = district()
    (id, plan) = (here.open(here.plan()), here.plan())
    expect here.ann.send(Server.planning.open(plan)) fails e and e.kind is :forbidden
    expect here.ann.send(Server.planning.update(id, Edit.of(plan, plan))) fails e
      and e.kind is :forbidden
    expect here.ann.send(Server.planning.cancel(id, Seen.of(1))) fails e and e.kind is :forbidden

    here.operator.send(Server.planning.cancel(id, Seen.of(1)))
    expect here.replan(id, plan, plan) fails e
      and e.message == "This tour has been canceled, so it can't be changed."
  })
}
