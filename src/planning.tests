import server/scenarios { wait }
import ../share/wording
import ./main { play }
import ./helpers/bookings { confirm, confirming, leaving, offer_to, shares_of }
import ./helpers/district { district, enter_distances }
import ./helpers/samples { march }

test "a tour takes one to five real ranches, once each" with scenarios {
  play(() => {
    here = district()
    routed = here.plan()
    six = [here.alder, here.bore, here.coolibah, "d", "e", "f"]
    expect here.refusal(Plan { ..routed, route: [] }) == "Put at least one ranch on the route."
    expect here.refusal(Plan { ..routed, route: six }) == "A tour takes up to five ranches."
    expect here.refusal(Plan { ..routed, route: [here.bore, here.bore] })
      == "A ranch is listed twice."
    expect here.refusal(Plan { ..routed, route: ["base"] })
      == "One of those ranches has been removed."
  })
}

test "a tour's dates have to be ahead, and in order" with scenarios {
  play(() => {
    here = district()
    var plan = here.plan()
    plan.details.closes_on = march(each(20, 21))
    expect here.refusal(plan)
      == "The last day for bookings has to be before the flying day, so that no ranch can leave once it's been mustered."
    wait(24h)
    plan.details.closes_on = march(1)
    expect here.refusal(plan).starts_with("The last day for bookings has to be today or later")
    plan.details.flies_on = march(1)
    expect here.refusal(plan) == "That flying day has already passed."
  })
}

test "only an operator plans, and not after canceling" with scenarios {
  play(() => {
    here = district()
    (id, plan) = (here.open(here.plan()), here.plan())
    expect here.ann.send(Server.planning.open(plan)) fails e and e.kind is :forbidden
    expect here.ann.send(Server.planning.update(id, Edit.of(plan, plan))) fails e
      and e.kind is :forbidden
    expect here.ann.send(Server.planning.cancel(id, Seen.of(1))) fails e and e.kind is :forbidden

    here.operator.send(Server.planning.cancel(id, Seen.of(1)))
    expect here.replan(id, plan, plan) fails e
      and e.message == "This tour has been canceled, so it can't be changed."
  })
}

test "an operator's changes outdate quotes, and can't touch a confirmed price" with scenarios {
  play(() => {
    here = district()
    plan = Plan { ..here.plan(), route: [here.bore, here.coolibah] }
    id = here.open(plan)
    confirm(here.bo, id)
    stale = confirming(here.cy, id)
    var dearer = plan
    dearer.details.rate = 5
    for change in [dearer, Plan { ..plan, route: [here.coolibah] }] {
      expect here.replan(id, plan, change) fails e
        and e.message.starts_with("Ranches have confirmed")
    }

    // Bore Creek keeps the 150 km that it confirmed at, and Coolibah gets its corrected 100.
    enter_distances(here.operator, plan.route, [160, 100, 120])
    expect offer_to(here.cy, id).stop.alone == 720
    here.replan(id, plan, here.plan())
    expect shares_of(here, id) == ["1200.00"] and offer_to(here.cy, id).stop.alone == 800
    expect here.cy.send(stale) fails e and e.message == wording.out_of_date
  })
}

test "the rate is fixed even if the one confirmed ranch is at the base, and pays nothing"
    with scenarios {
  play(() => {
    here = district()
    plan = here.short_plan()
    enter_distances(here.operator, plan.route, [0, 150, 150])
    id = here.open(plan)
    confirm(here.ann, id)
    expect shares_of(here, id) == ["0.00"]
    var dearer = copy plan
    dearer.details.rate = 5
    expect here.replan(id, plan, dearer) fails e and e.message.starts_with("Ranches have confirmed")

    // It's free again once nobody is confirmed.
    here.ann.send(leaving(here.ann, id))
    here.replan(id, plan, dearer)
    expect offer_to(here.bo, id).quote.price == 1500
  })
}
