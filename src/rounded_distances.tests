// The km by which a distance may be longer than a detour.
import test_tabs { css }
import server/scenarios { kill, start }
import ../share/units { Km }
import ../share/wording
import ./main { play }
import ./planning { Plan }
import ./preview { ShorterRoute }
import ./ranches
import ./tours
import ./helpers/bookings {
  booked_tour, confirm, confirming, leaving, limit_to, offer_to, shares_of,
}
import ./helpers/district { District, add_ranch, dated, district, enter_distances }
import ./helpers/screens { new_tour, none_taken_in, not_priced }

// It's 100 km from the base to Alder Downs, and 50 km on to Bore Creek.
fn enter_km_to_bore(here: District, km: Km) {
  enter_distances(here.operator, here.short_plan().route, [100, km, 50])
}

fn km_to_bore(here: District, id: Str) -> Int { here.operator.send(Server.tours.page(id)).km[0][2] }

const too_long =
  "Base to Bore Creek is 152 km, but it's only 150 km by way of Alder Downs. Check those distances."

test "a distance that's 1 km longer than a detour is priced and kept as it was entered"
    with scenarios, test_tabs {
  play(() => {
    here = district()
    enter_km_to_bore(here, 151)
    office = new_tour(here, ["Alder", "Bore"])
    expect office.is_visible("301 km of flying, for $1,204.00") and office.count(css(".alert")) == 0
    expect office.texts(css("tbody td")) == [
      "Alder Downs", "$800.00", "$398.00",
      "Bore Creek", "$1,208.00", "$806.00",
    ]

    office.click("Open for bookings")
    expect office.is_visible("151 km") and office.count(css(".alert")) == 0
    id = here.operator.send(Server.tours.list())[0].id
    here.ann.open_tab("/tours/{id}").click("Confirm at $800.00")
    bo = here.bo.open_tab("/tours/{id}")
    expect bo.texts(css(".bars .number")) == ["$806.00", "$1,208.00"]
    bo.click("Confirm at $806.00")

    kill()
    start([])
    expect shares_of(here, id) == ["398.00", "806.00"] and km_to_bore(here, id) == 151
    expect here.operator.send(Server.ranches.page(here.bore)).from_base == 151
    here.ann.send(leaving(here.ann, id))
    expect here.operator.open_tab("/tours/{id}").texts(css(".run-sheet li"))
      == ["2 Bore Creek bo 151 km"]
  })
}

test "one that's 2 km longer is refused" with scenarios, test_tabs {
  play(() => {
    here = district()
    enter_km_to_bore(here, 152)
    expect new_tour(here, ["Alder", "Bore"]).texts(css(".alert")) == [too_long]
    expect here.refusal(here.short_plan()) == too_long
    expect here.operator.send(Server.tours.list()).is_empty()
  })
}

test "a new route is allowed the km for each three places" with scenarios {
  play(() => {
    here = district()
    id = here.open_rounded()
    for rancher in [here.ann, here.bo] { confirm(rancher, id) }
    enter_distances(here.operator, here.plan().route, [100, 151, 203, 50, 101, 50])
    expect here.replan(id, here.short_plan(), here.plan()) fails e
      and e.message
        == "Base to Coolibah is 203 km, but it's only 201 km by way of Alder Downs. Check those distances."

    // That's 2 km longer than going by both of the others.
    enter_distances(here.operator, here.plan().route, [100, 151, 202, 50, 101, 50])
    here.replan(id, here.short_plan(), here.plan())
    expect offer_to(here.cy, id).quote.price == 876
    confirm(here.cy, id)
    prices = here.operator.send(Server.tours.page(id)).summary.prices
    expect prices?.flight_km == 402 and prices?.travel_cost == 1608
    expect shares_of(here, id) == ["264.00", "468.00", "876.00"]
  })
}

test "a tour takes in a correction that needs 1 km, and not one that needs 2"
    with scenarios, test_tabs {
  play(() => {
    here = district()
    enter_km_to_bore(here, 150)
    id = here.open(here.short_plan())
    confirm(here.ann, id)
    expect offer_to(here.bo, id).quote.price == 800
    stale = confirming(here.bo, id)

    enter_km_to_bore(here, 151)
    office = here.operator.open_tab("/tours/{id}/edit")
    office.click("Save tour")
    expect office.is_visible("Edit tour") and office.count(css(".alert")) == 0
    expect km_to_bore(here, id) == 151 and shares_of(here, id) == ["800.00"]
    expect here.bo.send(stale) fails e and e.message == wording.out_of_date
    expect offer_to(here.bo, id).quote.price == 806

    enter_km_to_bore(here, 152)
    office.click("Edit tour")
    office.click("Save tour")
    expect km_to_bore(here, id) == 151
    expect office.texts(css(".alert")) == [
      "{none_taken_in} {too_long}",
      "{not_priced} Base to Bore Creek: 152 km (priced at 151 km)",
    ]
  })
}

test "limits go by the shares of the distances as they were entered" with scenarios {
  play(() => {
    here = district()
    id = here.open_rounded()
    limit_to(here.ann, id, 398)
    limit_to(here.bo, id, 805.99)
    expect [here.ann, here.bo].all(rancher => offer_to(rancher, id).stop.is_waiting)
    limit_to(here.bo, id, 806)
    expect shares_of(here, id) == ["398.00", "806.00"]
    here.ann.send(leaving(here.ann, id))
    expect shares_of(here, id).is_empty()
    expect offer_to(here.bo, id).stop.is_waiting and offer_to(here.bo, id).quote.price == 1208
  })
}

test "the sums behind a price show the km that a ranch takes off the flight"
    with scenarios, test_tabs {
  play(() => {
    here = district()
    id = here.open_rounded()
    confirm(here.bo, id)
    tab = here.ann.open_tab("/tours/{id}")
    tab.click("How each price is worked out")
    expect tab.texts(css(".working tbody td")) == [
      "Nobody", "200 km", "$800.00", "1 of 2",
      "Bore Creek", "−1 km", "−$4.00", "1 of 2",
    ]
    expect tab.texts(css(".average")) == ["The average over 2 orders is $398.00."]
  })
}

// ## Where it would put a share below zero

const paid_to_join = "Base to Bore Creek is 51 km, but it's only 50 km by way of Alder Downs. That could put the share for Alder Downs below zero."

test "the km isn't allowed if a ranch would be paid to join" with scenarios {
  play(() => {
    here = district()
    plan = here.short_plan()
    enter_distances(here.operator, plan.route, [0, 51, 50])
    expect here.refusal(plan) == "{paid_to_join} Check those distances."
    expect here.operator.send(Server.preview.of_route(none, plan.route, 4))
      == :problem(here.refusal(plan))
    expect here.refusal(Plan { ..plan, route: [here.bore, here.alder] })
      == "Bore Creek to Base is 51 km, but it's only 50 km by way of Alder Downs. That could put the share for Alder Downs below zero. Check those distances."

    // A ranch at the base is fine with no shortcut, and so is a shortcut that begins a km out.
    is_at_base = each(true, false)
    enter_distances(here.operator, plan.route, if is_at_base { [0, 50, 50] } else { [1, 51, 49] })
    id = booked_tour(here, plan, [here.ann, here.bo])
    expect shares_of(here, id) == if is_at_base { ["0.00", "400.00"] } else { ["2.00", "402.00"] }
  })
}

test "nor is it if that would happen only when a neighbor stays out or leaves" with scenarios {
  play(() => {
    here = district()

    // With all three, Alder Downs is a long way round from Coolibah to Bore Creek.
    enter_distances(here.operator, here.plan().route, [0, 51, 60, 50, 60, 10])
    expect here.refusal(Plan { ..here.plan(), route: [here.coolibah, here.alder, here.bore] })
      == "{paid_to_join} Check those distances."
  })
}

test "a correction that would pay a ranch to join is left out, and stops a new route"
    with scenarios, test_tabs {
  play(() => {
    here = district()
    plan = here.short_plan()
    enter_distances(here.operator, here.plan().route, [0, 50, 60, 50, 60, 10])
    id = here.open(plan)
    confirm(here.bo, id)
    enter_distances(here.operator, plan.route, [0, 49, 49])

    moved = dated(plan, 15, 25)
    here.replan(id, plan, moved)
    expect here.operator.send(Server.tours.page(id)).km[1] == [0, 0, 50]
    why = "Base to Bore Creek is 50 km, but it's only 49 km by way of Alder Downs. That could put the share for Alder Downs below zero. This tour keeps Base to Bore Creek at 50 km, since a confirmed price rests on it. Make the other distances fit that, or drop a ranch that hasn't confirmed."
    expect here.operator.open_tab("/tours/{id}").texts(css(".alert")) == [
      "{none_taken_in} {why}",
      "{not_priced} Base to Bore Creek: 49 km (priced at 50 km) Alder Downs to Bore Creek: 49 km (priced at 50 km)",
    ]
    expect here.replan(id, moved, Plan { ..moved, route: here.plan().route }) fails e
      and e.message == why
  })
}

test "the planner suggests the shortest order that wouldn't be refused" with scenarios {
  play(() => {
    here = district()
    (alder, bore, coolibah) = (here.alder, here.bore, here.coolibah)
    dingo = add_ranch(here.operator, "Dingo Gap")

    // Alder Downs is 1 km out, on a shortcut to each of the others. The flight is shortest with it
    // first or last, but it would then be paid to join.
    route: List<Text> = [bore, alder, coolibah, dingo]
    enter_distances(here.operator, route, [51, 1, 51, 51, 49, 20, 0, 49, 49, 20])
    shortest = Plan { ..here.plan(), route: [alder, bore, dingo, coolibah] }
    expect here.refusal(shortest).contains("the share for Alder Downs below zero")

    better: List<Text> = [bore, dingo, alder, coolibah]
    expect here.operator.send(Server.preview.of_route(none, route, 4)) is :priced(found)
      and found.shorter == ShorterRoute { route: better, km_saved: 20 }
    expect here.operator.send(Server.preview.of_route(none, better, 4)) is :priced(found)
      and found.shorter is none
  })
}
