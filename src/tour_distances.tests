// Which distances a tour gets when it's opened, and when it's saved after a correction.
import calls { Edit }
import test_tabs { css }
import server/scenarios
import ./distances { Leg }
import ./main { play }
import ./planning { Plan }
import ./tours
import ./helpers/bookings { confirm, shares_of }
import ./helpers/district { District, add_ranch, dated, district, enter_distances }
import ./helpers/samples { march }
import ./helpers/screens { none_taken_in, not_priced, not_taken_in }

const misfit = "Base to Bore Creek is 290 km, but it's only 210 km by way of Alder Downs. This tour keeps Base to Alder Downs at 120 km, since a confirmed price rests on it. Make the other distances fit that, or drop a ranch that hasn't confirmed."

const corrected =
  "Base to Alder Downs: 200 km (priced at 120 km) Base to Bore Creek: 290 km (priced at 150 km)"

// From the base to Alder Downs and to Bore Creek, and between those two.
fn km_on(here: District, id: Str) -> List<Int> {
  km = here.operator.send(Server.tours.page(id)).km
  [km[0][1], km[0][2], km[1][2]]
}

test "a tour needs every distance, and none may be far longer than a detour" with scenarios {
  play(() => {
    here = district()
    dingo = add_ranch(here.operator, "Dingo Gap")
    plan = Plan { ..here.plan(), route: [here.alder, dingo] }
    expect here.refusal(plan) == "Enter the distance from Alder Downs to Dingo Gap."
    enter_distances(here.operator, plan.route, [120, 1500, 40])
    expect here.refusal(plan)
      == "Base to Dingo Gap is 1500 km, but it's only 160 km by way of Alder Downs. Check those distances."
  })
}

test "an operator is told when a correction doesn't fit a distance that the tour keeps"
    with scenarios {
  play(() => {
    here = district()
    plan = here.short_plan()
    id = here.open(plan)
    confirm(here.ann, id)

    // These agree with each other, but not with the 120 km that Alder Downs confirmed at.
    enter_distances(here.operator, plan.route, [200, 290, 90])
    var delayed = copy plan
    delayed.details.flies_on = march(25)
    expect here.replan(id, plan, Plan { ..delayed, route: here.plan().route }) fails e
      and e.message
        == "Base to Bore Creek is 290 km, but it's only 210 km by way of Alder Downs. This tour keeps Base to Alder Downs at 120 km, since a confirmed price rests on it. Make the other distances fit that, or drop a ranch that hasn't confirmed."
    here.replan(id, plan, Plan { ..delayed, route: [here.alder] })
    expect shares_of(here, id) == ["960.00"]
  })
}

test "a tour is moved without corrections that don't fit, and the operator is told why"
    with scenarios, test_tabs {
  play(() => {
    here = district()
    id = here.open(here.short_plan())
    confirm(here.ann, id)
    enter_distances(here.operator, here.short_plan().route, [200, 290, 90])

    office = here.operator.open_tab("/tours/{id}/edit")
    office.type("Flying day", "2027-03-25")
    office.click("Save tour")
    expect office.is_visible("Thu, Mar 25, 2027")
    expect office.texts(css(".alert")) == ["{none_taken_in} {misfit}", "{not_priced} {corrected}"]
    expect km_on(here, id) == [120, 150, 90] and shares_of(here, id) == ["960.00"]
    bo = here.bo.open_tab("/tours/{id}")
    expect bo.is_visible("Confirm at $840.00") and bo.count(css(".alert")) == 0

    // Another ranch or another order is a new route.
    moved = dated(here.short_plan(), 15, 25)
    expect here.replan(id, moved, Plan { ..moved, route: here.plan().route }) fails e
      and e.message == misfit
    expect here.replan(id, moved, Plan { ..moved, route: [here.bore, here.alder] }) fails e
      and e.message == misfit
  })
}

test "a correction that fits is saved with the move" with scenarios, test_tabs {
  play(() => {
    here = district()
    id = here.open(here.short_plan())
    confirm(here.ann, id)
    enter_distances(here.operator, here.short_plan().route, [120, 160, 90])

    office = here.operator.open_tab("/tours/{id}/edit")
    office.type("Flying day", "2027-03-25")
    office.click("Save tour")
    expect office.is_visible("Thu, Mar 25, 2027") and office.count(css(".alert")) == 0
    expect km_on(here, id) == [120, 160, 90] and shares_of(here, id) == ["960.00"]
    expect here.bo.open_tab("/tours/{id}").is_visible("Confirm at $900.00")
  })
}

test "a distance that has been cleared doesn't stop a move, and keeps the other corrections out"
    with scenarios, test_tabs {
  play(() => {
    here = district()
    plan = here.short_plan()
    id = here.open(plan)
    seen = here.operator.send(Server.distances.list(:route(plan.route)))
    typed: List<Leg> = [Leg { ..seen[0], km: 125 }, Leg { ..seen[1], km: none }, seen[2]]
    _ = here.operator.send(Server.distances.save(:route(plan.route), Edit.of(seen, typed)))

    here.replan(id, plan, dated(plan, 15, 25))
    expect km_on(here, id) == [120, 150, 90]
    expect here.operator.open_tab("/tours/{id}").texts(css(".alert")) == [
      "{none_taken_in} Enter the distance from Bore Creek to Base.",
      "{not_priced} Base to Alder Downs: 125 km (priced at 120 km)",
    ]
  })
}

test "the planner previews the distances that saving would keep" with scenarios, test_tabs {
  play(() => {
    here = district()
    id = here.open(Plan { ..here.plan(), route: [here.alder, here.coolibah, here.bore] })
    confirm(here.ann, id)
    enter_distances(here.operator, here.short_plan().route, [200, 290, 90])

    // It doesn't suggest the shorter order, since that would be refused.
    office = here.operator.open_tab("/tours/{id}/edit")
    expect office.is_visible("540 km of flying, for $2,160.00")
    expect office.texts(css(".alert")) == ["{none_taken_in} {misfit}", "{not_taken_in} {corrected}"]
    office.click("Remove Coolibah")
    expect office.texts(css(".alert")) == [misfit, "{not_taken_in} {corrected}"]
    expect office.count(css(".total")) == 0
  })
}
