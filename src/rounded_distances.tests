// The km by which a distance may be longer than a detour.
import test_tabs { css }
import server/scenarios
import ./booking { confirm, shares_of }
import ./distances { enter_distances }
import ./main { play }
import ./planning { Plan, dated, district }
import ./preview
import ./routing { left_out }
import ./tours

// ## Where it would put a share below zero

const paid_to_join = "Base to Bore Creek is 51 km, but it's only 50 km by way of Alder Downs. That could put the share for Alder Downs below zero."

test "the km isn't allowed if a ranch would be paid to join" with scenarios {
  play(() => {
    here = district()
    plan = here.short_plan()
    enter_distances(here.operator, plan.route, [0, 51, 50])
    expect here.refusal(plan) == "{paid_to_join} Check those distances."
    expect here.operator.send(Server.preview.of_route(none, plan.route, 4))
      == :problem(here.refusal(plan))
    expect here.refusal(Plan { ..plan, route: [here.bore, here.alder] })
      == "Bore Creek to Base is 51 km, but it's only 50 km by way of Alder Downs. That could put the share for Alder Downs below zero. Check those distances."

    // A ranch at the base is fine with no shortcut, and so is a shortcut that begins a km out.
    is_at_base = each(true, false)
    enter_distances(here.operator, plan.route, if is_at_base { [0, 50, 50] } else { [1, 51, 49] })
    id = here.open(plan)
    for rancher in [here.ann, here.bo] { confirm(rancher, id) }
    expect shares_of(here, id) == if is_at_base { ["0.00", "400.00"] } else { ["2.00", "402.00"] }
  })
}

test "nor is it if that would happen only when a neighbor stays out or leaves" with scenarios {
  play(() => {
    here = district()

    // With all three, Alder Downs is a long way round from Coolibah to Bore Creek.
    enter_distances(here.operator, here.plan().route, [0, 51, 60, 50, 60, 10])
    expect here.refusal(Plan { ..here.plan(), route: [here.coolibah, here.alder, here.bore] })
      == "{paid_to_join} Check those distances."
  })
}

test "a correction that would pay a ranch to join is left out, and stops a new route"
    with scenarios, test_tabs {
  play(() => {
    here = district()
    plan = here.short_plan()
    enter_distances(here.operator, here.plan().route, [0, 50, 60, 50, 60, 10])
    id = here.open(plan)
    confirm(here.bo, id)
    enter_distances(here.operator, plan.route, [0, 49, 49])

    moved = dated(plan, 15, 25)
    here.replan(id, plan, moved)
    expect here.operator.send(Server.tours.page(id)).km[1] == [0, 0, 50]
    why = "Base to Bore Creek is 50 km, but it's only 49 km by way of Alder Downs. That could put the share for Alder Downs below zero. This tour keeps Base to Bore Creek at 50 km, since a confirmed price rests on it. Make the other distances fit that, or drop a ranch that hasn't confirmed."
    expect here.operator.open_tab("/tours/{id}").texts(css(".alert")) == ["{left_out} {why}"]
    expect here.replan(id, moved, Plan { ..moved, route: here.plan().route }) fails e
      and e.message == why
  })
}
