import test_tabs
import server/scenarios
import ./account { signed_in }
import ./main { play }
import ./people { invited }
import ./helpers/district { add_ranch, enter_distances }

test "a distance is entered once for both directions, and can be cleared"
    with scenarios, test_tabs {
  play(() => {
    operator = signed_in("admin")
    (alder, bore) = (add_ranch(operator, "Alder Downs"), add_ranch(operator, "Bore Creek"))
    tab = operator.open_tab("/ranches/{alder}")
    tab.type("Base", "120")
    tab.type("Bore Creek", "9000")
    tab.click("Save distances")
    expect tab.is_visible("Enter a whole number of km, up to 2,000.")
    tab.type("Bore Creek", "90")
    tab.click("Save distances")
    expect tab.is_visible("120 km from the base")

    tab.visit("/ranches/{bore}")
    expect tab.value("Alder Downs") == "90" and tab.value("Base") == ""
    tab.type("Alder Downs", "")
    tab.click("Save distances")
    expect operator.send(Server.distances.list(:ranch(alder))).map(it => it.km) == [120, none]
  })
}

test "a rancher can't enter a distance, and nor can a form that's out of date" with scenarios {
  play(() => {
    (operator, (ann, ann_id)) = (signed_in("admin"), invited("ann"))
    route: List<Text> = [add_ranch(operator, "Alder Downs", ann_id)]
    blank = operator.send(Server.distances.list(:route(route)))
    saving = Server.distances.save(:route(route), Edit.of(blank, [Leg { ..blank[0], km: 1 }]))
    expect ann.send(saving) fails e and e.kind is :forbidden
    enter_distances(operator, route, [120])
    expect operator.send(saving) fails e and e.code == "changed_elsewhere"
  })
}
