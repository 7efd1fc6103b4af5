import test_tabs { css }
import server/scenarios
import ./main { play }
import ./planning { Plan }
import ./tours
import ./helpers/bookings { booked_tour }
import ./helpers/district { add_ranch, district }
import ./helpers/screens { fill_in_details, pick }

test "an operator previews a route, takes the shortest order, and opens the tour"
    with scenarios, test_tabs {
  play(() => {
    here = district()
    tab = here.operator.open_tab("/")
    tab.click("Open a tour")
    fill_in_details(tab)
    tab.click("Open for bookings")
    expect tab.is_visible("Put at least one ranch on the route.")

    for name in ["Alder", "Cool", "Bore"] { pick(tab, name) }
    expect tab.is_visible("540 km of flying, for $2,160.00")
    expect tab.is_visible("Another order is 120 km shorter.")
    tab.click("Use the shortest order")
    expect tab.is_visible("420 km of flying, for $1,680.00")
    expect tab.texts(css("tbody td")) == [
      "Alder Downs", "$960.00", "$560.00",
      "Bore Creek", "$1,200.00", "$680.00",
      "Coolibah", "$720.00", "$440.00",
    ]

    tab.click("Open for bookings")
    id = here.operator.send(Server.tours.list())[0].id
    expect here.operator.send(Server.planning.current(id)) == here.plan()
    expect here.operator.open_tab("/tours/new").value("Rate in dollars per km") == "4.00"
  })
}

test "an operator changes a route, and enters a missing distance on the way"
    with scenarios, test_tabs {
  play(() => {
    here = district()
    dingo = add_ranch(here.operator, "Dingo Gap")
    id = here.open(here.short_plan())
    tab = here.operator.open_tab("/tours/{id}/edit")
    tab.click("Remove Bore Creek")
    pick(tab, "Dingo")
    expect tab.is_visible("Enter the distance from Alder Downs to Dingo Gap.")
    tab.type("Alder Downs to Dingo Gap", "40")
    tab.type("Base to Dingo Gap", "100")
    tab.click("Save distances")
    expect tab.is_visible("260 km of flying, for $1,040.00")
    tab.click("Save tour")
    expect here.operator.send(Server.planning.current(id)).route == [here.alder, dingo]
  })
}

test "the suggested order keeps the confirmed ranches in theirs" with scenarios {
  play(() => {
    here = district()
    route: List<Text> = [here.bore, here.coolibah, here.alder]
    id = booked_tour(here, Plan { ..here.plan(), route }, [here.bo, here.cy])
    expect here.operator.send(Server.preview.of_route(id, route, 4)) is :priced(found)
      and found.shorter == ShorterRoute { route: here.plan().route, km_saved: 120 }
  })
}
