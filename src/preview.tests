import calls
import test_tabs { css }
import server/scenarios
import ./main { play }
import ./planning { Plan }
import ./ranches
import ./tours
import ./helpers/bookings { booked_tour }
import ./helpers/district { add_ranch, district, enter_distances }
import ./helpers/screens { distances_unsaved, fill_in_details, new_tour, pick, route_on }

test "an operator previews a route, takes the shortest order, and opens the tour"
    with scenarios, test_tabs {
  play(() => {
    here = district()
    tab = here.operator.open_tab("/")
    tab.click("Open a tour")
    fill_in_details(tab)
    tab.click("Open for bookings")
    expect tab.is_visible("Put at least one ranch on the route.")

    for name in ["Alder", "Cool", "Bore"] { pick(tab, name) }
    expect tab.is_visible("540 km of flying, for $2,160.00")
    expect tab.is_visible("Another order is 120 km shorter.")
    tab.click("Use the shortest order")
    expect tab.is_visible("420 km of flying, for $1,680.00")
    expect tab.texts(css("tbody td")) == [
      "Alder Downs", "$960.00", "$560.00",
      "Bore Creek", "$1,200.00", "$680.00",
      "Coolibah", "$720.00", "$440.00",
    ]

    tab.click("Open for bookings")
    id = here.operator.send(Server.tours.list())[0].id
    expect here.operator.send(Server.planning.current(id)) == here.plan()
    expect here.operator.open_tab("/tours/new").value("Rate in dollars per km") == "4.00"
  })
}

test "an operator changes a route, and enters a missing distance on the way"
    with scenarios, test_tabs {
  play(() => {
    here = district()
    dingo = add_ranch(here.operator, "Dingo Gap")
    id = here.open(here.short_plan())
    tab = here.operator.open_tab("/tours/{id}/edit")
    tab.click("Remove Bore Creek")
    pick(tab, "Dingo")
    expect tab.is_visible("Enter the distance from Alder Downs to Dingo Gap.")
    tab.type("Alder Downs to Dingo Gap", "40")
    tab.type("Base to Dingo Gap", "100")
    tab.click("Save distances")
    expect tab.is_visible("260 km of flying, for $1,040.00")
    tab.click("Save tour")
    expect here.operator.send(Server.planning.current(id)).route == [here.alder, dingo]
  })
}

test "a tour isn't saved without the correction that's typed beside it" with scenarios, test_tabs {
  play(() => {
    here = district()
    id = here.open(here.plan())
    tab = here.operator.open_tab("/tours/{id}/edit")
    tab.type("Base to Coolibah", "100")
    tab.click("Save tour")
    expect tab.is_visible(distances_unsaved)
    tab.click("Save distances")
    tab.click("Save tour")
    expect here.operator.send(Server.tours.page(id)).km[0] == [0, 120, 150, 100]
  })
}

test "a typed distance isn't lost to a change of route, unless it's discarded"
    with scenarios, test_tabs {
  play(() => {
    here = district()
    tab = here.operator.open_tab("/tours/{here.open(here.plan())}/edit")
    tab.type("Base to Coolibah", "100")
    tab.click("Remove Bore Creek")
    expect tab.value("Base to Coolibah") == "100"
    tab.click("Discard changes")
    tab.click("Remove Bore Creek")
    expect route_on(tab) == ["Alder Downs", "Coolibah"]
    expect tab.value("Base to Coolibah") == "90"
  })
}

test "a typed distance outlasts every control of the planner but Cancel" with scenarios, test_tabs {
  play(() => {
    here = district()
    _ = add_ranch(here.operator, "Dingo Gap")
    tab = new_tour(here, ["Alder", "Cool", "Bore"])
    is_new = each(true, false)
    if not is_new {
      tab.click("Open for bookings")
      tab.click("Edit tour")
    }

    tab.type("Base to Coolibah", "100")
    match each(0..5) {
      0 => pick(tab, "Dingo")
      1 => tab.click("Remove Bore Creek")
      2 => tab.click("Use the shortest order")
      3 => tab.type("Rate in dollars per km", "")
      else => tab.click(if is_new { "Open for bookings" } else { "Save tour" })
    }

    expect tab.value("Base to Coolibah") == "100"
    tab.click("Save distances")
    expect here.operator.send(Server.ranches.page(here.coolibah)).from_base == 100
  })
}

test "an operator moves a ranch down the route with the keys" with scenarios, test_tabs {
  play(() => {
    here = district()
    id = here.open(here.plan())
    tab = here.operator.open_tab("/tours/{id}/edit")
    handle = css("fieldset li:first-of-type button:not(.ghost)")
    tab.press_in(handle, "enter")
    tab.press("down")
    tab.press("enter")
    expect route_on(tab) == ["Bore Creek", "Alder Downs", "Coolibah"]
    expect tab.is_visible("480 km of flying, for $1,920.00")
  })
}

test "the suggested order keeps the confirmed ranches in theirs" with scenarios {
  play(() => {
    here = district()
    route: List<Text> = [here.bore, here.coolibah, here.alder]
    id = booked_tour(here, Plan { ..here.plan(), route }, [here.bo, here.cy])
    expect here.operator.send(Server.preview.of_route(id, route, 4)) is :priced(found)
      and found.shorter == ShorterRoute { route: here.plan().route, km_saved: 120 }
  })
}

test "a sixth ranch has to take another's place" with scenarios, test_tabs {
  play(() => {
    here = district()
    route = here.plan().route
      + [add_ranch(here.operator, "Dingo Gap"), add_ranch(here.operator, "Emu Bore")]
    enter_distances(here.operator, route, [100; 15])
    id = here.open(Plan { ..here.plan(), route })
    tab = here.operator.open_tab("/tours/{id}/edit?add={add_ranch(here.operator, "Finke")}")
    expect tab.texts(css(".alert")) == ["A tour takes up to five ranches."]
    tab.click("Remove Finke")
    expect tab.is_visible("600 km of flying, for $2,400.00") and not tab.is_visible("Add a ranch")
  })
}
