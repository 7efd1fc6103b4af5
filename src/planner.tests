// The planner doesn't lose a distance that has been typed beside its form.
import test_tabs
import server/scenarios
import ./main { play }
import ./ranches
import ./tours
import ./helpers/district { add_ranch, district }
import ./helpers/screens { distances_unsaved, new_tour, pick, route_on }

test "a tour isn't saved without the correction that's typed beside it" with scenarios, test_tabs {
  play(() => {
    here = district()
    id = here.open(here.plan())
    tab = here.operator.open_tab("/tours/{id}/edit")
    tab.type("Base to Coolibah", "100")
    tab.click("Save tour")
    expect tab.is_visible(distances_unsaved)
    tab.click("Save distances")
    tab.click("Save tour")
    expect here.operator.send(Server.tours.page(id)).km[0] == [0, 120, 150, 100]
  })
}

test "a typed distance isn't lost to a change of route, unless it's discarded"
    with scenarios, test_tabs {
  play(() => {
    here = district()
    tab = here.operator.open_tab("/tours/{here.open(here.plan())}/edit")
    tab.type("Base to Coolibah", "100")
    tab.click("Remove Bore Creek")
    expect tab.value("Base to Coolibah") == "100"
    tab.click("Discard changes")
    tab.click("Remove Bore Creek")
    expect route_on(tab) == ["Alder Downs", "Coolibah"]
    expect tab.value("Base to Coolibah") == "90"
  })
}

test "a typed distance outlasts every control of the planner but Cancel" with scenarios, test_tabs {
  play(() => {
    here = district()
    _ = add_ranch(here.operator, "Dingo Gap")
    tab = new_tour(here, ["Alder", "Cool", "Bore"])
    is_new = each(true, false)
    if not is_new {
      tab.click("Open for bookings")
      tab.click("Edit tour")
    }

    tab.type("Base to Coolibah", "100")
    match each(0..5) {
      0 => pick(tab, "Dingo")
      1 => tab.click("Remove Bore Creek")
      2 => tab.click("Use the shortest order")
      3 => tab.type("Rate in dollars per km", "")
      else => tab.click(if is_new { "Open for bookings" } else { "Save tour" })
    }

    expect tab.value("Base to Coolibah") == "100"
    tab.click("Save distances")
    expect here.operator.send(Server.ranches.page(here.coolibah)).from_base == 100
  })
}
