// The planner doesn't go on without what has been typed in it, or beside it.
import test_tabs { css }
import server/scenarios
import ./main { play }
import ./ranches
import ./tours
import ./helpers/district { add_ranch, district }
import ./helpers/screens { distances_unsaved, new_tour, not_added, pick, route_on }

test "a tour isn't saved without the correction that's typed beside it" with scenarios, test_tabs {
  play(() => {
    here = district()
    id = here.open(here.plan())
    tab = here.operator.open_tab("/tours/{id}/edit")
    tab.type("Base to Coolibah", "100")
    tab.click("Save tour")
    expect tab.is_visible(distances_unsaved)
    tab.click("Save distances")
    tab.click("Save tour")
    expect here.operator.send(Server.tours.page(id)).km[0] == [0, 120, 150, 100]
  })
}

test "a typed distance isn't lost to a change of route, unless it's discarded"
    with scenarios, test_tabs {
  play(() => {
    here = district()
    tab = here.operator.open_tab("/tours/{here.open(here.plan())}/edit")
    tab.type("Base to Coolibah", "100")
    tab.click("Remove Bore Creek")
    expect tab.value("Base to Coolibah") == "100"
    tab.click("Discard changes")
    tab.click("Remove Bore Creek")
    expect route_on(tab) == ["Alder Downs", "Coolibah"]
    expect tab.value("Base to Coolibah") == "90"
  })
}

test "a typed distance outlasts every control of the planner but Cancel" with scenarios, test_tabs {
  play(() => {
    here = district()
    _ = add_ranch(here.operator, "Dingo Gap")
    tab = new_tour(here, ["Alder", "Cool", "Bore"])
    is_new = each(true, false)
    if not is_new {
      tab.click("Open for bookings")
      tab.click("Edit tour")
    }

    tab.type("Base to Coolibah", "100")
    match each(0..5) {
      0 => pick(tab, "Dingo")
      1 => tab.click("Remove Bore Creek")
      2 => tab.click("Use the shortest order")
      3 => tab.type("Rate in dollars per km", "")
      else => tab.click(if is_new { "Open for bookings" } else { "Save tour" })
    }

    expect tab.value("Base to Coolibah") == "100"
    tab.click("Save distances")
    expect here.operator.send(Server.ranches.page(here.coolibah)).from_base == 100
  })
}

test "both planners refuse a name that's left and then an unsaved distance, and Cancel leads back"
    with scenarios, test_tabs {
  play(() => {
    here = district()
    id = here.open(here.plan())
    is_new = each(false, true)
    tab = if is_new {
      new_tour(here, ["Alder"])
    } else {
      here.operator.open_tab("/tours/{id}/edit")
    }

    button = if is_new { "Open for bookings" } else { "Save tour" }
    tab.type("Base to Alder Downs", "125")
    tab.type("Add a ranch", "Finke")
    tab.click(button)
    expect tab.is_visible(not_added) and not tab.is_visible(distances_unsaved)
    tab.type("Add a ranch", "")
    tab.click(button)
    expect tab.is_visible(distances_unsaved) and not tab.is_visible(not_added)

    tab.click("Discard changes")
    tab.click("Cancel")
    expect tab.texts(css("h1")) == if is_new { ["Tours"] } else { ["Autumn muster"] }
    expect here.operator.send(Server.tours.list()).size == 1
    expect here.operator.send(Server.ranches.page(here.alder)).from_base == 120
  })
}
