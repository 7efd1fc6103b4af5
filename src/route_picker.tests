// The planner saves or opens a tour only when the operator asks for that.
import test_tabs { BrowserTab, css }
import server/scenarios { checkpoint, wait }
import ./booking { confirm, limit_to, offer_to, shares_of }
import ./main { play }
import ./planning { District, district }
import ./preview { pick }
import ./tours

const not_added =
  "This name hasn't been added to the route. Pick a ranch from the list, or clear the field."

fn route_on(tab: BrowserTab) -> List<Text> { tab.texts(css(".picked .name")) }

// "Open a tour", with all but the route filled in.
fn new_tour(here: District) -> BrowserTab {
  tab = here.operator.open_tab("/tours/new")
  tab.type("Tour name", "Autumn muster")
  tab.type("Flying day", "2027-03-20")
  tab.type("Last day for bookings", "2027-03-15")
  tab.type("Rate in dollars per km", "4")
  tab
}

test "a waiting ranch keeps its limit when its name is mistyped while it's being moved"
    with scenarios, test_tabs {
  play(() => {
    here = district()
    id = here.open(here.plan())
    limit_to(here.bo, id, 900)
    wait(1m)
    since = checkpoint()
    tab = here.operator.open_tab("/tours/{id}/edit")
    tab.click("Remove Bore Creek")
    pick(tab, "Bore Creak")
    expect here.operator.send(Server.planning.current(id)) == here.plan()
    expect tab.value("Add a ranch") == "Bore Creak"
    tab.click("Save tour")
    expect tab.is_visible(not_added)
    expect here.operator.send(Server.planning.current(id)) == here.plan()

    pick(tab, "Bore Creek")
    expect not tab.is_visible(not_added)
    tab.click("Save tour")
    expect here.operator.send(Server.planning.current(id)).route
      == [here.alder, here.coolibah, here.bore]
    expect offer_to(here.bo, id).stop.is_waiting
    wait(1m)
    expect since.outgoing_calls("MAIL").is_empty()
    confirm(here.ann, id)
    expect shares_of(here, id) == ["600.00", "840.00"]
  })
}

test "a mistyped name doesn't open a tour" with scenarios, test_tabs {
  play(() => {
    here = district()
    since = checkpoint()
    tab = new_tour(here)
    pick(tab, "Alder")
    pick(tab, "Coolabah")
    expect here.operator.send(Server.tours.list()).is_empty()
    expect route_on(tab) == ["Alder Downs"] and tab.value("Add a ranch") == "Coolabah"
    tab.click("Open for bookings")
    expect tab.is_visible(not_added)
    pick(tab, "")
    wait(1m)
    expect here.operator.send(Server.tours.list()).is_empty()
    expect since.outgoing_calls("MAIL").is_empty()
  })
}
