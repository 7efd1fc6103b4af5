// Choosing a tour's ranches and their order in the planner.
import test_tabs { css }
import server/scenarios { checkpoint, wait }
import ./main { play }
import ./planning { Plan }
import ./tours
import ./helpers/bookings { confirm, limit_to, offer_to, shares_of }
import ./helpers/district { add_ranch, district, enter_distances }
import ./helpers/screens { new_tour, not_added, pick, route_on }

test "an operator moves a ranch down the route with the keys" with scenarios, test_tabs {
  play(() => {
    here = district()
    id = here.open(here.plan())
    tab = here.operator.open_tab("/tours/{id}/edit")
    handle = css("fieldset li:first-of-type button:not(.ghost)")
    tab.press_in(handle, "enter")
    tab.press("down")
    tab.press("enter")
    expect route_on(tab) == ["Bore Creek", "Alder Downs", "Coolibah"]
    expect tab.is_visible("480 km of flying, for $1,920.00")
  })
}

test "a sixth ranch has to take another's place" with scenarios, test_tabs {
  play(() => {
    here = district()
    route = here.plan().route
      + [add_ranch(here.operator, "Dingo Gap"), add_ranch(here.operator, "Emu Bore")]
    enter_distances(here.operator, route, [100; 15])
    id = here.open(Plan { ..here.plan(), route })
    tab = here.operator.open_tab("/tours/{id}/edit?add={add_ranch(here.operator, "Finke")}")
    expect tab.texts(css(".alert")) == ["A tour takes up to five ranches."]
    tab.click("Remove Finke")
    expect tab.is_visible("600 km of flying, for $2,400.00") and not tab.is_visible("Add a ranch")
  })
}

// ## Only the operator's asking saves or opens a tour

test "a waiting ranch keeps its limit when its name is mistyped while it's being moved"
    with scenarios, test_tabs {
  play(() => {
    here = district()
    id = here.open(here.plan())
    limit_to(here.bo, id, 900)
    wait(1m)
    since = checkpoint()
    tab = here.operator.open_tab("/tours/{id}/edit")
    tab.click("Remove Bore Creek")
    pick(tab, "Bore Creak")
    expect here.operator.send(Server.planning.current(id)) == here.plan()
    expect tab.value("Add a ranch") == "Bore Creak"
    tab.click("Save tour")
    expect tab.is_visible(not_added)
    expect here.operator.send(Server.planning.current(id)) == here.plan()

    pick(tab, "Bore Creek")
    expect not tab.is_visible(not_added)
    tab.click("Save tour")
    expect here.operator.send(Server.planning.current(id)).route
      == [here.alder, here.coolibah, here.bore]
    expect offer_to(here.bo, id).stop.is_waiting
    wait(1m)
    expect since.outgoing_calls("MAIL").is_empty()
    confirm(here.ann, id)
    expect shares_of(here, id) == ["600.00", "840.00"]
  })
}

test "a mistyped name doesn't open a tour" with scenarios, test_tabs {
  play(() => {
    here = district()
    since = checkpoint()
    tab = new_tour(here, ["Alder"])
    pick(tab, "Coolabah")
    expect here.operator.send(Server.tours.list()).is_empty()
    expect route_on(tab) == ["Alder Downs"] and tab.value("Add a ranch") == "Coolabah"
    tab.click("Open for bookings")
    expect tab.is_visible(not_added)
    pick(tab, "")
    wait(1m)
    expect here.operator.send(Server.tours.list()).is_empty()
    expect since.outgoing_calls("MAIL").is_empty()
  })
}

test "a typed name can still be cleared when another operator has filled the route"
    with scenarios, test_tabs {
  play(() => {
    here = district()
    full = here.plan().route + ["Dingo Gap", "Emu Bore"].map(name => add_ranch(here.operator, name))
    enter_distances(here.operator, full, [100; 15])
    id = here.open(here.plan())
    tab = here.operator.open_tab("/tours/{id}/edit")
    tab.type("Add a ranch", "Finke")
    here.replan(id, here.plan(), Plan { ..here.plan(), route: full })
    wait(5s)
    expect route_on(tab).size == 5
    tab.click("Save tour")
    expect tab.is_visible(not_added)
    tab.type("Add a ranch", "")

    // The form stops one press, to point out the other operator's change.
    for _ in 0..2 { tab.click("Save tour") }
    expect tab.is_visible("Run sheet")
  })
}

// ## Any keys

table Typing | text: Str {
  known      | "Cool"
  listed     | "Alder Downs"
  mistyped   | "Coolabah"
  spaces     | "  "
  nothing    | ""
}

table Key     | keys: Str {
  enter       | "enter"
  shift_enter | "shift+enter"
  escape      | "escape"
  down        | "down"
}

// Each is typed in "Add a ranch", and then its keys are pressed there.
data Try { typing: Typing, keys: [Key; 2] }

test "whatever is typed and pressed in Add a ranch, only the button saves, and no name is lost" (
  is_new: Bool,
  has_typed_a_distance: Bool,
  tries: [Try; 2],
) with scenarios, test_tabs {
  set_time_limit(5m)
  play(() => {
    here = district()
    tab = new_tour(here, ["Alder"])
    if not is_new {
      tab.click("Open for bookings")
      tab.click("Edit tour")
      tab.type("Note to ranchers", "Expect us at ten.")
    }

    // The planner then refuses to add a ranch.
    if has_typed_a_distance { tab.type("Base to Alder Downs", "125") }
    saved = here.operator.send(Server.tours.list())
    for it in tries {
      route = route_on(tab)
      tab.type("Add a ranch", it.typing.text)
      for key in it.keys {
        tab.press_in("Add a ranch", key.keys)
        expect here.operator.send(Server.tours.list()) == saved
        expect route_on(tab).size > route.size or tab.value("Add a ranch") == it.typing.text
      }
    }

    tab.press_in("Add a ranch", "tab")
    if has_typed_a_distance { tab.click("Discard changes") }
    is_name_left = not tab.value("Add a ranch").is_blank()
    tab.click(if is_new { "Open for bookings" } else { "Save tour" })
    expect tab.is_visible(not_added) == is_name_left
    expect (here.operator.send(Server.tours.list()) == saved) == is_name_left
  })
}
