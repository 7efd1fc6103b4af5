// What may happen to a tour just before its flying day, and from then on.
import test_tabs { css }
import server/scenarios { checkpoint, wait }
import ./account { signed_in }
import ./booking { confirm, leaving, shares_of }
import ./main { play }
import ./planning { District, dated, district, wait_until }
import ./ranches
import ./tours

const too_late = "The last day for bookings has to be before the flying day, so that no ranch can leave once it's been mustered."
const closed = "Bookings for this tour have closed."

test "bookings have to close before the flying day" with scenarios, test_tabs {
  play(() => {
    here = district()
    expect here.open(dated(here.short_plan(), 20, 20)) fails e and e.message == too_late
    plan = dated(here.short_plan(), 19, 20)
    id = here.open(plan)
    for rancher in [here.ann, here.bo] { confirm(rancher, id) }
    for moved in [dated(plan, 20, 20), dated(plan, 19, 19)] {
      expect here.replan(id, plan, moved) fails e and e.message == too_late
    }

    wait_until(19, 23h + 59m)
    tab = here.ann.open_tab("/tours/{id}")
    expect tab.is_visible("Leave this tour")
    wait_until(20)
    expect here.ann.send(leaving(here.ann, id)) fails e and e.message == closed
    expect shares_of(here, id) == ["600.00", "840.00"]
  })
}

// ## A tour from before that rule

// An earlier release wrote this, in a scene. It has `district()`, and `short_plan()` with bookings
// through its flying day, March 20. Ann and Bo have confirmed.
const old_data: [u8] = embed "golden/same_day_tour.state"

// The scene is given the tour's id.
fn play_on_old_data(scene: fn(District, Str)) {
  play(files: [("data/state.0", old_data), ("data/state.1", [])], () => {
    // Every scene uses the same idempotency keys, so the saved ones have to expire first.
    wait_until(10)
    operator = signed_in("admin")
    [alder, bore, coolibah] = operator.send(Server.ranches.list()).map(ranch => copy ranch.id)
      else panic("it has three ranches")
    id = copy operator.send(Server.tours.list())[0].id
    (ann, bo, cy) = (signed_in("ann"), signed_in("bo"), signed_in("cy"))
    scene(District { operator, ann, bo, cy, alder, bore, coolibah }, id)
  })
}

test "a tour that was saved with both on one day closes the day before" with scenarios {
  play_on_old_data((here, id) => {
    wait_until(19, 23h + 59m)
    here.ann.send(leaving(here.ann, id))
    confirm(here.ann, id)
    wait_until(20, each(0s, 23h + 30m))
    expect here.ann.send(leaving(here.ann, id)) fails e and e.message == closed
    expect shares_of(here, id) == ["600.00", "840.00"]
  })
}

test "such a tour's screens and mail give the day before" with scenarios, test_tabs {
  play_on_old_data((here, id) => {
    for viewer in [here.ann, here.cy, here.operator] {
      tab = viewer.open_tab("/")
      expect tab.has_text(css(".tour-card"), "Join or leave by Fri, Mar 19, 2027")
      tab.click("Autumn muster")
      expect tab.is_visible("Join or leave by Fri, Mar 19, 2027, Darwin time")
    }

    expect here.operator.open_tab("/tours/{id}/edit").value("Last day for bookings") == "2027-03-19"
    since = checkpoint()
    here.ann.send(leaving(here.ann, id))
    wait(1m)
    expect since.outgoing_calls("MAIL bo@example.com").map(mail => copy mail.body.lines()[1])
      == ["It flies on 2027-03-20. You can join or leave through 2027-03-19."]
  })
}

test "such a tour's note can be changed on its flying day, which doesn't move it"
    with scenarios, test_tabs {
  play_on_old_data((here, id) => {
    wait_until(20, 8h)
    since = checkpoint()
    tab = here.operator.open_tab("/tours/{id}/edit")
    tab.click("Save tour")
    expect tab.texts(css(".history li > div"))[0] == "Bore Creek confirmed at $840.00."
    tab.click("Edit tour")
    tab.type("Note to ranchers", "Expect us at ten.")
    tab.click("Save tour")
    expect tab.is_visible("Expect us at ten.") and tab.is_visible("Bookings closed")
    expect tab.texts(css(".history li > div"))[0] == "The operator changed the plan."
    wait(1m)
    expect since.outgoing_calls("MAIL").is_empty()
  })
}

test "such a tour gets a new route only with bookings that close the day before" with scenarios {
  play_on_old_data((here, id) => {
    shown = here.operator.send(Server.planning.current(id))
    expect here.replan(id, shown, dated(here.plan(), 20, 20)) fails e and e.message == too_late
    here.replan(id, shown, dated(here.plan(), 19, 20))
    confirm(here.cy, id)
  })
}
