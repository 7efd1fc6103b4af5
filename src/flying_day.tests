// What may happen to a tour just before its flying day, and from then on.
import calls { Seen }
import test_tabs { css }
import server/scenarios { checkpoint, wait }
import ./account { signed_in }
import ./main { play }
import ./planning
import ./ranches
import ./tours
import ./helpers/bookings { booked_tour, confirm, leaving, limit_to, offer_to, shares_of }
import ./helpers/district { District, dated, district, wait_until }

const too_late = "The last day for bookings has to be before the flying day, so that no ranch can leave once it's been mustered."
const closed = "Bookings for this tour have closed."

test "bookings have to close before the flying day" with scenarios, test_tabs {
  play(() => {
    here = district()
    expect here.open(dated(here.short_plan(), 20, 20)) fails e and e.message == too_late
    plan = dated(here.short_plan(), 19, 20)
    id = booked_tour(here, plan, [here.ann, here.bo])
    for moved in [dated(plan, 20, 20), dated(plan, 19, 19)] {
      expect here.replan(id, plan, moved) fails e and e.message == too_late
    }

    wait_until(19, 23h + 59m)
    tab = here.ann.open_tab("/tours/{id}")
    expect tab.is_visible("Leave this tour")
    wait_until(20)
    expect here.ann.send(leaving(here.ann, id)) fails e and e.message == closed
    expect shares_of(here, id) == ["600.00", "840.00"]
  })
}

// ## The days after

test "a tour that was rained off is moved the next day, at the same shares"
    with scenarios, test_tabs {
  play(() => {
    here = district()
    id = booked_tour(here, here.short_plan(), [here.ann, here.bo])
    wait_until(21)
    for rancher in [here.ann, here.bo] {
      expect rancher.send(leaving(rancher, id)) fails e and e.message == closed
    }

    since = checkpoint()
    office = here.operator.open_tab("/tours/{id}")
    expect office.is_visible("Flying day over")
    office.click("Edit tour")
    office.type("Flying day", "2027-03-26")
    office.type("Last day for bookings", "2027-03-24")
    office.click("Save tour")
    expect office.is_visible("Taking bookings")
    expect here.ann.open_tab("/tours/{id}").is_visible("Leave this tour")
    expect shares_of(here, id) == ["600.00", "840.00"]
    wait(1m)
    for name in ["ann", "bo"] {
      expect since.outgoing_calls("MAIL {name}@example.com").map(mail => copy mail.body.lines()[1])
        == ["It flies on 2027-03-26. You can join or leave through 2027-03-24."]
    }
  })
}

test "a tour can be canceled until the third day after its flying day is over"
    with scenarios, test_tabs {
  play(() => {
    here = district()
    id = booked_tour(here, here.short_plan(), [here.ann, here.bo])
    wait_until(23, 23h + 59m)
    office = here.operator.open_tab("/tours/{id}")
    office.click("Cancel tour")
    office.click("Yes, cancel it")
    ann = here.ann.open_tab("/")
    expect ann.texts(css("tbody td")) == ["Autumn muster", "Mar 20, 2027", "Canceled", "$0.00"]
    ann.click("Autumn muster")
    expect ann.is_visible("This tour was canceled, so nobody owes anything for it.")
  })
}

test "after that it's flown, and can't be canceled or moved" with scenarios, test_tabs {
  play(() => {
    here = district()
    plan = here.short_plan()
    id = booked_tour(here, plan, [here.ann, here.bo])
    wait_until(24)
    flown = "This tour has been flown, so it can't be changed."
    expect here.operator.send(Server.planning.cancel(id, Seen.of(3))) fails e and e.message == flown
    expect here.replan(id, plan, dated(plan, 25, 26)) fails e and e.message == flown
    expect shares_of(here, id) == ["600.00", "840.00"]
    office = here.operator.open_tab("/tours/{id}")
    expect office.is_visible("Flown") and not office.is_visible("Edit tour")
    expect office.count(css(".alert")) == 0
  })
}

test "for those three days it's with the past tours, and the operator is told how long they have"
    with scenarios, test_tabs {
  play(() => {
    here = district()
    id = booked_tour(here, here.short_plan(), [here.ann, here.bo])
    wait_until(each(21, 23))
    (ann, office) = (here.ann.open_tab("/"), here.operator.open_tab("/"))
    expect ann.texts(css("tbody td"))
      == ["Autumn muster", "Mar 20, 2027", "Flying day over", "$600.00"]
    expect ann.texts(css(".stats dd")) == ["0", "$0.00", "$360.00"]
    expect office.texts(css("tbody td"))
      == ["Autumn muster", "Mar 20, 2027", "Flying day over", "$1,440.00"]
    expect ann.count(css(".tour-card")) == 0 and office.count(css(".tour-card")) == 0
    expect here.cy.send(Server.tours.list()).is_empty()

    for tab in [ann, office] { tab.click("Autumn muster") }
    expect ann.is_visible("Flying day over") and ann.count(css(".offer button")) == 0
    expect not ann.has_text(css("main"), "Mar 23")
    expect office.texts(css(".alert")) == [
      "If this tour wasn't flown, move or cancel it by Tue, Mar 23, 2027, Darwin time. After that it counts as flown, and can't be changed.",
      "If it was rained off halfway, leave it to count as flown, and finish the job by arrangement. Moving it opens bookings again, which lets a ranch that's been mustered leave and pay nothing.",
    ]

    // As with any tour whose bookings have closed, a new route needs new dates, and a note doesn't.
    expect here.replan(id, here.short_plan(), here.plan()) fails e
      and e.message == "That flying day has already passed."
    office.click("Edit tour")
    office.type("Note to ranchers", "Rained off.")
    office.click("Save tour")
    expect office.is_visible("Rained off.") and office.is_visible("Flying day over")
  })
}

// ## A tour that was saved with bookings through its flying day

// An earlier release wrote this, in a scene. It has `district()`, and `short_plan()` with bookings
// through its flying day, March 20. Ann and Bo have confirmed.
const old_data: [u8] = embed "golden/same_day_tour.state"

// The scene is given the tour's id.
fn play_on_old_data(scene: fn(District, Str)) {
  play(files: [("data/state.0", old_data), ("data/state.1", [])], () => {
    // Every scene uses the same idempotency keys, so the saved ones have to expire first.
    wait_until(10)
    operator = signed_in("admin")
    [alder, bore, coolibah] = operator.send(Server.ranches.list()).map(ranch => copy ranch.id)
      else panic("it has three ranches")
    id = copy operator.send(Server.tours.list())[0].id
    (ann, bo, cy) = (signed_in("ann"), signed_in("bo"), signed_in("cy"))
    scene(District { operator, ann, bo, cy, alder, bore, coolibah }, id)
  })
}

test "a same-day tour that an earlier release saved closes the day before" with scenarios {
  play_on_old_data((here, id) => {
    wait_until(19, 23h + 59m)
    here.ann.send(leaving(here.ann, id))
    confirm(here.ann, id)
    wait_until(20, each(0s, 23h + 30m))
    expect here.ann.send(leaving(here.ann, id)) fails e and e.message == closed
    expect shares_of(here, id) == ["600.00", "840.00"]
  })
}

test "such a tour opens with no limits, and a wait on it ends the day before flying"
    with scenarios {
  play_on_old_data((here, id) => {
    expect [here.ann, here.bo].all(rancher => offer_to(rancher, id).stop.limit is none)
    limit_to(here.bo, id, 840)
    here.ann.send(leaving(here.ann, id))
    wait_until(19, 23h + 59m)
    expect offer_to(here.bo, id).stop.is_waiting
    wait_until(20)
    expect not offer_to(here.bo, id).stop.is_waiting and shares_of(here, id).is_empty()
  })
}

test "such a tour's screens and mail give the day before" with scenarios, test_tabs {
  play_on_old_data((here, id) => {
    for viewer in [here.ann, here.cy, here.operator] {
      tab = viewer.open_tab("/")
      expect tab.has_text(css(".tour-card"), "Join or leave by Fri, Mar 19, 2027")
      tab.click("Autumn muster")
      expect tab.is_visible("Join or leave by Fri, Mar 19, 2027, Darwin time")
    }

    expect here.operator.open_tab("/tours/{id}/edit").value("Last day for bookings") == "2027-03-19"
    since = checkpoint()
    here.ann.send(leaving(here.ann, id))
    wait(1m)
    expect since.outgoing_calls("MAIL bo@example.com").map(mail => copy mail.body.lines()[1])
      == ["It flies on 2027-03-20. You can join or leave through 2027-03-19."]
  })
}

test "such a tour's note can be changed on its flying day, which doesn't move it"
    with scenarios, test_tabs {
  play_on_old_data((here, id) => {
    wait_until(20, 8h)
    since = checkpoint()
    tab = here.operator.open_tab("/tours/{id}/edit")
    tab.click("Save tour")
    expect tab.texts(css(".history li > div"))[0] == "Bore Creek confirmed at $840.00."
    tab.click("Edit tour")
    tab.type("Note to ranchers", "Expect us at ten.")
    tab.click("Save tour")
    expect tab.is_visible("Expect us at ten.") and tab.is_visible("Bookings closed")
    expect tab.texts(css(".history li > div"))[0] == "The operator changed the plan."
    wait(1m)
    expect since.outgoing_calls("MAIL").is_empty()
  })
}

test "such a tour gets a new route only with bookings that close the day before" with scenarios {
  play_on_old_data((here, id) => {
    shown = here.operator.send(Server.planning.current(id))
    expect here.replan(id, shown, dated(here.plan(), 20, 20)) fails e and e.message == too_late
    here.replan(id, shown, dated(here.plan(), 19, 20))
    confirm(here.cy, id)
  })
}
