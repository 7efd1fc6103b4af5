import calls { Seen }
import test_tabs { css }
import server/scenarios { becomes_true, wait }
import ./account { joined }
import ./main { play }
import ./planning { Plan }
import ./tours
import ./helpers/bookings { booked_tour, confirm, leaving, limit_to }
import ./helpers/district { district }
import ./helpers/screens { route_on }

test "a rancher asks to join, is put on the route, and gets a quote" with scenarios, test_tabs {
  play(() => {
    here = district()
    id = booked_tour(here, Plan { ..here.plan(), route: [here.coolibah, here.alder] }, [
      here.ann,
      here.cy,
    ])
    bo = here.bo.open_tab("/tours/{id}")
    expect not bo.has_text(css("main"), "Who pays what")
    bo.click("Ask to join")
    expect bo.is_visible("Bore Creek has asked to join")

    office = here.operator.open_tab("/")
    expect office.is_visible("1 ranch asking to join")
    office.click("Autumn muster")
    office.click("Add Bore Creek to the route")

    // The reverse is just as short, but Coolibah has confirmed to come before Alder Downs.
    office.click("Use the shortest order")
    expect route_on(office) == ["Coolibah", "Bore Creek", "Alder Downs"]
    office.click("Save tour")
    expect office.is_visible("Who pays what") and not office.is_visible("Asking to join")
    expect becomes_true(15s, () => bo.is_visible("Confirm at $680.00"))
  })
}

test "requests are shown in the order that they were made, apart from a ranch that's waiting"
    with scenarios, test_tabs {
  play(() => {
    here = district()
    id = here.open(Plan { ..here.plan(), route: [here.alder] })
    limit_to(here.ann, id, 600)
    here.cy.send(Server.requests.ask(id, here.coolibah))
    wait(1m)
    here.bo.send(Server.requests.ask(id, here.bore))

    (office, badges) = (here.operator.open_tab("/"), css(".tour-card .badge.warning"))
    expect office.texts(badges) == ["2 ranches asking to join", "Waiting"]
    expect here.ann.open_tab("/").texts(badges) == ["Waiting"]
    expect here.cy.open_tab("/").texts(badges) == ["You've asked to join"]
    office.click("Autumn muster")
    expect office.texts(css(".applicants li > div")) == ["Coolibah", "Bore Creek"]
  })
}

test "a request can be withdrawn, and one that's declined stays declined"
    with scenarios, test_tabs {
  play(() => {
    here = district()
    id = here.open(Plan { ..here.plan(), route: [here.alder] })
    bo = here.bo.open_tab("/tours/{id}")
    bo.click("Ask to join")
    bo.click("Withdraw the request")
    expect here.operator.send(Server.requests.decline(id, here.bore)) fails e
      and e.message == "That ranch has been listed, or is no longer asking."

    bo.click("Ask to join")
    here.operator.open_tab("/tours/{id}").click("Decline Bore Creek")
    expect becomes_true(15s, () => bo.is_visible("There's no stop for Bore Creek"))
    here.bo.send(Server.requests.withdraw(id, here.bore))
    here.bo.send(Server.requests.ask(id, here.bore))
    expect here.bo.send(Server.requests.own(id))[0].progress is :declined
  })
}

test "a declined request can't be made again, even after the ranch is listed and dropped"
    with scenarios {
  play(() => {
    here = district()
    plan = Plan { ..here.plan(), route: [here.alder] }
    id = here.open(plan)
    here.bo.send(Server.requests.ask(id, here.bore))
    here.cy.send(Server.requests.ask(id, here.coolibah))
    here.operator.send(Server.requests.decline(id, here.bore))
    here.replan(id, plan, here.plan())
    confirm(here.bo, id)
    here.bo.send(leaving(here.bo, id))
    here.replan(id, here.plan(), plan)
    expect here.cy.send(Server.requests.own(id))[0].progress is :not_asked

    here.bo.send(Server.requests.ask(id, here.bore))
    expect here.bo.send(Server.requests.own(id))[0].progress is :declined
    expect here.operator.send(Server.tours.page(id)).summary.applicants.is_empty()
  })
}

test "a rancher asks only for their own ranch, on an open tour that doesn't list it"
    with scenarios {
  play(() => {
    here = district()
    id = here.open(Plan { ..here.plan(), route: [here.alder] })
    here.bo.send(Server.requests.ask(id, here.bore))
    for outsider in [here.cy, joined("mal")] {
      expect outsider.send(Server.requests.ask(id, here.bore)) fails e and e.kind is :not_found
      expect outsider.send(Server.requests.withdraw(id, here.bore)) fails e and e.kind is :not_found
      expect outsider.send(Server.requests.decline(id, here.bore)) fails e and e.kind is :forbidden
    }

    expect here.ann.send(Server.tours.list())[0].applicants.is_empty()
    expect here.ann.send(Server.requests.ask(id, here.alder)) fails e
      and e.message.contains("on the route now")
    here.operator.send(Server.planning.cancel(id, Seen.of(1)))
    expect here.cy.send(Server.requests.ask(id, here.coolibah)) fails e
      and e.message.contains("no longer open")
  })
}
