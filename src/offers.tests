// The tour's screen, as ranchers use it.
import test_tabs { BrowserTab, css }
import server/scenarios { TestClient, becomes_true, wait }
import ./main { play }
import ./people { invited }
import ./planning { Plan }
import ./helpers/bookings { booked_tour, confirm, join_and_leave, leaving, limit_to, shares_of }
import ./helpers/district { add_ranch, district, enter_distances, wait_until }
import ./helpers/inboxes { first_line_after, waiting }
import ./helpers/samples { march }
import ./helpers/screens { enter_limit }

fn price_shown(tab: BrowserTab) -> List<Text> { tab.texts(css(".price > *")) }

test "a rancher confirms a quote, and sees it fall as neighbors join" with scenarios, test_tabs {
  play(() => {
    here = district()
    id = here.open(here.plan())
    confirm(here.ann, id)
    tab = here.bo.open_tab("/")
    tab.click("Autumn muster")
    expect price_shown(tab) == ["$840.00", "$360.00 less than going alone"]
    expect tab.texts(css(".bars .number")) == ["$840.00", "$1,200.00"]
    expect tab.attribute(css(".bar.shared"), "style")?.contains("70%") == true
    expect tab.texts(css(".effects li")) == ["Alder Downs $960.00 → $600.00"]
    tab.click("Confirm at $840.00")
    expect tab.texts(css(".stats dd")) == ["2 of 3", "360 km", "$1,440.00", "$720.00"]
    expect tab.texts(css(".shares tbody td")) == [
      "1 Alder Downs", "Confirmed", "$960.00", "$600.00", "$360.00",
      "2 Bore Creek", "Confirmed", "$1,200.00", "$840.00", "$360.00",
      "3 Coolibah", "Quoted $440.00", "$720.00", "–", "–",
    ]

    confirm(here.cy, id)
    expect becomes_true(15s, () => price_shown(tab) == ["$680.00", "$520.00 less than going alone"])
    expect tab.is_visible("That's $160.00 less than the $840.00 that you confirmed.")
  })
}

test "a press that a neighbor's overtakes is refused, and shows the new price"
    with scenarios, test_tabs {
  play(() => {
    here = district()
    id = here.open(here.plan())
    confirm(here.ann, id)
    tab = here.bo.open_tab("/tours/{id}")
    tab.set_network(:late_request(2s))
    tab.click("Confirm at $840.00")
    here.ann.send(leaving(here.ann, id))
    tab.set_network(:ok)
    expect becomes_true(
      15s,
      () => tab.has_text(css("body"), "This tour has changed since you saw it"),
    )
    expect shares_of(here, id).is_empty()
    tab.click("Confirm at $1,200.00")
    expect shares_of(here, id) == ["1200.00"]
  })
}

test "a price that changes on the screen stops the next press" with scenarios, test_tabs {
  play(() => {
    here = district()
    id = here.open(here.plan())
    confirm(here.ann, id)
    tab = here.bo.open_tab("/tours/{id}")
    here.ann.send(leaving(here.ann, id))
    expect becomes_true(15s, () => tab.is_visible("Confirm at $1,200.00"))
    tab.click("Confirm at $1,200.00")
    expect tab.has_text(css("body"), "This tour has changed since you saw it")
    expect shares_of(here, id).is_empty()
    tab.click("Confirm at $1,200.00")
    expect shares_of(here, id) == ["1200.00"]
  })
}

test "a booking is made once, whatever the network does" with scenarios, test_tabs {
  play(() => {
    here = district()
    id = here.open(here.plan())
    tab = here.ann.open_tab("/tours/{id}")
    tab.set_network(each(:lost_request(1), :lost_reply(1), :repeat(5s)))
    tab.click("Confirm at $960.00")
    wait(45s)
    expect tab.is_visible("Alder Downs is confirmed") and not tab.has_text(css("body"), "already")
    expect shares_of(here, id) == ["960.00"]
  })
}

test "a rancher who leaves is told what it costs the others, and so are they"
    with scenarios, test_tabs {
  play(() => {
    here = district()
    id = booked_tour(here, here.plan(), [here.ann, here.bo])
    tab = here.ann.open_tab("/tours/{id}")
    tab.click("Leave this tour")
    expect tab.is_visible(
      "Bore Creek would pay $360.00 more. A neighbor who has set a limit may come off instead."
    )
    tab.click("Stay")
    expect shares_of(here, id).size == 2
    tab.click("Leave this tour")
    tab.click("Yes, leave")
    expect tab.is_visible("Confirm at $600.00")
    expect here.bo.open_tab("/tours/{id}").is_visible(
      "A neighbor has left, so that's $360.00 more than the $840.00 that you confirmed."
    )
  })
}

test "a ranch that can't join is shown whose price it would raise" with scenarios, test_tabs {
  play(() => {
    here = district()
    id = here.open_zigzag()
    for rancher in [here.ann, here.cy] { confirm(rancher, id) }
    tab = here.bo.open_tab("/tours/{id}")
    expect tab.is_visible("Bore Creek can't join just now")
    expect tab.texts(css(".offer button")) == ["Set limit"]
    expect tab.texts(css(".effects li"))
      == ["Alder Downs $800.00 → $1,293.34", "Coolibah $880.00 → $1,373.33"]
  })
}

test "every screen says that a ranch can't join, until a departure lets it"
    with scenarios, test_tabs {
  play(() => {
    here = district()
    id = here.open_zigzag()
    for rancher in [here.ann, here.cy] { confirm(rancher, id) }
    tab = here.bo.open_tab("/")
    expect tab.texts(css(".figures p")) == ["Bore Creek can't join just now."]
    tab.click("Autumn muster")
    expect tab.texts(css(".shares .status")) == ["Confirmed", "Would raise a price", "Confirmed"]

    here.cy.send(leaving(here.cy, id))
    tab.reload()
    expect price_shown(tab) == ["$40.00", "$40.00 less than going alone"]
    tab.click("Confirm at $40.00")
    expect shares_of(here, id) == ["1560.00", "40.00"]
  })
}

test "a rancher with two ranches books the one whose button they press" with scenarios, test_tabs {
  play(() => {
    here = district()
    (di, di_id) = invited("di")
    route: List<Text> = ["Dingo Gap", "Emu Flat"].map(name => add_ranch(here.operator, name, di_id))
    enter_distances(here.operator, route, [120, 150, 90])
    id = here.open(Plan { ..here.plan(), route })
    tab = di.open_tab("/tours/{id}")
    tab.click("Confirm at $1,200.00")
    expect tab.texts(css(".offer h2")) == ["Quote for Dingo Gap", "Emu Flat is confirmed"]
    expect price_shown(tab)
      == ["$600.00", "$360.00 less than going alone", "$1,200.00", "The same as going alone"]
  })
}

test "once bookings close, the screen has prices but no buttons" with scenarios, test_tabs {
  play(() => {
    here = district()
    var plan = here.plan()
    plan.details.closes_on = march(1)
    id = here.open(plan)
    confirm(here.ann, id)
    wait(6h)
    (ann, bo) = (here.ann.open_tab("/tours/{id}"), here.bo.open_tab("/tours/{id}"))
    expect price_shown(ann) == ["$960.00", "The same as going alone"]
      and ann.is_visible("Bookings closed")
    expect bo.is_visible("Bore Creek didn't join")
    expect ann.count(css(".offer button")) == 0 and bo.count(css(".offer button")) == 0
  })
}

test "a rancher is warned when a departure leaves them paying more than alone"
    with scenarios, test_tabs {
  play(() => {
    here = district()
    (di, di_id) = invited("di")
    route = here.plan().route + [add_ranch(here.operator, "Dingo Gap", di_id)]
    enter_distances(here.operator, route, [100, 100, 200, 200, 200, 200, 100, 200, 200, 100])
    id = booked_tour(here, Plan { ..here.plan(), route }, [here.ann, here.bo, here.cy, di])
    here.cy.send(leaving(here.cy, id))
    expect shares_of(here, id) == ["666.67", "866.67", "1266.66"]
    tab = here.bo.open_tab("/tours/{id}")
    expect price_shown(tab) == ["$866.67", "$66.67 more than going alone"]
    expect tab.texts(css(".shares .danger")) == ["−$66.67"]
  })
}

// ## Limits

test "a rancher sets a limit, and neighbors see that they're waiting but not the amount"
    with scenarios, test_tabs {
  play(() => {
    here = district()
    id = here.open(here.plan())
    (ann, cy) = (here.ann.open_tab("/tours/{id}"), here.cy.open_tab("/tours/{id}"))
    expect ann.is_visible("If every listed ranch joined, your share would be $560.00.")
    enter_limit(ann, "600")
    expect ann.is_visible("Alder Downs is waiting") and ann.is_visible("Your limit is $600.00")
    expect ann.texts(css(".offer button")) == ["Confirm at $960.00", "Change limit", "Remove limit"]
    expect ann.is_visible("Confirming removes any limit that you've set.")
    ann.visit("/")
    expect ann.texts(css(".figures p > *"))
      == ["Alder Downs is waiting, up to", "$600.00", "You owe nothing while you wait"]

    limit_to(here.bo, id, 839.99)
    statuses = css(".shares tbody td:nth-child(2)")
    expect becomes_true(15s, () => cy.texts(statuses) == ["Waiting", "Waiting", "Quoted $720.00"])
    expect cy.texts(css(".stats dd")) == ["0 of 3", "0 km", "$0.00", "$0.00"]
    expect here.cy.open_tab("/").texts(css(".stops .badge")) == ["Waiting", "Waiting"]
    expect here.operator.open_tab("/tours/{id}").texts(statuses)
      == ["Waiting Limit $600.00", "Waiting Limit $839.99", "Quoted $720.00"]

    cy.click("Confirm at $720.00")
    expect becomes_true(
      15s,
      () => cy.is_visible("That's $280.00 less than the $720.00 that you confirmed."),
    )
    expect cy.is_visible("Leaving removes any limit that you've set.")
  })
}

test "removing a limit from a screen that still says Waiting is refused, and shows why"
    with scenarios, test_tabs {
  play(() => {
    here = district()
    id = here.open(here.plan())
    limit_to(here.ann, id, 600)
    tab = here.ann.open_tab("/tours/{id}")
    tab.set_network(:late_request(2s))
    tab.click("Remove limit")
    confirm(here.bo, id)
    tab.set_network(:ok)
    wait(15s)
    expect tab.has_text(css("body"), "This tour has changed since you saw it")
    expect tab.is_visible("Alder Downs is confirmed") and tab.is_visible("Your limit is $600.00")
    tab.click("Remove limit")
    expect tab.is_visible("Set limit") and shares_of(here, id) == ["600.00", "840.00"]
  })
}

test "a limit that's out of range or below the share is refused, with the reason"
    with scenarios, test_tabs {
  play(() => {
    here = district()
    id = here.open(here.plan())
    limit_to(here.ann, id, 600)
    confirm(here.bo, id)
    (bo, cy) = (here.bo.open_tab("/tours/{id}"), here.cy.open_tab("/tours/{id}"))
    enter_limit(bo, "839.99")
    expect bo.has_text(css(".limit"), "its limit can't be below its share of $840.00.")
    enter_limit(cy, each("0.00", "1000000.01"))
    expect cy.is_visible("Enter a limit from $0.01 to $1,000,000.00.")
    enter_limit(cy, "0.01")
    expect cy.is_visible("Coolibah is waiting")
    enter_limit(cy, "1000000")
    expect cy.is_visible("Coolibah is confirmed") and cy.is_visible("Your limit is $1,000,000.00")
  })
}

test "with no joins left, a limit can be changed or removed, but not set"
    with scenarios, test_tabs {
  play(() => {
    here = district()
    id = here.open(here.plan())
    join_and_leave(here.ann, id, 4)
    tab = here.ann.open_tab("/tours/{id}")
    for amount in ["500", "600"] { enter_limit(tab, amount) }
    expect tab.is_visible("Your limit is $600.00")
    expect tab.texts(css(".offer button")) == ["Change limit", "Remove limit"]
    tab.click("Remove limit")
    expect tab.count(css(".offer button")) == 0 and tab.has_text(css(".offer"), "five")
  })
}

test "a ranch that's still waiting when bookings close didn't join" with scenarios, test_tabs {
  play(() => {
    here = district()
    id = here.open(here.plan())
    limit_to(here.bo, id, 840)
    wait_until(16)
    tab = here.bo.open_tab("/")
    expect tab.texts(css(".figures p")) == ["Bore Creek didn't join."]
      and not tab.is_visible("Waiting")
    tab.click("Autumn muster")
    expect tab.texts(css(".shares .status")) == ["Didn't join", "Didn't join", "Didn't join"]
    expect tab.is_visible("Bookings have closed, and you owe nothing for this tour.")
    expect tab.count(css(".offer button")) == 0 and not tab.has_text(css("main"), "$840.00")
  })
}

test "the warning before leaving is the same, whether or not a neighbor has a limit"
    with scenarios, test_tabs {
  play(() => {
    here = district()
    id = here.open_rounded()
    confirm(here.ann, id)
    expect is_warned(here.ann, id, "Nobody else's price would rise.")
    confirm(here.bo, id)
    rise = "Bore Creek would pay $402.00 more. A neighbor who has set a limit may come off instead."
    expect is_warned(here.ann, id, rise)
    limit_to(here.bo, id, 900)
    expect is_warned(here.ann, id, rise)
  })
}

fn is_warned(rancher: TestClient, id: Str, warning: Str) -> Bool {
  tab = rancher.open_tab("/tours/{id}")
  tab.click("Leave this tour")
  tab.is_visible(warning)
}

test "the warning before leaving ignores limits, so a neighbor can end up paying more than it says"
    with scenarios, test_tabs {
  play(() => {
    here = district()
    id = booked_tour(here, here.plan(), here.ranchers())
    limit_to(here.bo, id, 700)
    tab = here.ann.open_tab("/tours/{id}")
    tab.click("Leave this tour")
    expect tab.is_visible(
      "Bore Creek would pay $280.00 more and Coolibah would pay $40.00 more. A neighbor who has set a limit may come off instead."
    )
    expect first_line_after(() => tab.click("Yes, leave")) == [
      "",
      waiting("Bore Creek"),
      "A neighbor has left Autumn muster, so Coolibah now pays $720.00.",
    ]
  })
}
