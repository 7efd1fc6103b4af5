import test_tabs { css }
import server/scenarios
import ./account { joined, signed_in }
import ./main { play }
import ./people { invited }
import ./planning { Plan }
import ./requests
import ./tours
import ./helpers/district { add_ranch, district }

test "an operator adds a ranch, and its rancher sees only that one" with scenarios, test_tabs {
  play(() => {
    (operator, (ann, _)) = (signed_in("admin"), invited("ann"))
    _ = add_ranch(operator, "Yarra Plains")
    tab = operator.open_tab("/ranches")
    tab.click("Add a ranch")
    tab.type("Ranch name", "Alder Downs")
    tab.type("Rancher", "ann (ann@example.com)")
    tab.click("Add ranch")
    expect tab.texts(css("h1")) == ["Alder Downs"]
    tab.click("Ranches")
    expect tab.texts(css("tbody td:first-child")) == ["Alder Downs", "Yarra Plains"]
    expect ann.send(Server.ranches.list()).map(it => it.name) == ["Alder Downs"]
  })
}

test "a ranch needs a name of its own, a real rancher, and an operator to add it" with scenarios {
  play(() => {
    operator = signed_in("admin")
    _ = add_ranch(operator, "Alder Downs")
    expect add_ranch(operator, "alder  DOWNS") fails e
      and e.message == "There's already a ranch with that name."
    expect add_ranch(operator, "Bore Creek", "nobody") fails e
      and e.message == "That person no longer has an account."
    expect add_ranch(joined("mal"), "Bore Creek") fails e and e.kind is :forbidden
  })
}

test "a name that's pasted with another kind of space is still taken" with scenarios {
  play(() => {
    operator = signed_in("admin")
    _ = add_ranch(operator, "Alder Downs")
    expect add_ranch(
      operator,
      each("Alder\u{a0}Downs", "Alder \u{2009}Downs", "Alder\u{3000}Downs"),
    ) fails e and e.message == "There's already a ranch with that name."
  })
}

test "a ranch that's handed over is hidden from its old rancher" with scenarios, test_tabs {
  play(() => {
    (operator, (ann, ann_id), (bo, _)) = (signed_in("admin"), invited("ann"), invited("bo"))
    id = add_ranch(operator, "Alder Downs", ann_id)
    expect bo.send(Server.ranches.page(id)) fails e and e.kind is :not_found

    tab = operator.open_tab("/ranches/{id}")
    tab.type("Rancher", "bo (bo@example.com)")
    tab.click("Save ranch")
    expect bo.send(Server.ranches.page(id)).details.name == "Alder Downs"
    expect ann.send(Server.ranches.page(id)) fails e and e.kind is :not_found
  })
}

test "the list shows each ranch's rancher and distance, and who has no ranch"
    with scenarios, test_tabs {
  play(() => {
    here = district()
    _ = (joined("di"), add_ranch(here.operator, "bluebush"))
    tab = here.operator.open_tab("/ranches")
    expect tab.texts(css("tbody td")) == [
      "Alder Downs", "ann", "120 km",
      "bluebush", "Nobody yet", "Not entered",
      "Bore Creek", "bo", "150 km",
      "Coolibah", "cy", "90 km",
    ]
    expect tab.has_text(css(".newcomers"), "Waiting for a ranch: di (di@example.com).")
  })
}

test "a ranch can be removed, with its request, unless a tour lists it" with scenarios, test_tabs {
  play(() => {
    here = district()
    id = here.open(Plan { ..here.plan(), route: [here.alder] })
    here.bo.send(Server.requests.ask(id, here.bore))
    tab = here.operator.open_tab("/ranches/{here.alder}")
    tab.click("Remove ranch")
    tab.click("Remove it")
    expect tab.has_text(
      css("body"),
      "Alder Downs is on the route of Autumn muster, so it can't be removed.",
    )

    tab.visit("/ranches/{here.bore}")
    tab.click("Remove ranch")
    tab.click("Remove it")
    expect tab.texts(css("tbody td:first-child")) == ["Alder Downs", "Coolibah"]
    expect here.operator.send(Server.tours.list())[0].applicants.is_empty()
  })
}

test "withdrawing an invitation frees the invitee's ranch" with scenarios {
  play(() => {
    operator = signed_in("admin")
    operator.send(Server.people.invite("Di", "di@example.com", :rancher))
    di_id = copy operator.send(Server.people.list())[1].id
    id = add_ranch(operator, "Dingo Gap", di_id)
    operator.send(Server.people.withdraw(di_id))
    expect operator.send(Server.ranches.page(id)).details.rancher_id is none
  })
}
