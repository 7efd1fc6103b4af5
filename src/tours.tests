import test_tabs { css }
import server/scenarios { anonymous, wait }
import ./account { joined, signed_in }
import ./booking { confirm }
import ./main { play }
import ./planning { Plan, district }

test "each person's first screen says what to do while there are no tours"
    with scenarios, test_tabs {
  play(() => {
    expect signed_in("admin").open_tab("/").is_visible("Add ranches")
    expect joined("mal").open_tab("/").has_text(css("main"), "Ask the operator to link it")
    expect district().ann.open_tab("/").has_text(css("main"), "When the operator opens one")
  })
}

test "a listed rancher sees a quote, another only the route, and a stranger nothing"
    with scenarios, test_tabs {
  play(() => {
    here = district()
    _ = here.open(Plan { ..here.plan(), route: [here.bore, here.alder] })
    (ann, cy) = (here.ann.open_tab("/"), here.cy.open_tab("/"))
    expect ann.texts(css(".stops li")) == ["1 Bore Creek", "2 Alder Downs"]
    expect ann.texts(css(".figures p > *"))
      == ["Quote for Alder Downs", "$960.00", "The same as going alone"]
    expect cy.texts(css(".figures")) == ["Your ranch isn't on this route."]
    expect joined("mal").send(Server.tours.list()).is_empty()
    expect anonymous().send(Server.tours.list()) fails e and e.kind is :signed_out

    // An open tab asks for changes every 25 seconds, which is too often to simulate for so long.
    ann.close()
    cy.close()
    wait(24h * 15)
    expect here.cy.send(Server.tours.list()).is_empty()
    expect here.ann.open_tab("/").is_visible("Alder Downs didn't join.")
  })
}

test "the map's solid line goes through the confirmed ranches alone" with scenarios, test_tabs {
  play(() => {
    here = district()
    id = here.open(here.plan())
    for rancher in [here.ann, here.cy] { confirm(rancher, id) }
    tab = here.bo.open_tab("/tours/{id}")
    expect tab.texts(css("figure .place")) == ["H", "1", "2", "3"]
    expect tab.texts(css("figure .place.confirmed")) == ["1", "3"]
    expect tab.texts(css("figure .length")) == ["120 km", "150 km", "90 km"]
    expect tab.count(css("line.flown")) == 3 and tab.count(css("line.listed")) == 4
  })
}
