import calls { Seen }
import test_tabs { css }
import server/scenarios { anonymous, wait }
import ./account { joined, signed_in }
import ./main { play }
import ./planning { Plan }
import ./helpers/bookings { booked_tour }
import ./helpers/district { District, dated, district, wait_until }

test "each person's first screen says what to do while there are no tours"
    with scenarios, test_tabs {
  play(() => {
    expect signed_in("admin").open_tab("/").is_visible("Add ranches")
    expect joined("mal").open_tab("/").has_text(css("main"), "Ask the operator to link it")
    expect district().ann.open_tab("/").has_text(css("main"), "When the operator opens one")
  })
}

test "a listed rancher sees a quote, another only the route, and a stranger nothing"
    with scenarios, test_tabs {
  play(() => {
    here = district()
    _ = here.open(Plan { ..here.plan(), route: [here.bore, here.alder] })
    (ann, cy) = (here.ann.open_tab("/"), here.cy.open_tab("/"))
    expect ann.texts(css(".stops li")) == ["1 Bore Creek", "2 Alder Downs"]
    expect ann.texts(css(".figures p > *"))
      == ["Quote for Alder Downs", "$960.00", "The same as going alone"]
    expect cy.texts(css(".figures")) == ["Your ranch isn't on this route."]
    expect joined("mal").send(Server.tours.list()).is_empty()
    expect anonymous().send(Server.tours.list()) fails e and e.kind is :signed_out

    // An open tab asks for changes every 25 seconds, which is too often to simulate for so long.
    ann.close()
    cy.close()
    wait(24h * 15)
    expect here.cy.send(Server.tours.list()).is_empty()
    expect here.ann.open_tab("/").is_visible("Alder Downs didn't join.")
  })
}

test "the map's solid line goes through the confirmed ranches alone" with scenarios, test_tabs {
  play(() => {
    here = district()
    id = booked_tour(here, here.plan(), [here.ann, here.cy])
    tab = here.bo.open_tab("/tours/{id}")
    expect tab.texts(css("figure .place")) == ["H", "1", "2", "3"]
    expect tab.texts(css("figure .place.confirmed")) == ["1", "3"]
    expect tab.texts(css("figure .length")) == ["120 km", "150 km", "90 km"]
    expect tab.count(css("line.flown")) == 3 and tab.count(css("line.listed")) == 4
  })
}

// A plan for that day of March, which is in its title.
fn run_on(here: District, day: Int) -> Plan {
  var plan = dated(here.plan(), day - 1, day)
  plan.details.title = "Run {day}"
  plan
}

test "the totals leave out quotes and canceled tours, and past tours are listed apart"
    with scenarios, test_tabs {
  play(() => {
    here = district()
    _ = booked_tour(here, run_on(here, 25), here.ranchers())
    _ = booked_tour(here, run_on(here, 20), [here.cy])
    _ = booked_tour(here, run_on(here, 2), [here.ann, here.bo])
    here.operator.send(
      Server.planning.cancel(booked_tour(here, run_on(here, 9), [here.ann, here.cy]), Seen.of(3))
    )
    wait_until(6)

    ann = here.ann.open_tab("/")
    expect ann.texts(css(".stats dd")) == ["1", "$560.00", "$760.00"]
    expect ann.texts(css(".tour-card h3")) == ["Run 20", "Run 25"]
    expect ann.texts(css(".figures p")) == [
      "Quote for Alder Downs $840.00 $120.00 less than going alone",
      "Confirmed for Alder Downs $560.00 $400.00 less than going alone",
    ]
    expect ann.texts(css("tbody td"))
      == ["Run 9", "Mar 9, 2027", "Canceled", "$0.00", "Run 2", "Mar 2, 2027", "Flown", "$600.00"]

    office = here.operator.open_tab("/")
    expect office.texts(css(".figures p"))
      == ["1 of 3 confirmed $720.00 180 km", "3 of 3 confirmed $1,680.00 420 km"]
    expect office.texts(css("tbody td:last-child")) == ["$0.00", "$1,440.00"]
  })
}
