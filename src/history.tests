import test_tabs { css }
import server/scenarios
import ./main { play }
import ./helpers/bookings { booked_tour, confirm, join_and_leave, leaving, limit_to }
import ./helpers/district { district }
import ./helpers/samples { march }

test "a tour's history is shown to the ranches on its route, newest first"
    with scenarios, test_tabs {
  play(() => {
    here = district()
    plan = here.short_plan()
    id = booked_tour(here, plan, [here.ann, here.bo])
    here.ann.send(leaving(here.ann, id))
    here.replan(id, plan, plan)
    var delayed = copy plan
    delayed.details.flies_on = march(22)
    here.replan(id, plan, delayed)
    expect here.cy.send(Server.history.of_tour(id)).is_empty()

    office = here.operator.open_tab("/tours/{id}")
    office.click("Cancel tour")
    office.click("Yes, cancel it")
    tab = here.bo.open_tab("/tours/{id}")
    expect tab.is_visible("This tour was canceled, so nobody owes anything for it.")
    expect tab.texts(css(".history li > div")) == [
      "The operator canceled the tour.",
      "The operator changed the dates.",
      "Alder Downs left.",
      "Bore Creek confirmed at $840.00.",
      "Alder Downs confirmed at $960.00.",
      "The operator opened the tour.",
    ]
  })
}

test "the latest 30 lines are shown, however many a change has" with scenarios {
  play(() => {
    here = district()
    id = here.open(here.plan())
    limit_to(here.ann, id, 560)
    limit_to(here.bo, id, 1000)
    join_and_leave(here.cy, id, 5)
    limit_to(here.ann, id, none)
    limit_to(here.ann, id, 500)
    confirm(here.bo, id)
    lines = here.cy.send(Server.history.of_tour(id)).map(entry => copy entry.text)
    expect lines.size == 30 and lines[0] == "Bore Creek confirmed at $1,200.00."
    expect lines[29] == "Alder Downs was confirmed at $560.00, within its limit."
  })
}
