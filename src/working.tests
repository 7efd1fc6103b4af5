import test_tabs { css }
import server/scenarios
import ./main { play }
import ./planning { Plan }
import ./helpers/bookings { booked_tour }
import ./helpers/district { district }
import ./helpers/samples { Point, chart_of, sample_details, with_confirmed }

test "a rancher can follow the sums for their own price and a neighbor's"
    with scenarios, test_tabs {
  play(() => {
    here = district()
    id = booked_tour(here, here.plan(), [here.ann, here.cy])
    tab = here.bo.open_tab("/tours/{id}")
    tab.click("How each price is worked out")
    expect tab.texts(css(".working tbody td")) == [
      "Nobody", "300 km", "$1,200.00", "2 of 6",
      "Alder Downs", "120 km", "$480.00", "1 of 6",
      "Coolibah", "180 km", "$720.00", "1 of 6",
      "Alder Downs and Coolibah", "60 km", "$240.00", "2 of 6",
    ]
    expect tab.texts(css(".average")) == ["The average over 6 orders is $680.00."]
    tab.click(css("[role=tab]", text: "Coolibah"))
    expect tab.texts(css(".average")) == ["The average over 2 orders is $600.00."]
  })
}

test "a rancher whom the tour doesn't list can't see its sums" with scenarios {
  play(() => {
    here = district()
    id = here.open(Plan { ..here.plan(), route: [here.alder] })
    expect here.bo.send(Server.working.for_ranch(id, here.alder)) fails e and e.kind is :not_found
  })
}

test "the cases that are shown average to the price" (
  points: [Point; 5],
  confirmed: [Bool; 5],
  own: Stop,
) {
  unbooked = Tour {
    details: sample_details(),
    route: ["a", "b", "c", "d", "e"],
    chart: chart_of(points),
  }

  sums =
    working(State {}, with_confirmed(unbooked, unbooked.stops().filter(it => confirmed[it])), own)
  expect sums.cases.sum(it => it.orders) == sums.order_count
  total = sums.cases.sum(it => it.added_cost.units * it.orders)
  expect (total - sums.price.units * sums.order_count).abs() < sums.order_count
}
