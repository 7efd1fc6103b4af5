// Limits and waiting, as the server has them.
import tasks
import server/scenarios { kill, start }
import ../share/wording
import ./main { play }
import ./people
import ./planning { Plan }
import ./tours
import ./helpers/bookings {
  booked_tour, confirm, confirming, history_of, leaving, limit_to, limiting, offer_to, places,
  prices_of, shares_of,
}
import ./helpers/district { dated, district, wait_until }
import ./helpers/inboxes { confirmed_at, first_line_after }

test "two ranches wait until their limits cover the trip, and then both are confirmed"
    with scenarios {
  play(() => {
    here = district()
    id = here.open(here.plan())
    (offer, cy_before) = (offer_to(here.ann, id), offer_to(here.cy, id).quote)
    expect offer.quote.price == 960 and offer.share_if_all_join == 560
    limit_to(here.ann, id, 600)
    limit_to(here.bo, id, 839.99)
    expect places(here, id) == ["waiting", "waiting", "out"]
      and prices_of(here, id).travel_cost == 0
    expect prices_of(here, id).stops.map(it => it.limit) == [600, 839.99, none]
    seen_by_cy = here.cy.send(Server.tours.page(id)).summary.prices?.stops else []
    expect seen_by_cy.map(it => it.is_waiting) == [true, true, false]
    expect seen_by_cy.all(it => it.limit is none)
    expect offer_to(here.cy, id).quote == cy_before and cy_before.price == 720

    kill()
    start([])
    limit_to(here.bo, id, 840)
    expect places(here, id) == ["600.00", "840.00", "out"]
    expect offer_to(here.cy, id).quote.revision > cy_before.revision
    expect history_of(here, id) == [
      "Bore Creek was confirmed at $840.00, within its limit.",
      "Alder Downs was confirmed at $600.00, within its limit.",
      "The operator opened the tour.",
    ]
  })
}

test "a departure takes off one ranch and then another, and a return brings both back"
    with scenarios {
  play(() => {
    here = district()
    id = here.open(here.plan())
    press = confirming(here.cy, id)
    limit_to(here.ann, id, 560)
    limit_to(here.bo, id, 1000)
    here.cy.send(press)
    expect places(here, id) == ["560.00", "680.00", "440.00"]
      and offer_to(here.cy, id).agreed == 720
    here.cy.send(leaving(here.cy, id))
    expect places(here, id) == ["waiting", "waiting", "out"]
    expect history_of(here, id)[..3] == [
      "Bore Creek came off, since its share would have been above its limit.",
      "Alder Downs came off, since its share would have been above its limit.",
      "Coolibah left.",
    ]

    confirm(here.cy, id)
    expect places(here, id) == ["560.00", "680.00", "440.00"]
  })
}

test "a ranch that comes off and rejoins in one change has stayed" with scenarios {
  play(() => {
    here = district()
    id = booked_tour(here, here.crossed_plan(), [here.ann, here.bo])
    limit_to(here.bo, id, 1000)
    limit_to(here.cy, id, 720)
    expect places(here, id) == ["600.00", "waiting", "840.00"]
    here.ann.send(leaving(here.ann, id))
    expect places(here, id) == ["out", "480.00", "960.00"] and offer_to(here.bo, id).agreed == 840
    expect history_of(here, id)[..3] == [
      "Coolibah was confirmed at $480.00, within its limit.",
      "Alder Downs left.",
      "Bore Creek confirmed at $840.00.",
    ]
  })
}

test "of two that could join, the earlier stop does, though it waited less long" with scenarios {
  play(() => {
    here = district()
    id = here.open(here.crossed_plan())
    limit_to(here.cy, id, 480)
    limit_to(here.ann, id, 600)
    confirm(here.bo, id)
    expect places(here, id) == ["600.00", "waiting", "840.00"]
      and offer_to(here.bo, id).agreed == 1200
  })
}

test "a limit needs the current quote, the ranch's own rancher, and to cover its share"
    with scenarios {
  play(() => {
    here = district()
    id = here.open(here.plan())
    limit_to(here.ann, id, 600)
    stale = limiting(here.ann, id, none)
    confirm(here.bo, id)
    expect here.ann.send(stale) fails e and e.message == wording.out_of_date
    expect limit_to(here.bo, id, 839.99) fails e
      and e.message == "Your ranch is confirmed, so its limit can't be below its share of $840.00."
    for outsider in [here.operator, here.bo] {
      expect outsider.send(limiting(here.cy, id, 500)) fails e and e.kind is :not_found
    }

    expect places(here, id) == ["600.00", "840.00", "out"]
    expect prices_of(here, id).stops.map(it => it.limit) == [600, none, none]
  })
}

test "only beginning to wait uses one of the day's five joins" with scenarios {
  play(() => {
    here = district()
    id = here.open(here.plan())
    for _ in 0..4 {
      limit_to(here.ann, id, 500)
      limit_to(here.ann, id, none)
    }

    limit_to(here.ann, id, 500)
    limit_to(here.ann, id, 600)
    confirm(here.bo, id)
    expect places(here, id) == ["600.00", "840.00", "out"]
    here.ann.send(leaving(here.ann, id))
    expect places(here, id) == ["out", "1200.00", "out"]
      and offer_to(here.ann, id).stop.limit is none
    wait_until(1, 23h + 59m)
    expect limit_to(here.ann, id, 500) fails e and e.message == wording.too_many_joins
    expect confirm(here.ann, id) fails e and e.message == wording.too_many_joins
    wait_until(2)
    limit_to(here.ann, id, 500)
    confirm(here.ann, id)
    expect offer_to(here.ann, id).stop.limit is none
  })
}

test "a lower rate confirms a ranch that's waiting, unless the flying day moves too"
    with scenarios {
  play(() => {
    here = district()
    var cheaper = here.plan()
    cheaper.details.rate = 3.75
    edits = [cheaper, dated(cheaper, 15, 25), dated(here.plan(), 16, 20)]
    outcomes = edits.map(edited => {
      id = here.open(here.plan())
      limit_to(here.ann, id, 900)
      here.replan(id, here.plan(), edited)
      copy places(here, id)[0]
    })

    expect outcomes == ["900.00", "out", "waiting"]
  })
}

test "a mistyped rate that confirms a waiting ranch is recorded, mailed and then fixed"
    with scenarios {
  play(() => {
    here = district()
    id = here.open(here.plan())
    limit_to(here.ann, id, 600)
    var mistyped = here.plan()
    mistyped.details.rate = 0.45
    expect first_line_after(() => here.replan(id, here.plan(), mistyped))
      == [confirmed_at("Alder Downs", "$108.00"), "", ""]
    expect history_of(here, id)[..2] == [
      "Alder Downs was confirmed at $108.00, within its limit.",
      "The operator changed the plan.",
    ]
    expect here.replan(id, mistyped, here.plan()) fails e
      and e.message.starts_with("Ranches have confirmed")
  })
}

test "a wait ends when bookings close, and opening them again doesn't bring it back"
    with scenarios {
  play(() => {
    here = district()
    id = here.open(here.plan())
    confirm(here.ann, id)
    limit_to(here.bo, id, 840)
    expect places(here, id) == ["600.00", "840.00", "out"]
    wait_until(15, 23h + 59m)
    here.ann.send(leaving(here.ann, id))
    expect places(here, id) == ["out", "waiting", "out"]
    wait_until(16)
    expect places(here, id) == ["out", "out", "out"]
    expect limit_to(here.bo, id, 1200) fails e
      and e.message == "Bookings for this tour have closed."

    // Saving the form as it was is still no change.
    here.replan(id, here.plan(), here.plan())
    expect history_of(here, id)[0].starts_with("Bore Creek came off")
    here.replan(id, here.plan(), dated(here.plan(), 18, 20))
    confirm(here.ann, id)
    expect places(here, id) == ["960.00", "out", "out"] and offer_to(here.bo, id).stop.limit is none
  })
}

test "a limit follows its ranch to a new stop, but not off the route" with scenarios {
  play(() => {
    here = district()
    id = here.open(here.plan())
    limit_to(here.ann, id, 960)
    limit_to(here.bo, id, 200)
    limit_to(here.cy, id, 300)
    here.replan(id, here.plan(), here.crossed_plan())
    expect prices_of(here, id).stops.map(it => it.limit) == [960, 300, 200]
    here.replan(id, here.crossed_plan(), here.short_plan())
    here.replan(id, here.short_plan(), here.plan())
    expect prices_of(here, id).stops.map(it => it.limit) == [960, 200, none]

    // Alder Downs is confirmed, so it keeps its limit whenever the tour is moved.
    wait_until(each(2, 21))
    here.replan(id, here.plan(), dated(here.plan(), 24, 26))
    expect prices_of(here, id).stops.map(it => it.limit) == [960, none, none]
  })
}

test "a limit stays with a ranch that changes hands" with scenarios {
  play(() => {
    here = district()
    id = here.open(here.plan())
    limit_to(here.ann, id, 600)
    removal = limiting(here.ann, id, none)
    here.edit_ranch(here.alder, it => { it.rancher_id = here.rancher_id(here.coolibah) })
    expect here.ann.send(removal) fails e and e.kind is :not_found
    expect offer_to(here.cy, id).stop.limit == 600
    confirm(here.bo, id)
    expect shares_of(here, id) == ["600.00", "840.00"]
  })
}

test "a ranch whose rancher is unlinked or disabled keeps waiting, unless it's dropped"
    with scenarios {
  play(() => {
    here = district()
    (id, dropped_id) = (here.open(here.plan()), here.open(here.plan()))
    for it in [id, dropped_id] { limit_to(here.ann, it, 600) }
    here.replan(dropped_id, here.plan(), Plan { ..here.plan(), route: [here.bore] })

    if each(true, false) {
      here.edit_ranch(here.alder, it => { it.rancher_id = none })
    } else {
      here.operator.send(Server.people.set_disabled(here.rancher_id(here.alder), true))
    }

    expect places(here, id) == ["waiting", "out", "out"]
    for it in [id, dropped_id] { confirm(here.bo, it) }
    expect places(here, id) == ["600.00", "840.00", "out"]
    expect places(here, dropped_id) == ["1200.00"]
  })
}

test "a departure and the moves that follow are saved together, whatever crashes" with scenarios {
  play(() => {
    here = district()
    id = here.open(here.short_plan())
    limit_to(here.ann, id, 600)
    confirm(here.bo, id)
    press = leaving(here.bo, id)
    _ = simulate(() => here.bo.post_call(press))
    kill()
    start([])
    has_left = offer_to(here.bo, id).agreed is none
    expect places(here, id) == if has_left { ["waiting", "out"] } else { ["600.00", "840.00"] }
    expect history_of(here, id).size == if has_left { 5 } else { 3 }
  })
}

test "limits that are set at once all count, and a removal that races a join wins or is refused"
    with scenarios {
  play(() => {
    here = district()
    (id, ranchers) = (here.open(here.plan()), here.ranchers())
    presses = [limiting(here.ann, id, 560), limiting(here.bo, id, 680), limiting(here.cy, id, 440)]
    other_id = here.open(here.short_plan())
    limit_to(here.ann, other_id, 600)
    rivals = [limiting(here.ann, other_id, none), confirming(here.bo, other_id)]
    simulate(only: [], () => {
      _ = tasks.map_index(3, i => ranchers[i].post_call(presses[i]))
      expect places(here, id) == ["560.00", "680.00", "440.00"]
      is_removed = tasks.map_index(2, i => ranchers[i].post_call(rivals[i]))[0].status() == 200
      expect places(here, other_id)
        == if is_removed { ["out", "1200.00"] } else { ["600.00", "840.00"] }
    })
  })
}
