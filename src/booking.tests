import calls { Edit }
import tasks
import server/scenarios { anonymous, kill, start, wait }
import ./account { joined, signed_in }
import ./main { play }
import ./offers
import ./people
import ./planning { Plan }
import ./helpers/bookings { confirm, confirming, leaving, offer_to, shares_of }
import ./helpers/district { add_ranch, district, enter_distances }
import ./helpers/samples { march, sample_details }

test "of three who confirm at once, one is booked and two have to look again" with scenarios {
  play(() => {
    here = district()
    id = here.open(here.plan())
    ranchers = here.ranchers()
    presses = ranchers.map(rancher => confirming(rancher, id))
    simulate(only: [], () => {
      replies = tasks.map_index(3, i => ranchers[i].post_call(presses[i]))
      expect replies.count(reply => reply.status() == 200) == 1
      expect replies.count(reply => reply.contains("has changed since you saw it")) == 2
      expect shares_of(here, id).size == 1
    })
  })
}

// One account runs both ranches, since a short scene is tried in more orders.
test "a join that races a departure never pays the price from before it" with scenarios {
  play(() => {
    owner = signed_in("admin")
    owner_id = copy owner.send(Server.people.list())[0].id
    route: List<Text> = [
      add_ranch(owner, "Alder Downs", owner_id),
      add_ranch(owner, "Bore Creek", owner_id),
    ]
    enter_distances(owner, route, [120, 150, 90])
    id = owner.send(Server.planning.open(Plan { details: sample_details(), route }))
    confirm(owner, id)
    presses = [
      leaving(owner, id),
      Server.booking.join(id, route[1], Seen.of(Quote { revision: 2, price: 840 })),
    ]
    simulate(only: [], () => {
      replies = tasks.map_index(2, i => owner.post_call(presses[i]))
      expect replies.count(reply => reply.status() == 200) == 1
      agreed = owner.send(Server.offers.on_tour(id)).map(offer => offer.agreed)
      expect agreed == if replies[0].status() == 200 { [none, none] } else { [960, 840] }
    })
  })
}

test "a join that races a new rate is booked at the old one, or not at all" with scenarios {
  play(() => {
    owner = signed_in("admin")
    owner_id = copy owner.send(Server.people.list())[0].id
    plan = Plan { details: sample_details(), route: [add_ranch(owner, "Alder Downs", owner_id)] }
    enter_distances(owner, plan.route, [120])
    id = owner.send(Server.planning.open(plan))
    press = confirming(owner, id)
    var dearer = copy plan
    dearer.details.rate = 5
    change = Server.planning.update(id, Edit.of(plan, dearer))
    simulate(only: [], () => {
      replies = tasks.map_index(2, i => if i == 0 {
        owner.post_call(press)
      } else {
        owner.post_call(change)
      })

      expect replies.count(reply => reply.status() == 200) == 1
      offer = offer_to(owner, id)
      expect (offer.agreed, offer.quote.price)
        == if replies[0].status() == 200 { (960, 960) } else { (none, 1200) }
    })
  })
}

test "a ranch that would raise a neighbor's price is refused, and told whose" with scenarios {
  play(() => {
    here = district()
    id = here.open_zigzag()
    for rancher in [here.ann, here.cy] { confirm(rancher, id) }
    expect confirm(here.bo, id) fails e
      and e.message == "You can't join, since that would raise the price for Alder Downs."
    expect shares_of(here, id) == ["800.00", "880.00"]
  })
}

test "nobody books for another's ranch, or names their own price" with scenarios {
  play(() => {
    here = district()
    id = here.open(here.plan())
    cheap = Seen.of(Quote { revision: 1, price: 1 })
    expect here.ann.send(Server.booking.join(id, here.alder, cheap)) fails e
      and e.message == wording.out_of_date

    outsiders = [here.bo, here.operator, joined("mal")]
    for outsider in outsiders {
      expect outsider.send(confirming(here.ann, id)) fails e and e.kind is :not_found
    }

    expect anonymous().send(confirming(here.ann, id)) fails e and e.kind is :signed_out
    confirm(here.ann, id)
    for outsider in outsiders {
      expect outsider.send(leaving(here.ann, id)) fails e and e.kind is :not_found
    }

    expect confirm(here.ann, id) fails e and e.message == "Your ranch is already on this tour."
    expect shares_of(here, id) == ["960.00"]
  })
}

test "a request to leave that arrives late doesn't undo a newer booking" with scenarios {
  play(() => {
    here = district()
    id = here.open(here.plan())
    confirm(here.ann, id)
    late = leaving(here.ann, id)
    here.ann.send(late)
    expect here.ann.send(late) fails e and e.message == "Your ranch isn't on this tour."
    confirm(here.ann, id)
    expect here.ann.send(late) fails e and e.message == wording.out_of_date
  })
}

test "nobody joins or leaves once bookings close, unless the tour is moved" with scenarios {
  play(() => {
    here = district()
    var plan = here.plan()
    plan.details.closes_on = march(1)
    id = here.open(plan)
    confirm(here.ann, id)
    wait(6h)  // It's now past midnight in Darwin, though not in UTC.
    closed = "Bookings for this tour have closed."
    expect confirm(here.bo, id) fails e and e.message == closed
    expect here.ann.send(leaving(here.ann, id)) fails e and e.message == closed

    expect here.replan(id, plan, Plan { ..plan, route: [here.alder] }) fails e
      and e.message.contains("has to be today or later")
    var delayed = copy plan
    delayed.details.flies_on = march(25)
    expect here.replan(id, plan, delayed) fails e and e.message.contains("has to be today or later")
    delayed.details.closes_on = march(2)
    here.replan(id, plan, delayed)
    here.ann.send(leaving(here.ann, id))
  })
}

test "nobody joins a tour that has been canceled" with scenarios {
  play(() => {
    here = district()
    id = here.open(here.plan())
    confirm(here.ann, id)
    expect here.operator.send(Server.planning.cancel(id, Seen.of(1))) fails e
      and e.code == "changed_elsewhere"
    here.operator.send(Server.planning.cancel(id, Seen.of(2)))
    expect confirm(here.bo, id) fails e and e.message == "This tour has been canceled."
  })
}

test "a booking is made once, even if the server crashes or its disk fails" with scenarios {
  play(() => {
    here = district()
    id = here.open(here.plan())
    (same_call, press) = (here.ann.with_header("idempotency-key", "k1"), confirming(here.ann, id))
    _ = simulate(() => same_call.post_call(press))
    same_call.send(press)
    kill()
    start([])
    expect shares_of(here, id) == ["960.00"]
      and offer_to(here.bo, id).quote == Quote { revision: 2, price: 840 }
  })
}
