// A ranch joins one tour at most five times in a day.
import tasks
import test_tabs { css }
import server/scenarios { becomes_true, kill, start }
import ../share/wording
import ./history
import ./main { play }
import ./planning { Plan }
import ./helpers/bookings { confirm, confirming, join_and_leave, shares_of }
import ./helpers/district { district, wait_until }

const too_many = "Your ranch has joined or begun waiting for this tour five times today, which is the most in one day. It can't confirm by hand or begin waiting again before midnight, Darwin time."

test "a sixth join in a day is refused, and outdates nobody's quote" with scenarios, test_tabs {
  play(() => {
    here = district()
    (id, other_id) = (here.open(here.short_plan()), here.open(here.short_plan()))
    join_and_leave(here.bo, id, 5)
    ann = here.ann.open_tab("/tours/{id}")
    expect confirm(here.bo, id) fails e and e.message == too_many
    kill()
    start([])
    expect confirm(here.bo, id) fails e and e.message == too_many
    expect here.bo.send(Server.history.of_tour(id)).size == 11
    ann.click("Confirm at $960.00")
    expect becomes_true(30s, () => ann.is_visible("Alder Downs is confirmed"))
    ann.close()
    confirm(here.bo, other_id)

    wait_until(1, 23h + 59m)
    bo = here.bo.open_tab("/tours/{id}")
    expect bo.texts(css(".price strong")) == ["$840.00"]
    expect bo.is_visible(too_many) and bo.count(css(".offer button")) == 0
    wait_until(2)
    expect becomes_true(5s, () => not bo.is_visible(too_many))
    bo.click("Confirm at $840.00")
    expect shares_of(here, id) == ["600.00", "840.00"]
  })
}

test "neither an edit nor being dropped and listed again resets the count" with scenarios {
  play(() => {
    here = district()
    plan = here.short_plan()
    id = here.open(plan)
    join_and_leave(here.bo, id, 5)
    (dropped, swapped) =
      (Plan { ..plan, route: [here.alder] }, Plan { ..plan, route: [here.bore, here.alder] })
    here.replan(id, plan, dropped)
    here.replan(id, dropped, swapped)
    expect confirm(here.bo, id) fails e and e.message == too_many
    confirm(here.ann, id)  // It now has the stop that Bore Creek had.
  })
}

test "a join that was refused doesn't count, and a fifth can still be undone" with scenarios {
  play(() => {
    here = district()
    id = here.open(here.short_plan())
    stale = confirming(here.bo, id)
    join_and_leave(here.bo, id, 4)
    for _ in 0..3 {
      expect here.bo.send(stale) fails e and e.message == wording.out_of_date
    }

    join_and_leave(here.bo, id, 1)

    // Looking at a new quote wouldn't help now.
    expect here.bo.send(stale) fails e and e.message == too_many
  })
}

test "the count goes by Darwin's days, and not by UTC's or by the last 24 hours" with scenarios {
  play(() => {
    here = district()
    id = here.open(here.short_plan())
    wait_until(1, 23h + 59m)
    join_and_leave(here.bo, id, 5)
    wait_until(2)
    join_and_leave(here.bo, id, 5)
    wait_until(2, 23h + 59m)
    expect confirm(here.bo, id) fails e and e.message == too_many
  })
}

test "a ranch that would raise a price is also told that it has used up its joins"
    with scenarios, test_tabs {
  play(() => {
    here = district()
    id = here.open_zigzag()
    join_and_leave(here.bo, id, 5)
    for rancher in [here.ann, here.cy] { confirm(rancher, id) }
    tab = here.bo.open_tab("/tours/{id}")
    expect tab.is_visible("Bore Creek can't join just now") and tab.is_visible(too_many)
  })
}

test "sixth joins that race a neighbor's never get in its way" with scenarios {
  play(() => {
    here = district()
    id = here.open(here.short_plan())
    join_and_leave(here.bo, id, 5)
    ranchers = [here.bo, here.ann, here.bo]
    presses = ranchers.map(rancher => confirming(rancher, id))
    simulate(only: [], () => {
      replies = tasks.map_index(3, i => ranchers[i].post_call(presses[i]))
      expect replies.map(reply => reply.status()) == [400, 200, 400]
      expect shares_of(here, id) == ["960.00"]
    })
  })
}
