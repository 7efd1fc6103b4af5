// Who is mailed when a tour's dates change, and what they're told.
import server/scenarios
import ./main { play }
import ./planning { Plan }
import ./helpers/bookings { confirm, limit_to, offer_to, shares_of }
import ./helpers/district { dated, district, wait_until }
import ./helpers/inboxes { mail_after, waiting }

fn dates(closes_on: Int, flies_on: Int) -> Text {
  "It flies on 2027-03-{flies_on.zero_pad(2)}. You can join or leave through 2027-03-{closes_on.zero_pad(2)}."
}

fn new_dates(closes_on: Int, flies_on: Int) -> Text {
  "Autumn muster has new dates.\n{dates(closes_on, flies_on)}"
}

fn not_waiting(ranch: Str) -> Text {
  "{ranch} isn't on Autumn muster, and owes nothing. It isn't waiting."
}

test "every ranch is told when bookings are cut short, and when they're put back" with scenarios {
  play(() => {
    here = district()
    id = here.open(here.plan())
    confirm(here.ann, id)
    limit_to(here.bo, id, 700)
    cut_short = dated(here.plan(), 1, 20)
    expect mail_after(() => here.replan(id, here.plan(), cut_short)) == [
      [new_dates(1, 20)],
      ["{new_dates(1, 20)}\n{waiting("Bore Creek")}"],
      ["{new_dates(1, 20)}\n{not_waiting("Coolibah")}"],
    ]

    wait_until(2)
    expect mail_after(() => here.replan(id, cut_short, here.plan())) == [
      [new_dates(15, 20)],
      ["{new_dates(15, 20)}\n{not_waiting("Bore Creek")}"],
      ["{new_dates(15, 20)}\n{not_waiting("Coolibah")}"],
    ]

    limit_to(here.bo, id, 700)
    confirm(here.cy, id)
    expect shares_of(here, id) == ["560.00", "680.00", "440.00"]
  })
}

test "new dates aren't mailed twice, or to a ranch that's dropped, and a new note isn't mailed"
    with scenarios {
  play(() => {
    here = district()
    plan = dated(here.plan(), 3, 20)
    id = here.open(plan)
    limit_to(here.ann, id, 600)
    var noted = copy plan
    noted.details.note = "Expect us at ten."
    expect mail_after(() => here.replan(id, plan, noted)) == [[], [], []]

    extended = dated(noted, 19, 20)
    expect mail_after(() => here.replan(id, noted, extended))[0]
      == ["{new_dates(19, 20)}\n{waiting("Alder Downs")}"]

    moved = Plan { ..dated(noted, 19, 25), route: [here.alder, here.bore] }
    expect mail_after(() => here.replan(id, extended, moved)) == [
      [
        "Alder Downs isn't on Autumn muster, and owes nothing. It's no longer waiting.\nA new flying day ended its wait, and removed the limit that it had then.\n{dates(19, 25)}",
      ],
      ["{new_dates(19, 25)}\n{not_waiting("Bore Creek")}"],
      [],
    ]
  })
}

// ## Any edit

// At half the rate, a limit of $500 can confirm any of the ranches, as part of the same edit.
type Choice = stays_out | confirms | sets_limit

data Change { closes_on: Bool, flies_on: Bool, halves_rate: Bool, drops_coolibah: Bool }

test "whatever else an edit does, each ranch that stays listed is mailed its new dates once" (
  choices: [Choice; 3],
  have_bookings_closed: Bool,
  change: Change,
) with scenarios {
  set_time_limit(5m)
  play(() => {
    here = district()
    id = here.open(here.plan())
    ranchers = here.ranchers()
    for at, rancher in ranchers {
      match choices[at] {
        :stays_out => {}
        :confirms => confirm(rancher, id)
        :sets_limit => limit_to(rancher, id, 500)
      }
    }

    if have_bookings_closed { wait_until(16) }
    closes_on = if have_bookings_closed { 17 } else if change.closes_on { 10 } else { 15 }
    flies_on = if change.flies_on { 25 } else { 20 }
    var plan = dated(here.plan(), closes_on, flies_on)
    if change.halves_rate and shares_of(here, id).is_empty() { plan.details.rate = 2 }
    if change.drops_coolibah and offer_to(here.cy, id).agreed is none { _ = plan.route.pop() }

    mail = mail_after(() => here.replan(id, here.plan(), plan))
    for at in 0..plan.route.size {
      if (closes_on, flies_on) == (15, 20) {
        expect mail[at].all(text => not text.contains("new dates"))
        continue
      }

      expect mail[at].map(text => text.contains(dates(closes_on, flies_on))) == [true]
      (text, stop) = (mail[at][0], offer_to(ranchers[at], id).stop)
      is_out = stop.standing is not :confirmed and not stop.is_waiting
      expect text.contains("owes nothing") == (stop.standing is not :confirmed)
      expect text.contains("It's waiting") == stop.is_waiting
      expect (text.contains("isn't waiting") or text.contains("no longer waiting")) == is_out
    }

    if plan.route.size == 2 {
      expect mail[2].all(text => text.contains("taken off the route"))
    }
  })
}
