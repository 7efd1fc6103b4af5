import calls { Edit, Seen }
import server/scenarios { Checkpoint, OutgoingCall, checkpoint, last_as_reply, set_peer, wait }
import ./main { play }
import ./offers
import ./planning { Plan }
import ./ranches { RanchDetails }
import ./tours
import ./helpers/bookings { booked_tour, confirm, join_and_leave, leaving, limit_to, owed }
import ./helpers/district { District, dated, district, wait_until }
import ./helpers/samples { march }

// The first line of the mail that Ann, Bo and Cy each get because of `deed`, or "" if there's none.
fn mail_after(deed: fn()) -> List<Text> {
  wait(1m)
  since = checkpoint()
  deed()
  wait(1m)
  ["ann", "bo", "cy"].map(name => first_line(since, name))
}

fn first_line(since: Checkpoint, name: Str) -> Text {
  sent = since.outgoing_calls("MAIL {name}@example.com")
  expect sent.size <= 1
  if sent.is_empty() { "" } else { copy last_as_reply(sent).body.lines()[0] }
}

test "ranchers are mailed when they're listed or the dates change, and about the rest once they've confirmed"
    with scenarios {
  play(() => {
    here = district()
    short = here.short_plan()
    expect mail_after(() => { _ = here.open(short) }) == [
      "Alder Downs is on the route of Autumn muster.",
      "Bore Creek is on the route of Autumn muster.",
      "",
    ]

    id = here.operator.send(Server.tours.list())[0].id
    expect mail_after(() => here.replan(id, short, here.plan()))
      == ["", "", "Coolibah is on the route of Autumn muster."]
    confirm(here.ann, id)
    expect mail_after(() => confirm(here.bo, id)) == ["", "", ""]
    expect mail_after(() => here.ann.send(leaving(here.ann, id)))
      == ["", "A neighbor has left Autumn muster, so Bore Creek now pays $1,200.00.", ""]

    var delayed = here.plan()
    delayed.details.flies_on = march(22)
    expect mail_after(() => here.replan(id, here.plan(), delayed))
      == List.filled(3, Text("Autumn muster has new dates."))
    expect mail_after(() => here.operator.send(Server.planning.cancel(id, Seen.of(6))))
      == ["", "Autumn muster has been canceled. Bore Creek owes nothing for it.", ""]
  })
}

test "linking a rancher to a ranch sends no mail about its tours" with scenarios {
  play(() => {
    here = district()
    _ = here.open(here.short_plan())
    bore = here.operator.send(Server.ranches.page(here.bore)).details
    coolibah = here.operator.send(Server.ranches.page(here.coolibah)).details
    change = Edit.of(bore, RanchDetails { ..bore, rancher_id: coolibah.rancher_id })
    expect mail_after(() => {
      _ = here.operator.send(Server.ranches.update(here.bore, change))
    }) == ["", "", ""]
  })
}

// The mail that Ann, Bo and Cy each get because of `deeds`, if the relay is down until they're
// done.
fn late_mail_after(deeds: fn()) -> List<List<OutgoingCall>> {
  wait(1m)
  set_peer("smtp", :down, optional: true)
  since = checkpoint()
  deeds()
  set_peer("smtp", :ok, optional: true)
  wait(15m)
  ["ann", "bo", "cy"].map(name => since.outgoing_calls("MAIL {name}@example.com"))
}

fn first_lines(sent: [OutgoingCall]) -> List<Text> { sent.map(it => copy it.body.lines()[0]) }

test "a mail that's held up doesn't charge a ranch that has left meanwhile" with scenarios {
  play(() => {
    here = district()
    id = booked_tour(here, here.plan(), [here.ann, here.bo])
    sent = late_mail_after(() => {
      for rancher in [here.ann, here.bo] { rancher.send(leaving(rancher, id)) }
    })

    expect first_lines(sent[1]) == []
  })
}

test "a mail that's held up doesn't charge for a canceled tour, or invite anyone to it"
    with scenarios {
  play(() => {
    here = district()
    short = here.short_plan()
    id = booked_tour(here, short, [here.ann, here.bo])
    sent = late_mail_after(() => {
      here.ann.send(leaving(here.ann, id))
      here.replan(id, short, here.plan())
      here.operator.send(Server.planning.cancel(id, Seen.of(5)))
    })

    expect sent.map(it => first_lines(it))
      == [[], ["Autumn muster has been canceled. Bore Creek owes nothing for it."], []]
  })
}

test "a mail that's held up doesn't say that a share has gone up once it has fallen"
    with scenarios {
  play(() => {
    here = district()
    id = booked_tour(here, here.plan(), [here.ann, here.bo])
    sent = late_mail_after(() => {
      here.ann.send(leaving(here.ann, id))
      for rancher in [here.ann, here.cy] { confirm(rancher, id) }
    })

    // Bo confirmed at $840.
    expect sent[1].all(it => it.contains("now pays $680.00") and not it.contains("gone up"))
  })
}

pub type Rancher = Int where 0 <= it < 3
pub type Deed = joins_or_leaves(Rancher) | postpones | cancels

pub fn Deed.carry_out(self, here: District, id: Str) {
  page = here.operator.send(Server.tours.page(id))
  if page.summary.phase is :canceled { return }
  match self {
    :joins_or_leaves(at) => {
      rancher = [here.ann, here.bo, here.cy][at]
      if owed(here, id)[at] is not none {
        rancher.send(leaving(rancher, id))
      } else if rancher.send(Server.offers.on_tour(id))[0].has_joins_left {
        confirm(rancher, id)
      }
    }
    :postpones => {
      plan = here.operator.send(Server.planning.current(id))
      var later = copy plan
      later.details.flies_on = plan.details.flies_on.plus_days(1) else panic("that's a date")
      here.replan(id, plan, later)
    }
    :cancels => here.operator.send(Server.planning.cancel(id, Seen.of(page.revision else 0)))
  }
}

test "whatever happens while the relay is down, the mail then agrees with the tour's page" (
  deeds: [Deed; 4],
) with scenarios {
  set_time_limit(5m)
  play(() => {
    here = district()
    var id = "", has_risen = [false; 3]
    sent = late_mail_after(() => {
      id = booked_tour(here, here.plan(), [here.ann, here.bo, here.cy])
      for deed in deeds {
        before = owed(here, id)
        deed.carry_out(here, id)
        for at, now in owed(here, id) {
          if now is some(price) and price > (before[at] else price) { has_risen[at] = true }
        }
      }
    })

    shown = here.operator.send(Server.tours.page(id)).summary
    for at, price in owed(here, id) {
      prices_told = sent[at].filter(mail => mail.body.contains("$"))
      if price is some(share) {
        expect prices_told.all(mail => mail.body.contains(dollars(share)))
        expect prices_told.is_empty() != has_risen[at]
      } else {
        expect prices_told.is_empty()
      }

      for mail in sent[at] {
        expect if shown.phase is :canceled {
          mail.body.contains("has been canceled")
        } else {
          mail.body.contains("It flies on {shown.details.flies_on}.")
        }
      }
    }
  })
}

// Two ranches use up two days' joins, on either side of midnight.
test "ranchers who keep joining and leaving can't flood a neighbor with mail" with scenarios {
  play(() => {
    here = district()
    id = here.open(here.plan())
    confirm(here.bo, id)
    wait_until(1, 23h + 59m)
    since = checkpoint()
    for rancher in [here.ann, here.cy] { join_and_leave(rancher, id, 5) }
    wait_until(2)
    for rancher in [here.ann, here.cy] { join_and_leave(rancher, id, 5) }
    wait(1h)
    sent = first_lines(since.outgoing_calls("MAIL bo@example.com"))
    expect sent.size <= 7
    expect sent.last() == "A neighbor has left Autumn muster, so Bore Creek now pays $1,200.00."
  })
}

// A ranch has at most four neighbors to lose, so this is more than a tour needs.
test "each of six departures in a row is mailed at once" with scenarios {
  play(() => {
    here = district()
    id = here.open(here.plan())
    confirm(here.bo, id)
    for turn in 0..6 {
      rancher = [here.ann, here.cy][turn % 2]
      confirm(rancher, id)
      expect mail_after(() => rancher.send(leaving(rancher, id)))[1].contains("now pays $1,200.00")
    }
  })
}

// Each round of deeds is repeated for 20 minutes, which allows six mails at once and two more.
test "whatever is done over and over, mail is paced, and a rise is still told" (deeds: [Deed; 3])
    with scenarios {
  set_time_limit(5m)
  play(() => {
    here = district()
    id = booked_tour(here, here.plan(), [here.ann, here.bo, here.cy])
    wait(1m)
    since = checkpoint()
    var mails_at_last_rise: [Int?; 3] = [none; 3]
    for _ in 0..20 {
      for deed in deeds {
        (before, mails) = (owed(here, id), mail_counts(since, "now pays"))
        deed.carry_out(here, id)
        for at, now in owed(here, id) {
          if now is some(price) and price > (before[at] else price) {
            mails_at_last_rise[at] = mails[at]
          }

          // A ranch that leaves needn't hear of an earlier rise, and sees a new quote if it
          // returns.
          if now is none { mails_at_last_rise[at] = none }
        }
      }

      wait(1m)
    }

    expect (mail_counts(since, "now pays") + mail_counts(since, "new dates")).all(it => it <= 8)
    wait(15m)
    for at, mails in mail_counts(since, "now pays") {
      if mails_at_last_rise[at] is some(earlier) { expect mails > earlier }
    }
  })
}

// How many mails with these words Ann, Bo and Cy have each had.
fn mail_counts(since: Checkpoint, words: Str) -> List<Int> {
  ["ann", "bo", "cy"].map(name => {
    since.outgoing_calls("MAIL {name}@example.com").count(mail => mail.body.contains(words))
  })
}

// ## Limits

pub fn confirmed_at(ranch: Str, share: Str) -> Text {
  "{ranch} is confirmed on Autumn muster, and its share is {share}."
}

pub fn waiting(ranch: Str) -> Text {
  "{ranch} isn't on Autumn muster, and owes nothing. It's waiting, and will be confirmed if it can join within its limit."
}

const alder_is_out = "Alder Downs isn't on Autumn muster, and owes nothing. It's no longer waiting."
const alder_is_dropped = "Alder Downs has been taken off the route of Autumn muster, so it's no longer waiting, and owes nothing."
pub const alder_is_canceled = "Autumn muster has been canceled. Alder Downs owes nothing for it."

fn drop_alder(here: District, id: Str) {
  plan = here.operator.send(Server.planning.current(id))
  here.replan(id, plan, Plan { ..plan, route: [here.bore, here.coolibah] })
}

test "a rancher is mailed when their limit puts them on, and not for setting it" with scenarios {
  play(() => {
    here = district()
    id = here.open(here.plan())
    expect mail_after(() => limit_to(here.ann, id, 600)) == ["", "", ""]
    expect mail_after(() => limit_to(here.bo, id, 840))
      == [confirmed_at("Alder Downs", "$600.00"), confirmed_at("Bore Creek", "$840.00"), ""]
  })
}

test "ranches that come off are mailed that, and not a higher price" with scenarios {
  play(() => {
    here = district()
    id = here.open(here.plan())
    limit_to(here.ann, id, 560)
    limit_to(here.bo, id, 1000)
    confirm(here.cy, id)
    expect mail_after(() => here.cy.send(leaving(here.cy, id)))
      == [waiting("Alder Downs"), waiting("Bore Creek"), ""]
  })
}

test "a ranch that has stayed is mailed only its higher price" with scenarios {
  play(() => {
    here = district()
    id = booked_tour(here, here.crossed_plan(), [here.ann, here.bo])
    limit_to(here.bo, id, 1000)
    limit_to(here.cy, id, 720)
    expect mail_after(() => here.ann.send(leaving(here.ann, id))) == [
      "",
      "A neighbor has left Autumn muster, so Bore Creek now pays $960.00.",
      confirmed_at("Coolibah", "$480.00"),
    ]
  })
}

test "a wait that an operator ends is mailed, unless bookings had closed" with scenarios {
  play(() => {
    here = district()
    ids = List.filled_by(3, _ => here.open(here.plan()))
    for id in ids { limit_to(here.ann, id, 600) }
    day = each(15, 16)
    expect mail_after(() => wait_until(day)) == ["", "", ""]
    without_alder = Plan { ..dated(here.plan(), 18, 20), route: [here.bore] }
    told = [
      mail_after(() => here.replan(ids[0], here.plan(), dated(here.plan(), 18, 25)))[0],
      mail_after(() => here.replan(ids[1], here.plan(), without_alder))[0],
      mail_after(() => Deed.cancels.carry_out(here, ids[2]))[0],
    ]

    expect told
      == if day == 15 {
        [alder_is_out, alder_is_dropped, alder_is_canceled]
      } else {
        ["Autumn muster has new dates.", "", ""]
      }
  })
}

test "a mail about a limit that's held up says where the ranch stands by then" with scenarios {
  play(() => {
    here = district()
    id = here.open(here.plan())
    limit_to(here.ann, id, 600)
    sequel = each(0..6)
    wait_until(15, 23h)
    sent = late_mail_after(() => {
      confirm(here.bo, id)
      if sequel == 0 { confirm(here.cy, id) } else { here.bo.send(leaving(here.bo, id)) }
      if sequel == 2 { wait_until(16) }
      if sequel is 3 | 4 { drop_alder(here, id) }
      if sequel is 4 | 5 { Deed.cancels.carry_out(here, id) }
    })

    told: List<Text> = [
      confirmed_at("Alder Downs", "$560.00"),
      waiting("Alder Downs"),
      alder_is_out,
      alder_is_dropped,
      alder_is_canceled,
      alder_is_canceled,
    ]

    expect first_lines(sent[0]) == [told[sequel]]
  })
}

test "a neighbor who keeps moving a ranch on and off can't flood it with mail" with scenarios {
  play(() => {
    here = district()
    id = here.open(here.plan())
    limit_to(here.ann, id, 600)
    wait(1m)
    since = checkpoint()
    for _ in 0..5 {
      confirm(here.bo, id)
      wait(10s)
      here.bo.send(leaving(here.bo, id))
      wait(10s)
    }

    wait(1h)
    sent = first_lines(since.outgoing_calls("MAIL ann@example.com"))
    expect sent.size == 7 and sent.last() == waiting("Alder Downs")
  })
}
