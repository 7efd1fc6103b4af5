import calls { Seen }
import server/scenarios { checkpoint, wait }
import ../share/units { dollars }
import ./main { play }
import ./people
import ./planning { Plan }
import ./tours
import ./helpers/bookings { booked_tour, confirm, leaving, limit_to, owed }
import ./helpers/deeds { Deed }
import ./helpers/district { District, dated, district, wait_until }
import ./helpers/inboxes {
  alder_is_canceled, alder_is_dropped, alder_is_out, confirmed_at, first_line_after, first_lines,
  late_mail_after, mail_since, waiting,
}
import ./helpers/samples { march }

test "ranchers are mailed when they're listed or the dates change, and about the rest once they've confirmed"
    with scenarios {
  play(() => {
    here = district()
    short = here.short_plan()
    expect first_line_after(() => { _ = here.open(short) }) == [
      "Alder Downs is on the route of Autumn muster.",
      "Bore Creek is on the route of Autumn muster.",
      "",
    ]

    id = here.operator.send(Server.tours.list())[0].id
    expect first_line_after(() => here.replan(id, short, here.plan()))
      == ["", "", "Coolibah is on the route of Autumn muster."]
    confirm(here.ann, id)
    expect first_line_after(() => confirm(here.bo, id)) == ["", "", ""]
    expect first_line_after(() => here.ann.send(leaving(here.ann, id)))
      == ["", "A neighbor has left Autumn muster, so Bore Creek now pays $1,200.00.", ""]

    var delayed = here.plan()
    delayed.details.flies_on = march(22)
    expect first_line_after(() => here.replan(id, here.plan(), delayed))
      == List.filled(3, Text("Autumn muster has new dates."))
    expect first_line_after(() => here.operator.send(Server.planning.cancel(id, Seen.of(6))))
      == ["", "Autumn muster has been canceled. Bore Creek owes nothing for it.", ""]
  })
}

test "linking a rancher to a ranch sends no mail about its tours" with scenarios {
  play(() => {
    here = district()
    _ = here.open(here.short_plan())
    cy_id = here.rancher_id(here.coolibah)
    expect first_line_after(() => here.edit_ranch(here.bore, it => { it.rancher_id = cy_id }))
      == ["", "", ""]
  })
}

test "a ranch that has no rancher, or a disabled one, isn't mailed then or later" with scenarios {
  play(() => {
    here = district()
    id = here.open(here.plan())
    wait(1m)
    (since, bo_id) = (checkpoint(), here.rancher_id(here.bore))
    here.operator.send(Server.people.set_disabled(bo_id, true))
    here.edit_ranch(here.coolibah, it => { it.rancher_id = none })
    here.replan(id, here.plan(), dated(here.plan(), 15, 25))
    wait(1m)
    here.operator.send(Server.people.set_disabled(bo_id, false))
    wait(6h)
    expect mail_since(since).map(first_lines) == [["Autumn muster has new dates."], [], []]
  })
}

test "a mail that's held up goes to whoever is the ranch's rancher by then" with scenarios {
  play(() => {
    here = district()
    id = here.open(here.plan())
    limit_to(here.ann, id, 600)
    sent = late_mail_after(() => {
      confirm(here.bo, id)
      here.edit_ranch(here.alder, it => { it.rancher_id = here.rancher_id(here.coolibah) })
    })

    expect sent.map(first_lines) == [[], [], [confirmed_at("Alder Downs", "$600.00")]]
  })
}

test "a mail that's held up doesn't charge a ranch that has left meanwhile" with scenarios {
  play(() => {
    here = district()
    id = booked_tour(here, here.plan(), [here.ann, here.bo])
    sent = late_mail_after(() => {
      for rancher in [here.ann, here.bo] { rancher.send(leaving(rancher, id)) }
    })

    expect first_lines(sent[1]) == []
  })
}

test "a mail that's held up doesn't charge for a canceled tour, or invite anyone to it"
    with scenarios {
  play(() => {
    here = district()
    short = here.short_plan()
    id = booked_tour(here, short, [here.ann, here.bo])
    sent = late_mail_after(() => {
      here.ann.send(leaving(here.ann, id))
      here.replan(id, short, here.plan())
      here.operator.send(Server.planning.cancel(id, Seen.of(5)))
    })

    expect sent.map(it => first_lines(it))
      == [[], ["Autumn muster has been canceled. Bore Creek owes nothing for it."], []]
  })
}

test "a mail that's held up doesn't say that a share has gone up once it has fallen"
    with scenarios {
  play(() => {
    here = district()
    id = booked_tour(here, here.plan(), [here.ann, here.bo])
    sent = late_mail_after(() => {
      here.ann.send(leaving(here.ann, id))
      for rancher in [here.ann, here.cy] { confirm(rancher, id) }
    })

    // Bo confirmed at $840.
    expect sent[1].all(it => it.contains("now pays $680.00") and not it.contains("gone up"))
  })
}

test "whatever happens while the relay is down, the mail then agrees with the tour's page" (
  deeds: [Deed; 4],
) with scenarios {
  set_time_limit(5m)
  play(() => {
    here = district()
    var id = "", has_risen = [false; 3]
    sent = late_mail_after(() => {
      id = booked_tour(here, here.plan(), here.ranchers())
      for deed in deeds {
        before = owed(here, id)
        deed.carry_out(here, id)
        for at, now in owed(here, id) {
          if now is some(price) and price > (before[at] else price) { has_risen[at] = true }
        }
      }
    })

    shown = here.operator.send(Server.tours.page(id)).summary
    for at, price in owed(here, id) {
      prices_told = sent[at].filter(mail => mail.body.contains("$"))
      if price is some(share) {
        expect prices_told.all(mail => mail.body.contains(dollars(share)))
        expect prices_told.is_empty() != has_risen[at]
      } else {
        expect prices_told.is_empty()
      }

      for mail in sent[at] {
        expect if shown.phase is :canceled {
          mail.body.contains("has been canceled")
        } else {
          mail.body.contains("It flies on {shown.details.flies_on}.")
        }
      }
    }
  })
}

// ## Limits

fn drop_alder(here: District, id: Str) {
  plan = here.operator.send(Server.planning.current(id))
  here.replan(id, plan, Plan { ..plan, route: [here.bore, here.coolibah] })
}

test "a rancher is mailed when their limit puts them on, and not for setting it" with scenarios {
  play(() => {
    here = district()
    id = here.open(here.plan())
    expect first_line_after(() => limit_to(here.ann, id, 600)) == ["", "", ""]
    expect first_line_after(() => limit_to(here.bo, id, 840))
      == [confirmed_at("Alder Downs", "$600.00"), confirmed_at("Bore Creek", "$840.00"), ""]
  })
}

test "ranches that come off are mailed that, and not a higher price" with scenarios {
  play(() => {
    here = district()
    id = here.open(here.plan())
    limit_to(here.ann, id, 560)
    limit_to(here.bo, id, 1000)
    confirm(here.cy, id)
    expect first_line_after(() => here.cy.send(leaving(here.cy, id)))
      == [waiting("Alder Downs"), waiting("Bore Creek"), ""]
  })
}

test "a ranch that has stayed is mailed only its higher price" with scenarios {
  play(() => {
    here = district()
    id = booked_tour(here, here.crossed_plan(), [here.ann, here.bo])
    limit_to(here.bo, id, 1000)
    limit_to(here.cy, id, 720)
    expect first_line_after(() => here.ann.send(leaving(here.ann, id))) == [
      "",
      "A neighbor has left Autumn muster, so Bore Creek now pays $960.00.",
      confirmed_at("Coolibah", "$480.00"),
    ]
  })
}

test "a wait that an operator ends is mailed, unless bookings had closed" with scenarios {
  play(() => {
    here = district()
    ids = List.filled_by(3, _ => here.open(here.plan()))
    for id in ids { limit_to(here.ann, id, 600) }
    day = each(15, 16)
    expect first_line_after(() => wait_until(day)) == ["", "", ""]
    without_alder = Plan { ..dated(here.plan(), 18, 20), route: [here.bore] }
    told = [
      first_line_after(() => here.replan(ids[0], here.plan(), dated(here.plan(), 18, 25)))[0],
      first_line_after(() => here.replan(ids[1], here.plan(), without_alder))[0],
      first_line_after(() => Deed.cancels.carry_out(here, ids[2]))[0],
    ]

    expect told
      == if day == 15 {
        [alder_is_out, alder_is_dropped, alder_is_canceled]
      } else {
        ["Autumn muster has new dates.", "", ""]
      }
  })
}

test "a mail about a limit that's held up says where the ranch stands by then" with scenarios {
  play(() => {
    here = district()
    id = here.open(here.plan())
    limit_to(here.ann, id, 600)
    sequel = each(0..6)
    wait_until(15, 23h)
    sent = late_mail_after(() => {
      confirm(here.bo, id)
      if sequel == 0 { confirm(here.cy, id) } else { here.bo.send(leaving(here.bo, id)) }
      if sequel == 2 { wait_until(16) }
      if sequel is 3 | 4 { drop_alder(here, id) }
      if sequel is 4 | 5 { Deed.cancels.carry_out(here, id) }
    })

    told: List<Text> = [
      confirmed_at("Alder Downs", "$560.00"),
      waiting("Alder Downs"),
      alder_is_out,
      alder_is_dropped,
      alder_is_canceled,
      alder_is_canceled,
    ]

    expect first_lines(sent[0]) == [told[sequel]]
  })
}

test "each kind of mail has its own subject, and ends with a link to the tour" with scenarios {
  play(() => {
    here = district()
    since = checkpoint()
    id = here.open(here.plan())
    limit_to(here.ann, id, 600)
    limit_to(here.cy, id, 1)
    wait(1m)
    confirm(here.bo, id)
    wait(1m)
    here.ann.send(leaving(here.ann, id))
    wait(1m)
    here.replan(id, here.plan(), dated(here.plan(), 15, 25))
    wait(1m)
    Deed.cancels.carry_out(here, id)
    wait(1m)

    mails = mail_since(since)
    (quoted, moved) = ("Your ranch has a helicopter quote", "Your helicopter tour has new dates")
    expect mails.map(sent => sent.map(it => it.header("Subject"))) == [
      [quoted, "Your place on a helicopter tour has changed", moved],
      [
        quoted,
        "A neighbor has left, so check your share of a helicopter tour",
        moved,
        "Your helicopter tour has been canceled",
      ],
      [quoted, "A helicopter tour that you were waiting for has a new flying day"],
    ]

    link: Text = "https://app.example/tours/{id}"
    expect mails.all(sent => sent.all(it => it.body.trim().ends_with("\n\n{link}")))
  })
}
