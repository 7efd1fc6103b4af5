import calls { Seen }
import server/scenarios { Checkpoint, OutgoingCall, checkpoint, last_as_reply, set_peer, wait }
import ./booking { confirm, leaving }
import ./main { play }
import ./planning { Plan, district }
import ./tour { march }
import ./tours

// The first line of the mail that Ann, Bo and Cy each get because of `deed`, or "" if there's none.
fn mail_after(deed: fn()) -> List<Text> {
  wait(1m)
  since = checkpoint()
  deed()
  wait(1m)
  ["ann", "bo", "cy"].map(name => first_line(since, name))
}

fn first_line(since: Checkpoint, name: Str) -> Text {
  sent = since.outgoing_calls("MAIL {name}@example.com")
  expect sent.size <= 1
  if sent.is_empty() { "" } else { copy last_as_reply(sent).body.lines()[0] }
}

test "ranchers are mailed when they're listed, and about changes once they've confirmed"
    with scenarios {
  play(() => {
    here = district()
    short = Plan { ..here.plan(), route: [here.alder, here.bore] }
    expect mail_after(() => { _ = here.open(short) }) == [
      "Alder Downs is on the route of Autumn muster.",
      "Bore Creek is on the route of Autumn muster.",
      "",
    ]

    id = here.operator.send(Server.tours.list())[0].id
    expect mail_after(() => here.replan(id, short, here.plan()))
      == ["", "", "Coolibah is on the route of Autumn muster."]
    confirm(here.ann, id)
    expect mail_after(() => confirm(here.bo, id)) == ["", "", ""]
    expect mail_after(() => here.ann.send(leaving(here.ann, id)))
      == ["", "A neighbor has left Autumn muster, so Bore Creek now pays $1,200.00.", ""]

    var delayed = here.plan()
    delayed.details.flies_on = march(22)
    expect mail_after(() => here.replan(id, here.plan(), delayed))
      == ["", "Autumn muster has new dates.", ""]
    expect mail_after(() => here.operator.send(Server.planning.cancel(id, Seen.of(6))))
      == ["", "Autumn muster has been canceled. Bore Creek owes nothing for it.", ""]
  })
}

// The mail that Ann, Bo and Cy each get because of `deeds`, if the relay is down until they're
// done.
fn late_mail_after(deeds: fn()) -> List<List<OutgoingCall>> {
  wait(1m)
  set_peer("smtp", :down, optional: true)
  since = checkpoint()
  deeds()
  set_peer("smtp", :ok, optional: true)
  wait(15m)
  ["ann", "bo", "cy"].map(name => since.outgoing_calls("MAIL {name}@example.com"))
}

fn first_lines(sent: [OutgoingCall]) -> List<Text> { sent.map(it => copy it.body.lines()[0]) }

test "a mail that's held up doesn't charge a ranch that has left meanwhile" with scenarios {
  play(() => {
    here = district()
    id = here.open(here.plan())
    for rancher in [here.ann, here.bo] { confirm(rancher, id) }
    sent = late_mail_after(() => {
      for rancher in [here.ann, here.bo] { rancher.send(leaving(rancher, id)) }
    })

    expect first_lines(sent[1]) == []
  })
}

test "a mail that's held up doesn't charge for a canceled tour, or invite anyone to it"
    with scenarios {
  play(() => {
    here = district()
    short = Plan { ..here.plan(), route: [here.alder, here.bore] }
    id = here.open(short)
    for rancher in [here.ann, here.bo] { confirm(rancher, id) }
    sent = late_mail_after(() => {
      here.ann.send(leaving(here.ann, id))
      here.replan(id, short, here.plan())
      here.operator.send(Server.planning.cancel(id, Seen.of(5)))
    })

    expect sent.map(it => first_lines(it))
      == [[], ["Autumn muster has been canceled. Bore Creek owes nothing for it."], []]
  })
}

test "a mail that's held up doesn't say that a share has gone up once it has fallen"
    with scenarios {
  play(() => {
    here = district()
    id = here.open(here.plan())
    for rancher in [here.ann, here.bo] { confirm(rancher, id) }
    sent = late_mail_after(() => {
      here.ann.send(leaving(here.ann, id))
      for rancher in [here.ann, here.cy] { confirm(rancher, id) }
    })

    // Bo confirmed at $840.
    expect sent[1].all(it => it.contains("now pays $680.00") and not it.contains("gone up"))
  })
}
