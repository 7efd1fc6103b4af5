import calls { Seen }
import server/scenarios { Checkpoint, checkpoint, last_as_reply, wait }
import ./booking { confirm, leaving }
import ./main { play }
import ./planning { Plan, district }
import ./tour { march }
import ./tours

// The first line of the mail that Ann, Bo and Cy each get because of `deed`, or "" if there's none.
fn mail_after(deed: fn()) -> List<Text> {
  wait(1m)
  since = checkpoint()
  deed()
  wait(1m)
  ["ann", "bo", "cy"].map(name => first_line(since, name))
}

fn first_line(since: Checkpoint, name: Str) -> Text {
  sent = since.outgoing_calls("MAIL {name}@example.com")
  expect sent.size <= 1
  if sent.is_empty() { "" } else { copy last_as_reply(sent).body.lines()[0] }
}

test "ranchers are mailed when they're listed, and about changes once they've confirmed"
    with scenarios {
  play(() => {
    here = district()
    short = Plan { ..here.plan(), route: [here.alder, here.bore] }
    expect mail_after(() => { _ = here.open(short) }) == [
      "Alder Downs is on the route of Autumn muster.",
      "Bore Creek is on the route of Autumn muster.",
      "",
    ]

    id = here.operator.send(Server.tours.list())[0].id
    expect mail_after(() => here.replan(id, short, here.plan()))
      == ["", "", "Coolibah is on the route of Autumn muster."]
    confirm(here.ann, id)
    expect mail_after(() => confirm(here.bo, id)) == ["", "", ""]
    expect mail_after(() => here.ann.send(leaving(here.ann, id)))
      == ["", "A neighbor has left Autumn muster, so Bore Creek now pays $1,200.00.", ""]

    var delayed = here.plan()
    delayed.details.flies_on = march(22)
    expect mail_after(() => here.replan(id, here.plan(), delayed))
      == ["", "Autumn muster has new dates.", ""]
    expect mail_after(() => here.operator.send(Server.planning.cancel(id, Seen.of(6))))
      == ["", "Autumn muster has been canceled. Bore Creek owes nothing for it.", ""]
  })
}
