// How mail about a tour reaches a relay that's slow, refuses it or is down.
import calls { Seen }
import server/scenarios { wait }
import ./booking { confirm, leaving, limit_to }
import ./fake_relay { Mailboxes, Relay, play_with_relay }
import ./planning { District }
import ./tour_mail { alder_is_canceled, confirmed_at, waiting }

with Relay = Mailboxes()

// The first line of each mail that the relay has accepted for this rancher since the last call.
fn told(name: Str) -> List<Text> { Relay.take_mail(name).map(text => copy text.lines()[0]) }

// Opens `plan()`, and lets its first mails go.
fn open_announced(here: District) -> Text {
  id = here.open(here.plan())
  wait(1m)
  for name in ["ann", "bo", "cy"] { expect told(name).size == 1 }
  id
}

// ## The order

test "a mail that the relay is slow over isn't overtaken by the next" with scenarios {
  play_with_relay(here => {
    id = open_announced(here)
    limit_to(here.ann, id, 900)
    Relay.delay_next("ann", 8s)
    confirm(here.bo, id)
    wait(2s)
    is_canceled = each(false, true)
    if is_canceled {
      here.operator.send(Server.planning.cancel(id, Seen.of(2)))
    } else {
      here.bo.send(leaving(here.bo, id))
    }

    wait(30s)
    expect told("ann") == [
      confirmed_at("Alder Downs", "$600.00"),
      if is_canceled { alder_is_canceled } else { waiting("Alder Downs") },
    ]
  })
}
