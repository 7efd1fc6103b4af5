// How mail about a tour keeps its order and its pace, and reaches a relay that's slow, refuses it
// or is down.
import calls { Seen }
import server/scenarios { checkpoint, day, kill, start, wait }
import ./main { play }
import ./planning { Plan }
import ./tours
import ./helpers/bookings { booked_tour, confirm, join_and_leave, leaving, limit_to, owed }
import ./helpers/deeds { Deed }
import ./helpers/district { District, dated, district, wait_until }
import ./helpers/fake_relay { Mailboxes, Relay, play_with_relay }
import ./helpers/inboxes {
  alder_is_canceled, confirmed_at, first_line_after, first_lines, mail_counts, waiting,
}

with Relay = Mailboxes()

// The first line of each mail that the relay has accepted for this rancher since the last call.
fn told(name: Str) -> List<Text> { Relay.take_mail(name).map(text => copy text.lines()[0]) }

// Opens `plan()`, and lets its first mails go.
fn open_announced(here: District) -> Text {
  id = here.open(here.plan())
  wait(1m)
  for name in ["ann", "bo", "cy"] { expect told(name).size == 1 }
  id
}

// ## The order

test "a mail that the relay is slow over isn't overtaken by the next" with scenarios {
  play_with_relay(here => {
    id = open_announced(here)
    limit_to(here.ann, id, 900)
    Relay.delay_next("ann", 8s)
    confirm(here.bo, id)
    wait(2s)
    cancels = each(false, true)
    if cancels {
      here.operator.send(Server.planning.cancel(id, Seen.of(2)))
    } else {
      here.bo.send(leaving(here.bo, id))
    }

    wait(30s)
    expect told("ann") == [
      confirmed_at("Alder Downs", "$600.00"),
      if cancels { alder_is_canceled } else { waiting("Alder Downs") },
    ]
  })
}

test "mails of different kinds that are held up go in the order of their news" with scenarios {
  play_with_relay(here => {
    Relay.delay_next("ann", each(8s, 90s))
    id = here.open(here.plan())
    limit_to(here.ann, id, 900)
    for rancher in [here.bo, here.cy] { confirm(rancher, id) }
    here.replan(id, here.plan(), dated(here.plan(), 15, 25))
    here.cy.send(leaving(here.cy, id))
    wait(5m)
    expect told("ann") == [
      "Alder Downs is on the route of Autumn muster.",
      confirmed_at("Alder Downs", "$600.00"),
      "Autumn muster has new dates.",
      "A neighbor has left Autumn muster, so Alder Downs now pays $600.00.",
    ]
  })
}

// A try that takes over a minute is cut short, and made again later.
table Delay | time: Duration {
  no_delay  | 0s
  slow      | 8s
  slower    | 50s
  cut_short | 90s
}

const ranchers: List<Text> = ["ann", "bo", "cy"]

fn is_canceled(here: District, id: Str) -> Bool {
  here.operator.send(Server.tours.page(id)).summary.phase is :canceled
}

// Every mail gives the tour's name, so numbering that shows how new a mail's news is.
fn number_tour(here: District, id: Str, number: Int) {
  if is_canceled(here, id) { return }
  plan = here.operator.send(Server.planning.current(id))
  var renamed = copy plan
  renamed.details.title = "Muster #{number}#"
  here.replan(id, plan, renamed)
}

fn number_in(mail: Str) -> Int {
  number = mail.split('#').list().get(1) else return 0
  number.to_int() else panic("only a tour's number is between those signs")
}

test "whatever happens while the relay is slow, no ranch's older news follows its newer" (
  first_delay: Delay,
  steps: [(Deed, Delay); 6],
) with scenarios {
  set_time_limit(5m)
  play_with_relay(here => {
    for name in ranchers { Relay.delay_next(name, first_delay.time) }
    id = here.open(here.plan())
    limit_to(here.ann, id, 900)
    confirm(here.cy, id)
    for at, (deed, delay) in steps {
      wait(2s)
      number_tour(here, id, at + 1)
      for name in ranchers { Relay.delay_next(name, delay.time) }
      deed.carry_out(here, id)
    }

    wait(30m)
    for name in ranchers {
      mails = Relay.take_mail(name)
      numbers = mails.map(number_in)
      expect numbers == numbers.sorted()

      // A cancellation drops an invitation that hasn't gone yet.
      expect not mails.is_empty() or is_canceled(here, id)

      // That a ranch has been listed is its oldest news.
      expect mails.find_last_where(mail => mail.contains("is on the route")) is none | some(0)
    }
  })
}

// ## The pace

// Two ranches use up two days' joins, on either side of midnight.
test "ranchers who keep joining and leaving can't flood a neighbor with mail" with scenarios {
  play(() => {
    here = district()
    id = here.open(here.plan())
    confirm(here.bo, id)
    wait_until(1, 23h + 59m)
    since = checkpoint()
    for rancher in [here.ann, here.cy] { join_and_leave(rancher, id, 5) }
    wait_until(2)
    for rancher in [here.ann, here.cy] { join_and_leave(rancher, id, 5) }
    wait(1h)
    sent = first_lines(since.outgoing_calls("MAIL bo@example.com"))
    expect sent.size <= 7
    expect sent.last() == "A neighbor has left Autumn muster, so Bore Creek now pays $1,200.00."
  })
}

test "a neighbor who keeps moving a ranch on and off can't flood it with mail" with scenarios {
  play(() => {
    here = district()
    id = here.open(here.plan())
    limit_to(here.ann, id, 600)
    wait(1m)
    since = checkpoint()
    for _ in 0..5 {
      confirm(here.bo, id)
      wait(10s)
      here.bo.send(leaving(here.bo, id))
      wait(10s)
    }

    wait(1h)
    sent = first_lines(since.outgoing_calls("MAIL ann@example.com"))
    expect sent.size == 7 and sent.last() == waiting("Alder Downs")
  })
}

// A ranch has at most four neighbors to lose, so this is more than a tour needs.
test "each of six departures in a row is mailed at once" with scenarios {
  play(() => {
    here = district()
    id = here.open(here.plan())
    confirm(here.bo, id)
    for turn in 0..6 {
      rancher = [here.ann, here.cy][turn % 2]
      confirm(rancher, id)
      expect first_line_after(() => rancher.send(leaving(rancher, id)))[1]
        .contains("now pays $1,200.00")
    }
  })
}

// Each round of deeds is repeated for 20 minutes, which allows six mails at once and two more.
test "whatever is done over and over, mail is paced, and a rise is still told" (deeds: [Deed; 3])
    with scenarios {
  set_time_limit(5m)
  play(() => {
    here = district()
    id = booked_tour(here, here.plan(), here.ranchers())
    wait(1m)
    since = checkpoint()
    var mails_at_last_rise: [Int?; 3] = [none; 3]
    for _ in 0..20 {
      for deed in deeds {
        (before, mails) = (owed(here, id), mail_counts(since, "now pays"))
        deed.carry_out(here, id)
        for at, now in owed(here, id) {
          if now is some(price) and price > (before[at] else price) {
            mails_at_last_rise[at] = mails[at]
          }

          // A ranch that leaves needn't hear of an earlier rise, and sees a new quote if it
          // returns.
          if now is none { mails_at_last_rise[at] = none }
        }
      }

      wait(1m)
    }

    expect (mail_counts(since, "now pays") + mail_counts(since, "new dates")).all(it => it <= 8)
    wait(15m)
    for at, mails in mail_counts(since, "now pays") {
      if mails_at_last_rise[at] is some(earlier) { expect mails > earlier }
    }
  })
}

// ## Refusals and outages

type Trouble = mailbox_full | relay_down

fn Trouble.set(self, name: Str, is_on: Bool) {
  match self {
    :mailbox_full => Relay.set_full(name, is_on)
    :relay_down => Relay.set_down(is_on)
  }
}

// Alder Downs is confirmed by its limit while its mail can't go, and the server restarts.
fn confirm_unheard(here: District, trouble: Trouble) -> Text {
  id = open_announced(here)
  limit_to(here.ann, id, 600)
  trouble.set("ann", true)
  for rancher in [here.bo, here.cy] { confirm(rancher, id) }
  wait(1m)
  kill()
  start([])
  id
}

test "a mail goes once the relay will take it, with the figures of that time" with scenarios {
  set_time_limit(2m)
  play_with_relay(here => {
    trouble: Trouble = each(:mailbox_full, :relay_down)
    _ = confirm_unheard(here, trouble)
    wait(each(80h, 13 * day + 23h))
    trouble.set("ann", false)
    wait(6h)
    expect told("ann") == [confirmed_at("Alder Downs", "$560.00")]
  })
}

test "after 14 days it's given up, and the log says which mail that was" with scenarios {
  set_time_limit(2m)
  play_with_relay(here => {
    trouble: Trouble = each(:mailbox_full, :relay_down)
    id = confirm_unheard(here, trouble)
    wait(13 * day + 23h)
    since = checkpoint()
    wait(25h)
    expect since.log_lines().count(line => {
      line.contains("gave up") and line.contains(id) and line.contains(here.alder)
    }) == 1

    trouble.set("ann", false)
    wait(6h)
    expect told("ann") == []
  })
}

table Occasion | words: Str {
  listed       | "is on the route"
  higher_price | "now pays"
  new_dates    | "has new dates"
  canceled     | "has been canceled"
  put_on       | "is confirmed"
  wait_ended   | "ended its wait"
  dropped      | "taken off the route"
}

// Ann is mailed about this, and nothing else.
fn Occasion.happen(self, here: District, id: Str) {
  if self is :put_on | :wait_ended | :dropped {
    limit_to(here.ann, id, 600)
  } else {
    confirm(here.ann, id)
  }

  match self {
    :listed => _ = here.open(here.plan())
    :higher_price => join_and_leave(here.bo, id, 1)
    :new_dates | :wait_ended => Deed.postpones.carry_out(here, id)
    :canceled => Deed.cancels.carry_out(here, id)
    :put_on => confirm(here.bo, id)
    :dropped => here.replan(id, here.plan(), Plan { ..here.plan(), route: [here.bore] })
  }
}

// Two of these are less than 14 days.
type Hours = Int where 0 <= it < 7 * 24

test "no kind of mail is lost to any trouble of under 14 days, or holds up another ranch's" (
  occasion: Occasion,
  trouble: Trouble,
  before_restart: Hours,
  after_restart: Hours,
) with scenarios {
  set_time_limit(5m)
  play_with_relay(here => {
    id = open_announced(here)
    trouble.set("ann", true)
    occasion.happen(here, id)
    wait(before_restart * 1h + 1m)
    kill()
    start([])
    wait(after_restart * 1h)
    if trouble is :mailbox_full {
      _ = told("cy")
      _ = here.open(Plan { ..dated(here.plan(), 25, 26), route: [here.coolibah] })
      wait(1m)
      expect told("cy") == ["Coolibah is on the route of Autumn muster."]
    }

    trouble.set("ann", false)
    wait(6h)
    expect Relay.take_mail("ann").map(mail => mail.contains(occasion.words)) == [true]
  })
}
