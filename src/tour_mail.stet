// Mail to a rancher when a tour needs their attention, since nobody watches the page all day.
import error
import json { Json }
import smtp
import time { Date }
import server/backend { Tx }
import server/jobs { Job }
import server/mail
import server/rate
import server/rules
import server/slots
import ../share/units { dollars }
import ./chart { Stop }
import ./mail_settings { Mailer }
import ./state { database }
import ./tour { Details, Tour }
import ./tour_rules

// `new_standing` is for a ranch that its limit has moved, or that was dropped while it waited.
// `wait_outdated` is for one whose wait was ended by a new flying day.
type Reason = listed | price_rose | rescheduled | canceled | new_standing | wait_outdated

Reason is Json

// An outage can hold this up. So the address and the figures are looked up when it's sent, and so
// is whether it still applies.
data Alert { tour_id: Text, ranch_id: Text, reason: Reason }

Alert is Json { is_saved = true }

// Alerts with the same key would give the same mail.
fn Alert.key(self) -> Text { "{@tour_id}/{@ranch_id}/{@reason.name}" }

// For each key. Ranches that keep joining and leaving mustn't flood the others.
const pace = rate.Rate { name: "tour_alerts", n: 6, per: 1h, burst: 6 }

const keep_trying_for = 14 * 24h

data Alerts {}

Alerts is jobs.Queue {
  name = "tour_alerts"
  Value = Alert
}

// Queues the mail that a change to a tour calls for. `was` is none for a new tour.
pub fn announce(edit tx: Tx, tour_id: Str, was: Tour?, now: Tour) {
  day = tour.today(tx.now)
  for stop in now.stops() {
    reason = reason_to_write(was, now, stop, day) else continue
    queue(edit tx, Alert { tour_id, ranch_id: now.route[stop], reason })
  }

  earlier = was else return
  for stop in earlier.stops() {
    ranch_id = earlier.route[stop]
    if earlier.is_waiting(stop, day) and not now.route.has(ranch_id) {
      queue(edit tx, Alert { tour_id, ranch_id, reason: :new_standing })
    }
  }
}

// A cancellation takes the place of whatever else that ranch was to be told.
fn queue(edit tx: Tx, alert: Alert) {
  for reason in Reason.all {
    if reason == alert.reason or alert.reason is :canceled {
      Alerts {}.remove_for(edit tx, Alert { ..alert, reason }.key())
    }
  }

  Alerts {}.add(edit tx, alert.key(), alert)
}

fn reason_to_write(earlier: Tour?, now: Tour, stop: Stop, day: Date) -> Reason? {
  // Each of these mails gives the dates.
  claim if earlier is some(saved)
      and now.details.closes_on < now.details.flies_on
      and now.details.dates() != saved.details.in_force().dates()
      and not now.is_canceled {
    result is some(:listed | :rescheduled | :new_standing | :wait_outdated)
  }

  was = earlier else return :listed
  old_stop = was.stop_of(now.route[stop]) else return :listed

  // A ranch that has joined or left by hand has no limit.
  if now.has_confirmed(stop) != was.has_confirmed(old_stop) and now.limit(stop, day) is not none {
    return :new_standing
  }

  if was.is_waiting(old_stop, day) {
    if now.is_canceled { return :canceled }
    if now.details.flies_on != was.details.flies_on { return :wait_outdated }
  }

  if not tour_rules.keeps_dates(was, now) { return :rescheduled }
  if not now.has_confirmed(stop) { return none }
  if now.is_canceled { return :canceled }
  if was.has_confirmed(old_stop) and now.shares()[stop] > was.shares()[old_stop] {
    :price_rose
  } else {
    none
  }
}

// Runs until the server stops. account_mail.send_links logs what's wrong with the settings.
pub fn send_queued() {
  mailer = mail_settings.mailer() catch _ { return }
  site_url = mail_settings.site_url() catch _ { return }

  // Any other setting gives up at a refusal, or starts counting afresh after a wait. So `send`
  // decides.
  options = jobs.Options { give_up: :not_ever }
  Alerts {}.run_calls(
    database,
    :one_peer,
    job => send_in_turn(mailer, site_url, job),
    options: options,
  )
}

// For each ranch on each tour. A mail that's with the relay may no longer be in the queue.
const one_at_a_time = slots.Limit { name: "tour_alerts", max_per_key: 1 }

// A ranch's mails about one tour go oldest first, and each is written only once the relay has
// finished with the one before. So its older news never follows its newer.
fn send_in_turn(mailer: Mailer, site_url: Href, job: Job<Alert>) {
  alert = job.value
  had_turn = not is_behind_another(job)
    and slots.try_run(one_at_a_time, "{alert.tour_id}/{alert.ranch_id}", () => {
      send(mailer, site_url, job)
    }) is not none

  // Most waits are brief, but one behind an outage can last for days.
  if not had_turn {
    fail jobs.again_in((Clock.now() - job.added_at).clamp(1s, 1m))
  }
}

// Only a change can look up a job by its key. This one edits nothing.
fn is_behind_another(job: Job<Alert>) -> Bool {
  database.change(rules.no_caller(), (_, tx) => {
    Reason.all.any(reason => {
      Alerts {}.first_for(tx, Alert { ..job.value, reason }.key()) is some(other)
        and other.added_at < job.added_at
    })
  })
}

// Sends nothing if the ranch has no rancher who can sign in.
fn send(mailer: Mailer, site_url: Href, job: Job<Alert>) {
  alert = job.value
  about = database.state().tours.get(alert.tour_id) else return
  stop = about.stop_of(alert.ranch_id)
  reason = reason_now(alert.reason, about, stop) else return
  ranch = database.state().ranches.get(alert.ranch_id) else return
  rancher = database.members().get(ranch.rancher_id else return) else return
  if rancher.disabled { return }
  if not rate.spend(pace, alert.key(), 1) { fail jobs.again_in(1m) }

  address = smtp.Address.parse_international(rancher.name)
    else fail jobs.give_up(error.other("bad address"))
  link: Href = "{site_url}/tours/{alert.tour_id}"
  message = smtp.Mail {
    sender: smtp.Mailbox { name: "", address: mailer.sender },
    to: [smtp.Mailbox { name: "", address }],
    subject: subject(reason),
    text: "{news(reason, about, stop, ranch.name, tour.today(Clock.now()))}\n\n{link}\n",
  }

  verdict = with mail.Transport = mailer.relay { mail.try_send("", message) }
  jobs.require_sent(verdict) catch failure {
    if Clock.now() - job.added_at < keep_trying_for { fail failure }
    fail jobs.give_up(error.with_context(failure, "mail {alert.key()}"))
  }
}

// What's left to say by the time that a mail is sent. `stop` is none if the ranch has been dropped.
fn reason_now(queued: Reason, about: Tour, stop: Stop?) -> Reason? {
  still_applies = match queued {
    :new_standing | :wait_outdated => return if about.is_canceled { :canceled } else { queued }
    :listed | :rescheduled => not about.is_canceled and stop is not none
    :price_rose => not about.is_canceled and about.has_confirmed(try stop)
    :canceled => true
  }

  if still_applies { queued } else { none }
}

// A share that rose may have fallen again by the time that its mail is sent.
table subject(reason: Reason) -> Str {
  :listed        => "Your ranch has a helicopter quote"
  :price_rose    => "A neighbor has left, so check your share of a helicopter tour"
  :rescheduled   => "Your helicopter tour has new dates"
  :canceled      => "Your helicopter tour has been canceled"
  :new_standing  => "Your place on a helicopter tour has changed"
  :wait_outdated => "A helicopter tour that you were waiting for has a new flying day"
}

fn news(reason: Reason, about: Tour, listed_at: Stop?, ranch: Str, day: Date) -> Text {
  Details { title, flies_on, closes_on, .. } = about.details.in_force()
  canceled = "{title} has been canceled. {ranch} owes nothing for it."
  stop = listed_at else {
    if reason is :canceled { return canceled }
    return "{ranch} has been taken off the route of {title}, so it's no longer waiting, and owes nothing."
  }

  dates = "It flies on {flies_on}. You can join or leave through {closes_on}."
  match reason {
    :listed => "{ranch} is on the route of {title}.\n{dates}"
    :price_rose => "A neighbor has left {title}, so {ranch} now pays {dollars(about.quote(stop).price)}.\n{dates}"
    :rescheduled if about.has_confirmed(stop) => "{title} has new dates.\n{dates}"
    :rescheduled =>
      "{title} has new dates.\n{dates}\n{standing(about, stop, ranch, day, has_waited: false)}"
    :canceled => canceled
    :new_standing => "{standing(about, stop, ranch, day)}\n{dates}"
    :wait_outdated => "{standing(about, stop, ranch, day)}\nA new flying day ended its wait, and removed the limit that it had then.\n{dates}"
  }
}

// `has_waited` is false if the ranch may never have.
fn standing(about: Tour, stop: Stop, ranch: Str, day: Date, has_waited: Bool = true) -> Text {
  title = about.details.title
  if about.has_confirmed(stop) {
    "{ranch} is confirmed on {title}, and its share is {dollars(about.quote(stop).price)}."
  } else if about.is_waiting(stop, day) {
    "{ranch} isn't on {title}, and owes nothing. It's waiting, and will be confirmed if it can join within its limit."
  } else if has_waited {
    "{ranch} isn't on {title}, and owes nothing. It's no longer waiting."
  } else {
    "{ranch} isn't on {title}, and owes nothing. It isn't waiting."
  }
}
