// Who is mailed when a tour needs their attention, since nobody watches the page all day.
// mail_delivery.stet sends that mail, and mail_wording.stet words it.
import json { Json }
import time { Date }
import server/backend { Tx }
import server/jobs
import ./chart { Stop }
import ./state { database }
import ./tour { Tour }
import ./tour_rules

// `new_standing` is for a ranch that its limit has moved, or that was dropped while it waited.
// `wait_outdated` is for one whose wait was ended by a new flying day.
pub type Reason = listed | price_rose | rescheduled | canceled | new_standing | wait_outdated

pub Reason is Json

// An outage can hold this up. So the address and the figures are looked up when it's sent, and so
// is whether it still applies.
pub data Alert { tour_id: Text, ranch_id: Text, reason: Reason }

pub Alert is Json { is_saved = true }

// Alerts with the same key would give the same mail.
pub fn Alert.key(self) -> Text { "{@tour_id}/{@ranch_id}/{@reason.name}" }

pub data Alerts {}

pub Alerts is jobs.Queue {
  name = "tour_alerts"
  Value = Alert
}

// ## When a tour changes

// Queues the mail that a change to a tour calls for. `was` is none for a new tour.
pub fn announce(edit tx: Tx, tour_id: Str, was: Tour?, now: Tour) {
  day = tour.today(tx.now)
  for stop in now.stops() {
    reason = reason_to_write(was, now, stop, day) else continue
    queue(edit tx, Alert { tour_id, ranch_id: now.route[stop], reason })
  }

  earlier = was else return
  for stop in earlier.stops() {
    ranch_id = earlier.route[stop]
    if earlier.is_waiting(stop, day) and not now.route.has(ranch_id) {
      queue(edit tx, Alert { tour_id, ranch_id, reason: :new_standing })
    }
  }
}

// A cancellation takes the place of whatever else that ranch was to be told.
fn queue(edit tx: Tx, alert: Alert) {
  for reason in Reason.all {
    if reason == alert.reason or alert.reason is :canceled {
      Alerts {}.remove_for(edit tx, Alert { ..alert, reason }.key())
    }
  }

  Alerts {}.add(edit tx, alert.key(), alert)
}

fn reason_to_write(earlier: Tour?, now: Tour, stop: Stop, day: Date) -> Reason? {
  // Each of these mails gives the dates.
  claim if earlier is some(saved)
      and now.details.closes_on < now.details.flies_on
      and now.details.dates() != saved.details.in_force().dates()
      and not now.is_canceled {
    result is some(:listed | :rescheduled | :new_standing | :wait_outdated)
  }

  was = earlier else return :listed
  old_stop = was.stop_of(now.route[stop]) else return :listed

  // A ranch that has joined or left by hand has no limit.
  if now.has_confirmed(stop) != was.has_confirmed(old_stop) and now.limit(stop, day) is not none {
    return :new_standing
  }

  if was.is_waiting(old_stop, day) {
    if now.is_canceled { return :canceled }
    if now.details.flies_on != was.details.flies_on { return :wait_outdated }
  }

  if not tour_rules.keeps_dates(was, now) { return :rescheduled }
  if not now.has_confirmed(stop) { return none }
  if now.is_canceled { return :canceled }
  if was.has_confirmed(old_stop) and now.shares()[stop] > was.shares()[old_stop] {
    :price_rose
  } else {
    none
  }
}

// ## When its mail is sent

// What there is to tell, and to whom. `stop` is none if the ranch has been dropped.
pub data News { reason: Reason, about: Tour, stop: Stop?, ranch: Text, email: Text }

// Gives none if the alert no longer applies, or the ranch has no rancher who can sign in.
pub fn news_now(alert: Alert) -> News? {
  about = try database.state().tours.get(alert.tour_id)
  stop = about.stop_of(alert.ranch_id)
  reason = try reason_now(alert.reason, about, stop)
  ranch = try database.state().ranches.get(alert.ranch_id)
  rancher = try database.members().get(try ranch.rancher_id)
  if rancher.disabled { return none }
  News { reason, about, stop, ranch: ranch.name, email: rancher.name }
}

fn reason_now(queued: Reason, about: Tour, stop: Stop?) -> Reason? {
  still_applies = match queued {
    :new_standing | :wait_outdated => return if about.is_canceled { :canceled } else { queued }
    :listed | :rescheduled => not about.is_canceled and stop is not none
    :price_rose => not about.is_canceled and about.has_confirmed(try stop)
    :canceled => true
  }

  if still_applies { queued } else { none }
}
