// Gets the mail about tours to the relay: in order, at a pace, and in spite of outages.
import error
import smtp
import server/jobs { Job, Queue }
import server/mail
import server/rate
import server/rules
import server/slots
import ./mail_settings { Mailer }
import ./mail_wording
import ./state { database }
import ./tour
import ./tour_mail { Alert, Alerts, News, Reason }

// Runs until the server stops. account_mail.send_links logs what's wrong with the settings.
pub fn send_queued() {
  mailer = mail_settings.mailer() catch _ { return }
  site_url = mail_settings.site_url() catch _ { return }

  // Any other setting gives up at a refusal, or starts counting afresh after a wait. So
  // `retry_or_give_up` decides.
  options = jobs.Options { give_up: :not_ever }
  Alerts {}.run_calls(
    database,
    :one_peer,
    job => send_in_turn(mailer, site_url, job),
    options: options,
  )
}

// ## The order

// For each ranch on each tour. A mail that's with the relay may no longer be in the queue.
const one_at_a_time = slots.Limit { name: "tour_alerts", max_per_key: 1 }

// A ranch's mails about one tour go oldest first, and each is written only once the relay has
// finished with the one before. So its older news never follows its newer.
fn send_in_turn(mailer: Mailer, site_url: Href, job: Job<Alert>) {
  alert = job.value
  had_turn = not is_behind_another(job)
    and slots.try_run(one_at_a_time, "{alert.tour_id}/{alert.ranch_id}", () => {
      send(mailer, site_url, job)
    }) is not none

  // Most waits are brief, but one behind an outage can last for days.
  if not had_turn {
    fail jobs.again_in((Clock.now() - job.added_at).clamp(1s, 1m))
  }
}

// Only a change can look up a job by its key. This one edits nothing.
fn is_behind_another(job: Job<Alert>) -> Bool {
  database.change(rules.no_caller(), (_, tx) => {
    Reason.all.any(reason => {
      Alerts {}.first_for(tx, Alert { ..job.value, reason }.key()) is some(other)
        and other.added_at < job.added_at
    })
  })
}

// ## One try

fn send(mailer: Mailer, site_url: Href, job: Job<Alert>) {
  news = tour_mail.news_now(job.value) else return
  keep_to_pace(job.value)
  link: Href = "{site_url}/tours/{job.value.tour_id}"
  message = mail_of(news, mailer.sender, link)
  verdict = with mail.Transport = mailer.relay { mail.try_send("", message) }
  jobs.require_sent(verdict) catch failure { fail retry_or_give_up(job, failure) }
}

// For each key. Ranches that keep joining and leaving mustn't flood the others.
const pace = rate.Rate { name: "tour_alerts", n: 6, per: 1h, burst: 6 }

fn keep_to_pace(alert: Alert) {
  if not rate.spend(pace, alert.key(), 1) { fail jobs.again_in(1m) }
}

fn mail_of(news: News, sender: smtp.Address, link: Href) -> smtp.Mail {
  address =
    smtp.Address.parse_international(news.email) else fail jobs.give_up(error.other("bad address"))
  smtp.Mail {
    sender: smtp.Mailbox { name: "", address: sender },
    to: [smtp.Mailbox { name: "", address }],
    subject: mail_wording.subject(news.reason),
    text: "{mail_wording.text(news, tour.today(Clock.now()))}\n\n{link}\n",
  }
}

const keep_trying_for = 14 * 24h

// The queue tries a job again after any failure but `give_up`.
fn retry_or_give_up(job: Job<Alert>, failure: error.Error) -> error.Error {
  if Clock.now() - job.added_at < keep_trying_for { return failure }
  jobs.give_up(error.with_context(failure, "mail {job.value.key()}"))
}
