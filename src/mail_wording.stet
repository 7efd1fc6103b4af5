// What a mail about a tour says.
import time { Date }
import ../share/units { dollars }
import ./chart { Stop }
import ./tour { Details }
import ./tour_mail { News, Reason }

// A share that rose may have fallen again by the time that its mail is sent.
pub table subject(reason: Reason) -> Str {
  :listed        => "Your ranch has a helicopter quote"
  :price_rose    => "A neighbor has left, so check your share of a helicopter tour"
  :rescheduled   => "Your helicopter tour has new dates"
  :canceled      => "Your helicopter tour has been canceled"
  :new_standing  => "Your place on a helicopter tour has changed"
  :wait_outdated => "A helicopter tour that you were waiting for has a new flying day"
}

pub fn text(news: News, day: Date) -> Text {
  News { about, ranch, .. } = news
  Details { title, flies_on, closes_on, .. } = about.details.in_force()
  dates = "It flies on {flies_on}. You can join or leave through {closes_on}."
  match (news.reason, news.stop) {
    (:canceled, _) => "{title} has been canceled. {ranch} owes nothing for it."
    (_, none) => "{ranch} has been taken off the route of {title}, so it's no longer waiting, and owes nothing."
    (:listed, _) => "{ranch} is on the route of {title}.\n{dates}"
    (:price_rose, some(stop)) => "A neighbor has left {title}, so {ranch} now pays {dollars(about.quote(stop).price)}.\n{dates}"
    (:rescheduled, some(stop)) => "{title} has new dates.\n{dates}{reminder(news, stop, day)}"
    (:new_standing, some(stop)) => "{outcome_of_limit(news, stop, day)}\n{dates}"
    (:wait_outdated, some(stop)) => "{outcome_of_limit(news, stop, day)}\nA new flying day ended its wait, and removed the limit that it had then.\n{dates}"
  }
}

// A last line for a ranch that isn't confirmed, and may never have had a limit.
fn reminder(news: News, stop: Stop, day: Date) -> Text {
  if news.about.has_confirmed(stop) { return "" }
  wait = if news.about.is_waiting(stop, day) { still_waiting } else { "It isn't waiting." }
  "\n{not_on_tour(news)} {wait}"
}

// Where a ranch that has had a limit is by now.
fn outcome_of_limit(news: News, stop: Stop, day: Date) -> Text {
  News { about, ranch, .. } = news
  if about.has_confirmed(stop) {
    share = dollars(about.quote(stop).price)
    return "{ranch} is confirmed on {about.details.title}, and its share is {share}."
  }

  wait = if about.is_waiting(stop, day) { still_waiting } else { "It's no longer waiting." }
  "{not_on_tour(news)} {wait}"
}

fn not_on_tour(news: News) -> Text {
  "{news.ranch} isn't on {news.about.details.title}, and owes nothing."
}

const still_waiting = "It's waiting, and will be confirmed if it can join within its limit."
