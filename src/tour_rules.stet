// How a saved tour may change. `State.rules` asks these of every change. Each takes the tour as it
// was, which is none for a new one, and as it is now, which is none if it has been removed.
import time { Date }
import ./chart { Place, base }
import ./tour { Tour, every_stop }

// Whether everything that the operator decides is as it was.
pub fn keeps_plan(old_tour: Tour?, new_tour: Tour?) -> Bool {
  (some(was), some(now)) = (old_tour, new_tour) else return false
  now == Tour { ..was, agreed: now.agreed, revision: now.revision }
}

// Bookings change only while a tour is open, and nothing does once it's over.
pub fn is_in_time(old_tour: Tour?, new_tour: Tour?, day: Date) -> Bool {
  was = old_tour else return true
  now = new_tour else return false
  match was.phase(day) {
    :open => true
    :closed | :flying_day_over => keeps_bookings(was, now)
    :flown | :canceled => false
  }
}

// A ranch that could leave once the helicopter had come would be mustered for nothing. This doesn't
// ask for the tour's phase or its last day for bookings, so a mistake in those can't allow that.
pub fn settles_before_flying(old_tour: Tour?, new_tour: Tour?, day: Date) -> Bool {
  (some(was), some(now)) = (old_tour, new_tour) else return true
  day < was.details.flies_on or keeps_bookings(was, now)
}

// A new tour, new dates or a new route leave bookings open. Otherwise a ranch could be held to a
// day that it never agreed to, or be charged for a tour that was moved into the past.
pub fn leaves_time_to_decide(old_tour: Tour?, new_tour: Tour?, day: Date) -> Bool {
  now = new_tour else return true
  (old_tour is some(was) and keeps_dates(was, now) and now.route == was.route)
    or day <= now.details.closes_on < now.details.flies_on
}

// Saving the last day for bookings that was already in force doesn't move a tour.
pub fn keeps_dates(was: Tour, now: Tour) -> Bool {
  now.details.dates() == was.details.dates()
    or now.details.dates() == was.details.in_force().dates()
}

// Whether each ranch that has joined or left is the caller's.
pub fn changes_only_own(old_tour: Tour?, new_tour: Tour?, is_own: fn(Str) -> Bool) -> Bool {
  now = new_tour else return false
  was = old_tour else return every_stop.all(stop => not now.has_confirmed(stop))
  if keeps_bookings(was, now) { return true }

  now.route == was.route and every_stop.all(stop => {
    now.agreed[stop] == was.agreed[stop] or (was.route.get(stop) is some(id) and is_own(id))
  })
}

// Whether each ranch that has joined passes the test. A new tour has no bookings, and a new route
// keeps them as they were, by `changes_only_own`.
pub fn all_joiners(old_tour: Tour?, new_tour: Tour?, passes: fn(Str) -> Bool) -> Bool {
  (some(was), some(now)) = (old_tour, new_tour) else return true
  keeps_bookings(was, now) or every_stop.all(stop => {
    was.has_confirmed(stop)
      or not now.has_confirmed(stop)
      or (now.route.get(stop) is some(id) and passes(id))
  })
}

// No confirmed ranch pays more, unless all that has happened is that some have left.
pub fn protects_prices(old_tour: Tour?, new_tour: Tour?) -> Bool {
  (some(was), some(now)) = (old_tour, new_tour) else return true
  if keeps_bookings(was, now) { return true }
  if not keeps_plan(was, now) { return false }

  (old_shares, new_shares) = (was.shares(), now.shares())
  every_stop.all(stop => was.has_confirmed(stop) or not now.has_confirmed(stop))
    or every_stop.all(stop => not was.has_confirmed(stop) or new_shares[stop] <= old_shares[stop])
}

// A ranch that joins is saved at the quote that it had, which is then its share. That stays on
// record until it leaves.
pub fn books_at_quote(old_tour: Tour?, new_tour: Tour?) -> Bool {
  now = new_tour else return true
  was = old_tour else return every_stop.all(stop => not now.has_confirmed(stop))
  if keeps_bookings(was, now) { return true }

  now.route == was.route and every_stop.all(stop => {
    match (was.agreed[stop], now.agreed[stop]) {
      (_, none) => true
      (some(earlier), some(price)) => price == earlier
      (none, some(price)) => price == was.quote(stop).price and price == now.shares()[stop]
    }
  })
}

// A booking past the route's end would take a share that nobody is asked to pay.
pub fn books_only_listed(old_tour: Tour?, new_tour: Tour?) -> Bool {
  now = new_tour else return true
  every_stop.all(stop => {
    stop < now.route.size
      or not now.has_confirmed(stop)
      or (old_tour is some(was) and stop >= was.route.size and was.has_confirmed(stop))
  })
}

// What a ranch's price was worked out from stays as it was when the ranch confirmed. Comparing
// shares wouldn't be enough, since a share of nothing is the same at any rate.
pub fn keeps_terms(old_tour: Tour?, new_tour: Tour?) -> Bool {
  (some(was), some(now)) = (old_tour, new_tour) else return true
  if now.details.rate == was.details.rate and now.route == was.route and now.chart == was.chart {
    return true
  }

  if every_stop.all(stop => not was.has_confirmed(stop)) { return true }
  now.details.rate == was.details.rate and every from in 0..=base {
    every to in 0..=base {
      not is_flown_to(was, from) or not is_flown_to(was, to) or keeps_leg(was, now, from, to)
    }
  }
}

fn is_flown_to(was: Tour, place: Place) -> Bool { place == base or was.has_confirmed(place) }

// Whether both places are still listed, in the same order and as far apart.
fn keeps_leg(was: Tour, now: Tour, from: Place, to: Place) -> Bool {
  new_from = new_place(was, now, from) else return false
  new_to = new_place(was, now, to) else return false
  (new_from < new_to) == (from < to) and now.chart.km[new_from][new_to] == was.chart.km[from][to]
}

fn new_place(was: Tour, now: Tour, place: Place) -> Place? {
  if place == base { base } else { try now.stop_of(try was.route.get(place)) }
}

pub fn outdates_quotes(old_tour: Tour?, new_tour: Tour?) -> Bool {
  (some(was), some(now)) = (old_tour, new_tour) else return true
  now.revision > was.revision
}

// Whether the same ranches are confirmed, in the same order and at the same prices.
pub fn keeps_bookings(was: Tour, now: Tour) -> Bool { now.bookings() == was.bookings() }
