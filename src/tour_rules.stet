// How a saved tour may change. `State.rules` asks these of every change. Each takes the tour as it
// was, which is none for a new one, and as it is now, which is none if it has been removed.
import time { Date }
import ../share/units { Dollars, max_stops }
import ./chart { Place, Stop, base }
import ./tour { Tour, every_stop }

// Whether everything that the operator decides is as it was.
pub fn keeps_plan(old_tour: Tour?, new_tour: Tour?) -> Bool {
  (some(was), some(now)) = (old_tour, new_tour) else return false
  now == Tour { ..was, agreed: now.agreed, revision: now.revision, limits: now.limits }
}

// Bookings change only while a tour is open, and nothing does once it's over.
pub fn is_in_time(old_tour: Tour?, new_tour: Tour?, day: Date) -> Bool {
  was = old_tour else return true
  now = new_tour else return false
  match was.phase(day) {
    :open => true
    :closed | :flying_day_over => keeps_bookings(was, now)
    :flown | :canceled => false
  }
}

// A ranch that could leave once the helicopter had come would be mustered for nothing. This doesn't
// ask for the tour's phase or its last day for bookings, so a mistake in those can't allow that.
pub fn settles_before_flying(old_tour: Tour?, new_tour: Tour?, day: Date) -> Bool {
  (some(was), some(now)) = (old_tour, new_tour) else return true
  day < was.details.flies_on or keeps_bookings(was, now)
}

// A new tour, new dates or a new route leave bookings open. Otherwise a ranch could be held to a
// day that it never agreed to, or be charged for a tour that was moved into the past.
pub fn leaves_time_to_decide(old_tour: Tour?, new_tour: Tour?, day: Date) -> Bool {
  now = new_tour else return true
  (old_tour is some(was) and keeps_dates(was, now) and now.route == was.route)
    or day <= now.details.closes_on < now.details.flies_on
}

// Saving the last day for bookings that was already in force doesn't move a tour.
pub fn keeps_dates(was: Tour, now: Tour) -> Bool {
  now.details.dates() == was.details.dates()
    or now.details.dates() == was.details.in_force().dates()
}

// Whether each ranch that has joined or left is the caller's.
pub fn changes_only_own(old_tour: Tour?, new_tour: Tour?, is_own: fn(Str) -> Bool) -> Bool {
  now = new_tour else return false
  was = old_tour else return every_stop.all(stop => not now.has_confirmed(stop))
  if keeps_bookings(was, now) { return true }

  now.route == was.route and every_stop.all(stop => {
    now.agreed[stop] == was.agreed[stop] or (was.route.get(stop) is some(id) and is_own(id))
  })
}

// Whether each ranch that has joined passes the test. A new tour has no bookings, and a new route
// keeps them as they were, by `changes_only_own`.
pub fn all_joiners(old_tour: Tour?, new_tour: Tour?, passes: fn(Str) -> Bool) -> Bool {
  (some(was), some(now)) = (old_tour, new_tour) else return true
  keeps_bookings(was, now) or every_stop.all(stop => {
    was.has_confirmed(stop)
      or not now.has_confirmed(stop)
      or (now.route.get(stop) is some(id) and passes(id))
  })
}

// No confirmed ranch pays more, unless all that has happened is that some have left.
pub fn protects_prices(old_tour: Tour?, new_tour: Tour?) -> Bool {
  (some(was), some(now)) = (old_tour, new_tour) else return true
  if keeps_bookings(was, now) { return true }
  if not keeps_plan(was, now) { return false }

  (old_shares, new_shares) = (was.shares(), now.shares())
  every_stop.all(stop => was.has_confirmed(stop) or not now.has_confirmed(stop))
    or every_stop.all(stop => not was.has_confirmed(stop) or new_shares[stop] <= old_shares[stop])
}

// A ranch that joins is saved at the quote that it had, which is then its share. That stays on
// record until it leaves.
pub fn books_at_quote(old_tour: Tour?, new_tour: Tour?) -> Bool {
  now = new_tour else return true
  was = old_tour else return every_stop.all(stop => not now.has_confirmed(stop))
  if keeps_bookings(was, now) { return true }

  now.route == was.route and every_stop.all(stop => {
    match (was.agreed[stop], now.agreed[stop]) {
      (_, none) => true
      (some(earlier), some(price)) => price == earlier
      (none, some(price)) => price == was.quote(stop).price and price == now.shares()[stop]
    }
  })
}

// A booking past the route's end would take a share that nobody is asked to pay.
pub fn books_only_listed(old_tour: Tour?, new_tour: Tour?) -> Bool {
  now = new_tour else return true
  every_stop.all(stop => {
    stop < now.route.size
      or not now.has_confirmed(stop)
      or (old_tour is some(was) and stop >= was.route.size and was.has_confirmed(stop))
  })
}

// What a ranch's price was worked out from stays as it was when the ranch confirmed. Comparing
// shares wouldn't be enough, since a share of nothing is the same at any rate.
pub fn keeps_terms(old_tour: Tour?, new_tour: Tour?) -> Bool {
  (some(was), some(now)) = (old_tour, new_tour) else return true
  if now.details.rate == was.details.rate and now.route == was.route and now.chart == was.chart {
    return true
  }

  if every_stop.all(stop => not was.has_confirmed(stop)) { return true }
  now.details.rate == was.details.rate and every from in 0..=base {
    every to in 0..=base {
      not is_flown_to(was, from) or not is_flown_to(was, to) or keeps_leg(was, now, from, to)
    }
  }
}

fn is_flown_to(was: Tour, place: Place) -> Bool { place == base or was.has_confirmed(place) }

// Whether both places are still listed, in the same order and as far apart.
fn keeps_leg(was: Tour, now: Tour, from: Place, to: Place) -> Bool {
  new_from = new_place(was, now, from) else return false
  new_to = new_place(was, now, to) else return false
  (new_from < new_to) == (from < to) and now.chart.km[new_from][new_to] == was.chart.km[from][to]
}

fn new_place(was: Tour, now: Tour, place: Place) -> Place? {
  if place == base { base } else { try now.stop_of(try was.route.get(place)) }
}

// A limit that moves nobody is the one change that needn't.
pub fn outdates_quotes(old_tour: Tour?, new_tour: Tour?) -> Bool {
  (some(was), some(now)) = (old_tour, new_tour) else return true
  now.revision > was.revision or now == Tour { ..was, limits: now.limits }
}

// Whether the same ranches are confirmed, in the same order and at the same prices.
pub fn keeps_bookings(was: Tour, now: Tour) -> Bool { now.bookings() == was.bookings() }

// ## Limits

// The tour as the caller left it, before the two steps. Joining or leaving by hand removes a limit,
// so a ranch that has one can only have been moved by those.
pub fn by_hand(old_tour: Tour?, new_tour: Tour?) -> Tour? {
  (some(was), some(now)) = (old_tour, new_tour) else return new_tour
  var agreed = now.agreed
  for stop in 0..max_stops {
    invariant every it: Stop {
      agreed[it]
        == if it < stop and has_limit(now, it) {
          agreed_by(was, now.route[it])
        } else {
          now.agreed[it]
        }
    }

    if has_limit(now, stop) { agreed[stop] = agreed_by(was, now.route[stop]) }
  }

  Tour { ..now, agreed }
}

// Whether the caller has moved no ranch that still has a limit.
pub spec fn leaves_moves_to_limits(old_tour: Tour?, changed: Tour) -> Bool {
  every stop: Stop {
    if has_limit(changed, stop) {
      old_tour is some(was) and changed.agreed[stop] == agreed_by(was, changed.route[stop])
    }
  }
}

fn has_limit(saved: Tour, stop: Stop) -> Bool {
  stop < saved.route.size and saved.limits[stop] is not none
}

fn agreed_by(saved: Tour, ranch_id: Str) -> Dollars? { saved.agreed[try saved.stop_of(ranch_id)] }

pub fn takes_two_steps(old_tour: Tour?, new_tour: Tour?, day: Date) -> Bool {
  by_hand(old_tour, new_tour)?.settled(day) == new_tour
}

// A tour opens with no limits, so this makes it true of every saved tour.
pub fn stays_within_limits(old_tour: Tour?, new_tour: Tour?) -> Bool {
  claim if new_tour is some(saved) {
    result == (saved.is_affordable() or (old_tour is some(earlier) and not earlier.is_affordable()))
  }

  now = new_tour else return true
  now.is_within_limits() or (old_tour is some(was) and not was.is_within_limits())
}

// Whether each limit that has changed was the caller's to change, or is gone because its wait
// ended.
pub fn sets_only_own_limit(
  old_tour: Tour?,
  new_tour: Tour?,
  day: Date,
  is_own: fn(Str) -> Bool,
) -> Bool {
  now = new_tour else return true
  was = old_tour else return every_stop.all(stop => now.limits[stop] is none)
  every_stop.all(stop => {
    id = now.route.get(stop) else return true
    old_stop = was.stop_of(id) else return now.limits[stop] is none
    now.limits[stop] == was.limits[old_stop]
      or (is_own(id) and was.phase(day) is :open)
      or (now.limits[stop] is none
        and not was.has_confirmed(old_stop)
        and ends_waits(was, now, day))
  })
}

fn ends_waits(was: Tour, now: Tour, day: Date) -> Bool {
  was.phase(day) is not :open or now.details.flies_on != was.details.flies_on
}

// Otherwise a ranch could be put on a tour for a day that it never agreed to, or long after it was
// told that it hadn't joined.
pub fn revives_no_wait(old_tour: Tour?, new_tour: Tour?, day: Date) -> Bool {
  claim if old_tour is some(earlier)
      and new_tour is some(edited)
      and carries_over(earlier, edited, day) {
    result
  }

  (some(was), some(now)) = (old_tour, new_tour) else return true
  not ends_waits(was, now, day) or every_stop.all(stop => not now.is_waiting(stop, day))
}

// Whether each ranch that has begun to wait passes the test.
pub fn all_new_waiters(
  old_tour: Tour?,
  new_tour: Tour?,
  day: Date,
  passes: fn(Str) -> Bool,
) -> Bool {
  (some(was), some(now)) = (old_tour, new_tour) else return true
  every_stop.all(stop => {
    not now.is_waiting(stop, day)
      or (was.stop_of(now.route[stop]) is some(old_stop) and was.is_waiting(old_stop, day))
      or passes(now.route[stop])
  })
}

// What an operator's edit does with the bookings and the limits.
pub spec fn carries_over(was: Tour, now: Tour, day: Date) -> Bool {
  opaque

  every stop: Stop { is_carried_over(was, now, stop, day) }
}

pub spec fn is_carried_over(was: Tour, now: Tour, stop: Stop, today: Date) -> Bool {
  if now.route.get(stop) is some(id) and was.stop_of(id) is some(old_stop) {
    keeps_limit = was.has_confirmed(old_stop)
      or (was.phase(today) is :open and now.details.flies_on == was.details.flies_on)
    now.agreed[stop] == was.agreed[old_stop]
      and now.limits[stop] == if keeps_limit { was.limits[old_stop] } else { none }
  } else {
    now.agreed[stop] is none and now.limits[stop] is none
  }
}
