// The rules that `State.rules` checks on every change. One that has a `proved require` is also
// proved of every mutation and job, and one that says `guard_rule` is only checked.
part of state

fn is_by_operator(tx: saved_state.Tx) -> Bool { tx.role >= Role.operator.rank() }

fn name_rules(before: State, after: State, edit tx: saved_state.Tx) {
  only_own_name =
    after.names.all_changes(before.names, (member_id, _, _) => member_id == tx.user_id)
  tx.guard_rule("only an operator can set someone else's name", only_own_name or is_by_operator(tx))
}

fn ranch_rules(before: State, after: State, edit tx: saved_state.Tx) {
  same_ranches = after.ranches.all_changes(before.ranches, (_, _, _) => false)
    and after.distances.all_changes(before.distances, (_, _, _) => false)
  only_operator_changes_ranches = tx.keeps_rule(
    "only an operator changes a ranch or a distance",
    is_by_operator(tx) or same_ranches,
  )
  proved require only_operator_changes_ranches

  listed_ranches_stay = tx.keeps_rule(
    "a ranch that a tour lists isn't removed",
    after.ranches.all_changes(before.ranches, (id, _, now) => {
      now is not none or after.tours.all().values().all(it => not it.route.has(id))
    }),
  )
  proved require listed_ranches_stay
}

// ## Tours
// `by_hand` gives the caller's part of a change, without the two steps that followed it.

// Who may change a tour's plan, and until when anything on it can change.
fn plan_rules(before: State, after: State, edit tx: saved_state.Tx) {
  day = tour.today(tx.now)
  same_plans =
    after.tours.all_changes(before.tours, (_, was, now) => tour_rules.keeps_plan(was, now))
  only_operator_plans =
    tx.keeps_rule("only an operator plans a tour", is_by_operator(tx) or same_plans)
  proved require only_operator_plans

  settled_before_flying = tx.keeps_rule(
    "nobody joins or leaves on the flying day or later",
    after.tours.all_changes(
      before.tours,
      (_, was, now) => tour_rules.settles_before_flying(was, now, day),
    ),
  )
  proved require settled_before_flying

  deadlines_are_met = tx.keeps_rule(
    "a tour doesn't change after its deadlines",
    after.tours.all_changes(before.tours, (_, was, now) => tour_rules.is_in_time(was, now, day)),
  )
  proved require deadlines_are_met

  ranchers_have_time = tx.keeps_rule(
    "new dates or a new route leave bookings open",
    after.tours.all_changes(before.tours, (_, was, now) => {
      tour_rules.leaves_time_to_decide(was, by_hand(was, now), day)
    }),
  )
  proved require ranchers_have_time
}

// Who books, at what price, and what a confirmed ranch can count on.
fn booking_rules(before: State, after: State, edit tx: saved_state.Tx) {
  own_bookings = after.tours.all_changes(before.tours, (_, was, now) => {
    tour_rules.changes_only_own(
      was,
      by_hand(was, now),
      id => before.ranches.get(id)?.rancher_id == tx.user_id,
    )
  })

  only_rancher_books = tx.keeps_rule("only its rancher books for a ranch", own_bookings)
  proved require only_rancher_books

  prices_are_protected = tx.keeps_rule(
    "a price rises only when a neighbor leaves",
    after.tours.all_changes(
      before.tours,
      (_, was, now) => tour_rules.protects_prices(was, by_hand(was, now)),
    ),
  )
  proved require prices_are_protected

  booked_at_quote = tx.keeps_rule(
    "a booking is saved at its quote",
    after.tours.all_changes(
      before.tours,
      (_, was, now) => tour_rules.books_at_quote(was, by_hand(was, now)),
    ),
  )
  proved require booked_at_quote

  only_listed_are_booked = tx.keeps_rule(
    "only a listed ranch is booked",
    after.tours.all_changes(before.tours, (_, was, now) => tour_rules.books_only_listed(was, now)),
  )
  proved require only_listed_are_booked

  terms_are_fixed = tx.keeps_rule(
    "confirmed ranches keep their rate, order and distances",
    after.tours.all_changes(
      before.tours,
      (_, was, now) => tour_rules.keeps_terms(was, by_hand(was, now)),
    ),
  )
  proved require terms_are_fixed

  quotes_are_outdated = tx.keeps_rule(
    "every change to a tour outdates its quotes",
    after.tours.all_changes(before.tours, (_, was, now) => tour_rules.outdates_quotes(was, now)),
  )
  proved require quotes_are_outdated
}

// Each join outdates the neighbors' quotes, and so does the departure that it allows.
fn daily_join_rules(before: State, after: State, edit tx: saved_state.Tx) {
  day = tour.today(tx.now)
  at_most_five_joins_a_day = tx.keeps_rule(
    "a join is recorded, and is one of at most five that day",
    after.tours.all_changes(before.tours, (id, was, now) => {
      tour_rules.all_joiners(was, by_hand(was, now), ranch_id => {
        before.joins_on(id, ranch_id, day) < after.joins_on(id, ranch_id, day) <= 5
      })
    }),
  )
  proved require at_most_five_joins_a_day
}

fn limit_rules(before: State, after: State, edit tx: saved_state.Tx) {
  shares_are_within_limits = tx.keeps_rule(
    "no confirmed ranch's share is above its limit",
    after.tours.all_changes(
      before.tours,
      (_, was, now) => tour_rules.stays_within_limits(was, now),
    ),
  )
  proved require shares_are_within_limits

  // The other four are only checked, since the prover found no proof of them for every mutation at
  // once. So each says which claim, on the one function that does its job, stands in for that.
  day = tour.today(tx.now)

  // `booking.set_limit` is proved to refuse anyone else.
  own_limits = after.tours.all_changes(before.tours, (_, was, now) => {
    tour_rules.sets_only_own_limit(
      was,
      by_hand(was, now),
      day,
      id => before.ranches.get(id)?.rancher_id == tx.user_id,
    )
  })

  tx.guard_rule("only its rancher sets a ranch's limit", own_limits)

  // Each caller of `tour_saving.save_tour` has to prove this.
  ended_waits_stay_ended = after.tours.all_changes(before.tours, (_, was, now) => {
    tour_rules.revives_no_wait(was, by_hand(was, now), day)
  })

  tx.guard_rule("a wait that has ended is gone for good", ended_waits_stay_ended)

  // `booking.set_limit` is proved to refuse a new wait once they're used up.
  waits_use_joins = after.tours.all_changes(before.tours, (id, was, now) => {
    tour_rules.all_new_waiters(was, by_hand(was, now), day, ranch_id => {
      before.joins_on(id, ranch_id, day) < after.joins_on(id, ranch_id, day) <= 5
    })
  })

  tx.guard_rule("beginning to wait uses one of the day's joins", waits_use_joins)

  // `tour_saving.save_tour` is proved to take them.
  two_steps_are_taken = after.tours.all_changes(
    before.tours,
    (_, was, now) => tour_rules.takes_two_steps(was, now, day),
  )
  tx.guard_rule("limits move ranches by the two steps", two_steps_are_taken)
}

// ## What's private to a ranch

fn request_rules(before: State, after: State, edit tx: saved_state.Tx) {
  // An operator answers requests, but doesn't make them.
  own_requests = after.requests.all_changes(before.requests, (key, was, _) => {
    before.ranches.get(key.1)?.rancher_id == tx.user_id or (is_by_operator(tx) and was is not none)
  })

  only_rancher_asks = tx.keeps_rule("only its rancher asks for a ranch", own_requests)
  proved require only_rancher_asks

  declines_are_final = tx.keeps_rule(
    "a declined request stays declined",
    after.requests.all_changes(before.requests, (key, was, now) => {
      was?.is_declined != true or now?.is_declined == true or not after.ranches.has(key.1)
    }),
  )
  proved require declines_are_final
}

fn pilot_notes_rules(before: State, after: State, edit tx: saved_state.Tx) {
  own_notes = after.pilot_notes.all_changes(before.pilot_notes, (ranch_id, _, _) => {
    is_by_operator(tx) or before.ranches.get(ranch_id)?.rancher_id == tx.user_id
  })

  only_rancher_edits_notes = tx.keeps_rule("no other rancher changes a ranch's notes", own_notes)
  proved require only_rancher_edits_notes
}
