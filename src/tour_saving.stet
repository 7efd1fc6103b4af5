// Every mutation that opens or changes a tour ends here, so none can skip the two steps, the
// history or the mail.
import server/backend { Tx }
import ./state { Event, Happening, State }
import ./tour { Tour }
import ./tour_mail
import ./tour_rules

// Takes the two steps on a new or changed tour, saves it, adds to its history, and tells the
// ranchers who need to know. `what` is none for a change that has no event of its own.
pub fn save_tour(edit db: State, edit tx: Tx, tour_id: Str, changed: Tour, what: Happening?) {
  // The saved rules can then tell the caller's part of the change from the two steps.
  spec was = (old db).tours.row(tour_id)
  spec day = tour.today((old tx).now)
  proved require tour_rules.leaves_moves_to_limits(was, changed)
  proved require tour_rules.leaves_time_to_decide(was, changed, day)
  proved require tour_rules.keeps_terms(was, changed)
  proved require tour_rules.revives_no_wait(was, changed, day)
  claim db.tours.row(tour_id) is some(now)
    and identical(tour_rules.by_hand(was, now), some(changed))

  // Joining by hand or beginning to wait uses up one of that ranch's joins for the day.
  claim if what is some(:joined(ranch_id, _) | :began_waiting(ranch_id))
      and (old db).joins_on(tour_id, ranch_id, day) < 5 {
    db.joins_on(tour_id, ranch_id, day) == (old db).joins_on(tour_id, ranch_id, day) + 1
  }

  claim db.tours.row(tour_id) is some(now) and identical(now, changed.settled(day))
  claim tour_rules.takes_two_steps(was, db.tours.row(tour_id), day)
  claim if changed.phase(day) is :open or changed.is_affordable() {
    db.tours.row(tour_id) is some(now) and now.is_affordable()
  }

  settled = changed.settled(tour.today(tx.now))
  tour_mail.announce(edit tx, tour_id, db.tours.get(tour_id), settled)
  db.tours.put(tour_id, settled)
  if event_of(tx.now, what, moves(changed, settled)) is some(event) {
    db.history.insert((tour_id, tx.new_id()), event)
  }
}

fn event_of(at: Moment, deed: Happening?, moved: List<Happening>) -> Event? {
  claim if deed is some(what) {
    result is some(event) and identical(event.what, what) and identical(event.at, at)
  }

  if deed is some(what) { return Event { at, what, followed_by: moved } }
  Event { at, what: try moved.first(), followed_by: moved[1..] }
}

// The ranches that the two steps put on or took off.
fn moves(changed: Tour, settled: Tour) -> List<Happening> {
  settled.stops().filter_map(stop => match (changed.agreed[stop], settled.agreed[stop]) {
    (none, some(price)) => some(Happening.joined_by_limit(settled.route[stop], price))
    (some(_), none) => some(Happening.came_off(settled.route[stop]))
    else => none
  })
}
