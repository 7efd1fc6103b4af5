// What has happened on a tour, so that a rancher can see why their price has moved.
import server/backend { Now, Tx, User }
import ../share/units { dollars }
import ./access
import ./state { Event, Happening, State }
import ./tour { Tour }
import ./tour_mail
import ./tours

// Takes the two steps on a new or changed tour, saves it, adds to its history, and tells the
// ranchers who need to know. `what` is none for a change that has no event of its own.
pub fn save_tour(edit db: State, edit tx: Tx, tour_id: Str, changed: Tour, what: Happening?) {
  // Joining by hand or beginning to wait uses up one of that ranch's joins for the day.
  spec day = tour.today((old tx).now)
  claim if what is some(:joined(ranch_id, _) | :began_waiting(ranch_id))
      and (old db).joins_on(tour_id, ranch_id, day) < 5 {
    db.joins_on(tour_id, ranch_id, day) == (old db).joins_on(tour_id, ranch_id, day) + 1
  }

  settled = changed.settled(tour.today(tx.now))
  tour_mail.announce(edit tx, tour_id, db.tours.get(tour_id), settled)
  db.tours.put(tour_id, settled)
  if what is some(deed) { record(edit db, edit tx, tour_id, deed) }
  for stop in settled.stops() {
    ranch_id = settled.route[stop]
    match (changed.agreed[stop], settled.agreed[stop]) {
      (none, some(price)) => record(edit db, edit tx, tour_id, :joined_by_limit(ranch_id, price))
      (some(_), none) => record(edit db, edit tx, tour_id, :came_off(ranch_id))
      else => {}
    }
  }
}

fn record(edit db: State, edit tx: Tx, tour_id: Str, what: Happening) {
  db.history.insert((tour_id, tx.new_id()), Event { at: tx.now, what })
}

pub data Entry { at: Moment, text: Text }

const most_shown = 30

// Gives the newest first.
export query of_tour(user: User, now: Now, db: State, id: Text) -> List<Entry> {
  claim if succeeds and not result.is_empty() { tours.may_see_bookings(db, user, id) }

  if access.find_tour(db, user, now, id) is not :whole(_) { return [] }
  newest = db.history.all().under(id).reversed().page("", most_shown, (_, event) => {
    some(Entry { at: event.at, text: try described(db, event.what) })
  })

  newest.items
}

fn described(db: State, what: Happening) -> Text? {
  match what {
    :opened => "The operator opened the tour."
    :replanned => "The operator changed the plan."
    :rescheduled => "The operator changed the dates."
    :canceled => "The operator canceled the tour."
    :joined(ranch_id, price) => "{db.place_name(ranch_id)} confirmed at {dollars(price)}."
    :left(ranch_id) => "{db.place_name(ranch_id)} left."
    :began_waiting(_) => none  // This is saved only to count the day's joins.
    :joined_by_limit(ranch_id, price) =>
      "{db.place_name(ranch_id)} was confirmed at {dollars(price)}, within its limit."
    :came_off(ranch_id) =>
      "{db.place_name(ranch_id)} came off, since its share would have been above its limit."
  }
}
