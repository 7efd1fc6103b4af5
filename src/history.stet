// What has happened on a tour, so that a rancher can see why their price has moved.
import server/backend { Now, Tx, User }
import ../share/units { dollars }
import ./access
import ./state { Event, Happening, State }
import ./tour { Tour }
import ./tour_mail
import ./tours

// Saves a new or changed tour, adds to its history, and tells the ranchers who need to know.
pub fn save_tour(edit db: State, edit tx: Tx, tour_id: Str, changed: Tour, what: Happening) {
  // A join uses up one of that ranch's for the day.
  spec day = tour.today((old tx).now)
  claim if what is :joined(ranch_id, _) and (old db).joins_on(tour_id, ranch_id, day) < 5 {
    db.joins_on(tour_id, ranch_id, day) == (old db).joins_on(tour_id, ranch_id, day) + 1
  }

  tour_mail.announce(edit tx, tour_id, db.tours.get(tour_id), changed)
  db.tours.put(tour_id, changed)
  db.history.insert((tour_id, tx.new_id()), Event { at: tx.now, what })
}

pub data Entry { at: Moment, text: Text }

const most_shown = 30

// Gives the newest first.
export query of_tour(user: User, now: Now, db: State, id: Text) -> List<Entry> {
  claim if succeeds and not result.is_empty() { tours.may_see_bookings(db, user, id) }

  if access.find_tour(db, user, now, id) is not :whole(_) { return [] }
  newest = db.history.all().under(id).reversed().limit(most_shown).values()
  newest.map(event => Entry { at: event.at, text: described(db, event.what) })
}

fn described(db: State, what: Happening) -> Text {
  match what {
    :opened => "The operator opened the tour."
    :replanned => "The operator changed the plan."
    :rescheduled => "The operator changed the dates."
    :canceled => "The operator canceled the tour."
    :joined(ranch_id, price) => "{db.place_name(ranch_id)} confirmed at {dollars(price)}."
    :left(ranch_id) => "{db.place_name(ranch_id)} left."
  }
}
