// What has happened on a tour, so that a rancher can see why their price has moved.
import server/backend { Now, User }
import ../share/units { dollars }
import ./access
import ./state { Event, Happening, State }
import ./tours

pub data Entry { at: Moment, text: Text }

const most_shown = 30

// Gives the newest first.
export query of_tour(user: User, now: Now, db: State, id: Text) -> List<Entry> {
  claim if succeeds and not result.is_empty() { tours.may_see_bookings(db, user, id) }

  if access.find_tour(db, user, now, id) is not :whole(_) { return [] }
  newest = db.history.all().under(id).reversed().page("", most_shown, (_, event) => {
    if lines_of(event).is_empty() { none } else { some(copy event) }
  })

  var entries = newest.items.flat_map(event => lines_of(event))
  entries.truncate(most_shown)
  entries.map(((at, what)) => Entry { at, text: described(db, what) })
}

fn lines_of(event: Event) -> List<(Moment, Happening)> {
  shown = ([event.what] + event.followed_by).filter(what => what is not :began_waiting(_))
  shown.reversed().map(what => (event.at, what))
}

fn described(db: State, what: Happening) -> Text {
  match what {
    :opened => "The operator opened the tour."
    :replanned => "The operator changed the plan."
    :rescheduled => "The operator changed the dates."
    :canceled => "The operator canceled the tour."
    :joined(ranch_id, price) => "{db.place_name(ranch_id)} confirmed at {dollars(price)}."
    :left(ranch_id) => "{db.place_name(ranch_id)} left."
    :began_waiting(_) => panic("this is saved only to count the day's joins, and isn't shown")
    :joined_by_limit(ranch_id, price) =>
      "{db.place_name(ranch_id)} was confirmed at {dollars(price)}, within its limit."
    :came_off(ranch_id) =>
      "{db.place_name(ranch_id)} came off, since its share would have been above its limit."
  }
}
