// A rancher joins a tour, or leaves it.
import calls { CallError, Seen }
import server/backend { Tx, User }
import ../share/wording
import ./access
import ./state { State }
import ./tour { Quote, Refusal, Tour }

// `quote` is the one that was on the rancher's screen.
export mutation join(
  user: User,
  edit db: State,
  edit tx: Tx,
  id: Text,
  ranch_id: Text,
  quote: Seen<Quote>,
) {
  var (changed, stop) = access.own_stop(db, user, id, ranch_id)
  changed.join(stop, quote.value, tour.today(tx.now)) catch refusal {
    fail explained(db, changed, refusal)
  }

  db.tours.put(id, changed)
}

export mutation leave(
  user: User,
  edit db: State,
  edit tx: Tx,
  id: Text,
  ranch_id: Text,
  quote: Seen<Quote>,
) {
  var (changed, stop) = access.own_stop(db, user, id, ranch_id)
  changed.leave(stop, quote.value, tour.today(tx.now)) catch refusal {
    fail explained(db, changed, refusal)
  }

  db.tours.put(id, changed)
}

fn explained(db: State, refused: Tour, refusal: Refusal) -> CallError {
  calls.invalid(match refusal {
    :not_open(:canceled) => "This tour has been canceled."
    :not_open(_) => "Bookings for this tour have closed."
    :already_confirmed => "Your ranch is already on this tour."
    :not_confirmed => "Your ranch isn't on this tour."
    :out_of_date => wording.out_of_date
    :raises_price_of(stop) =>
      "You can't join, since that would raise the price for {db.place_name(refused.route[stop])}."
  })
}
