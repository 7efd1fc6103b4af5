// A rancher joins a tour, leaves it, or sets a limit.
import calls { CallError, Seen }
import server/backend { Tx, User }
import ../share/units { Limit, dollars }
import ../share/wording
import ./access
import ./chart { Stop }
import ./state { Happening, State }
import ./tour { Position, Quote, Refusal, Tour }
import ./tour_saving { save_tour }

// `quote` is the one that was on the rancher's screen.
export mutation join(
  user: User,
  edit db: State,
  edit tx: Tx,
  id: Text,
  ranch_id: Text,
  quote: Seen<Quote>,
) {
  // A rancher's own ranch is turned away only for the reasons that `Tour.join` gives.
  claim if (old db).tours.row(id) is some(was) and was.stop_of(ranch_id) is some(own) {
    succeeds
      == ((old db).ranches.row(ranch_id)?.rancher_id == user.id
        and was.phase(tour.today(tx.now)) is :open
        and not was.has_confirmed(own)
        and (old db).joins_on(id, ranch_id, tour.today(tx.now)) < 5
        and quote.value == was.quote(own)
        and was.neighbor_harmed_by(own) is none)
  }

  // The quote that was sent is the saved tour's current one, and is saved as that ranch's price.
  claim if succeeds {
    (old db).tours.row(id) is some(was)
      and db.tours.row(id) is some(now)
      and was.stop_of(ranch_id) is some(own)
      and quote.value == was.quote(own)
      and now.route == was.route
      and quote.value.revision == was.revision
      and now.agreed[own] == quote.value.price
      and now.limits[own] is none
  }

  var (changed, stop) = access.own_stop(db, user, id, ranch_id)
  today = tour.today(tx.now)
  changed.join(stop, quote.value, today, db.joins_on(id, ranch_id, today)) catch refusal {
    fail explained(db, changed, refusal)
  }

  save_tour(edit db, edit tx, id, changed, :joined(ranch_id, quote.value.price))
}

export mutation leave(
  user: User,
  edit db: State,
  edit tx: Tx,
  id: Text,
  ranch_id: Text,
  quote: Seen<Quote>,
) {
  // Leaving is a rancher's only answer to a rise, so nothing else may stop them.
  claim if (old db).tours.row(id) is some(was) and was.stop_of(ranch_id) is some(own) {
    succeeds
      == ((old db).ranches.row(ranch_id)?.rancher_id == user.id
        and was.phase(tour.today(tx.now)) is :open
        and was.has_confirmed(own)
        and quote.value == was.quote(own))
  }

  // That ranch is then off the saved tour, and no other is moved unless it has a limit.
  claim if succeeds {
    (old db).tours.row(id) is some(was)
      and db.tours.row(id) is some(now)
      and was.stop_of(ranch_id) is some(own)
      and every it: Stop {
        if it == own {
          now.agreed[it] is none and now.limits[it] is none
        } else {
          now.agreed[it] == was.agreed[it] or was.limits[it] is not none
        }
      }
  }

  var (changed, stop) = access.own_stop(db, user, id, ranch_id)
  changed.leave(stop, quote.value, tour.today(tx.now)) catch refusal {
    fail explained(db, changed, refusal)
  }

  save_tour(edit db, edit tx, id, changed, :left(ranch_id))
}

// A `limit` of none removes it.
export mutation set_limit(
  user: User,
  edit db: State,
  edit tx: Tx,
  id: Text,
  ranch_id: Text,
  position: Seen<Position>,
  limit: Limit?,
) {
  spec day = tour.today((old tx).now)
  claim if (old db).tours.row(id) is some(was) and was.stop_of(ranch_id) is some(own) {
    succeeds
      == ((old db).ranches.row(ranch_id)?.rancher_id == user.id
        and was.accepts_limit(
          own,
          limit,
          position.value,
          day,
          (old db).joins_on(id, ranch_id, day),
        ))
  }

  claim if succeeds {
    db.tours.row(id) is some(now)
      and now.stop_of(ranch_id) is some(own)
      and now.limits[own] == limit
  }

  var (changed, stop) = access.own_stop(db, user, id, ranch_id)
  today = tour.today(tx.now)
  begins_waiting = limit is not none and changed.is_out(stop, today)
  joins_today = db.joins_on(id, ranch_id, today)
  changed.set_limit(stop, limit, position.value, today, joins_today) catch refusal {
    fail explained(db, changed, refusal)
  }

  what: Happening? = if begins_waiting { :began_waiting(ranch_id) } else { none }
  save_tour(edit db, edit tx, id, changed, what)
}

fn explained(db: State, refused: Tour, refusal: Refusal) -> CallError {
  match refusal {
    :not_open(:canceled) => calls.invalid("This tour has been canceled.")
    :not_open(_) => calls.invalid("Bookings for this tour have closed.")
    :already_confirmed => calls.invalid("Your ranch is already on this tour.")
    :not_confirmed => calls.invalid("Your ranch isn't on this tour.")
    :too_many_joins => calls.invalid(wording.too_many_joins)
    // By this code the page knows that the rancher has been told, and doesn't stop them again.
    :out_of_date => calls.invalid(wording.out_of_date).with_code("changed_elsewhere")
    :raises_price_of(stop) => {
      neighbor = db.place_name(refused.route[stop])
      calls.invalid("You can't join, since that would raise the price for {neighbor}.")
    }
    :below_share(share) => calls.invalid(
      "Your ranch is confirmed, so its limit can't be below its share of {dollars(share)}."
    )
  }
}
