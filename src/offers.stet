// What a tour offers to each of a rancher's own ranches.
import calls { Seen }
import server/backend { Now, Tx, User }
import ../share/units { Dollars }
import ./access
import ./booking
import ./chart { Stop }
import ./state { State }
import ./tour { Quote, Tour }
import ./tours { PricedStop }

// What would happen to a confirmed neighbor's price.
pub data Effect { key name: Text, from: Dollars, to: Dollars }

// `agreed` is the price at which the ranch confirmed. If it has, `effects` are those of its
// leaving, and otherwise those of its joining. `has_joins_left` is about today.
pub data Offer {
  stop: PricedStop,
  quote: Quote,
  agreed: Dollars?,
  effects: List<Effect>,
  has_joins_left: Bool,
  share_if_all_join: Dollars,
}

export query on_tour(user: User, now: Now, db: State, id: Text) -> List<Offer> {
  // The price on the button is the one in the quote that it sends, and both are the saved tour's.
  claim if succeeds {
    every offer in result {
      db.tours.row(id) is some(saved) and any stop: Stop {
        offer.stop.is_true_of(saved, stop)
          and offer.stop.tells_of_limit(saved, stop, db, user, tour.today(now))
          and offer.quote == saved.quote(stop)
          and offer.agreed == saved.agreed[stop]
          and offer.has_joins_left == (db.joins_on(id, offer.stop.ranch_id, tour.today(now)) < 5)
      }
    }
  }

  // An offer has the neighbors' prices, so it goes only to the rancher of a ranch on the route.
  claim if succeeds {
    every offer in result { db.ranches.row(offer.stop.ranch_id)?.rancher_id == user.id }
  }

  // No ranch of the caller's that the tour lists is left without an offer.
  claim if succeeds and db.tours.row(id) is some(saved) {
    every stop: Stop {
      if saved.route.get(stop) is some(ranch_id)
          and db.ranches.row(ranch_id)?.rancher_id == user.id {
        any offer in result { offer.stop.ranch_id == ranch_id }
      }
    }
  }

  :whole(whole) = access.find_tour(db, user, now, id) else return []
  own_stops = whole.stops().filter(stop => access.runs(db, user, whole.route[stop]))
  offers = own_stops.map(stop => Offer {
    stop: tours.priced_stop(db, user, whole, stop, tour.today(now)),
    quote: whole.quote(stop),
    agreed: whole.agreed[stop],
    effects: effects(db, whole, stop),
    has_joins_left: db.joins_on(id, whole.route[stop], tour.today(now)) < tour.max_daily_joins,
    share_if_all_join: whole.shares_if_all_join()[stop],
  })

  prove every at, stop in own_stops { offers[at].stop.ranch_id == whole.route[stop] }
  prove every stop: Stop {
    if stop < whole.route.size { whole.stops()[stop] == stop }
  }

  prove every stop: Stop {
    if stop < whole.route.size and access.runs(db, user, whole.route[stop]) { own_stops.has(stop) }
  }

  offers
}

// Nothing calls this. It proves that pressing Confirm on a fresh offer works exactly when the
// screen says that it will, and that the ranch is then booked at the price that was shown.
pub fn confirming_goes_by_the_offer(
  user: User,
  edit db: State,
  edit tx: Tx,
  id: Text,
  index: Int,
) -> Bool fails nothing {
  claim result

  offers = on_tour(user, tx.now, db, id) catch _ { return true }
  offer = copy (offers.get(index) else return true)
  was = db.tours.get(id) else return false
  stop = was.stop_of(offer.stop.ranch_id) else return false
  has_button = was.phase(tour.today(tx.now)) is :open
    and offer.stop.standing is :may_join
    and offer.has_joins_left
  prove offer.stop.is_true_of(was, stop) and offer.quote == was.quote(stop)
  booking.join(user, edit db, edit tx, id, offer.stop.ranch_id, Seen.of(offer.quote)) catch _ {
    return not has_button
  }

  now = db.tours.get(id) else return false
  has_button and now.route == was.route and now.agreed[stop] == offer.stop.price
}

fn effects(db: State, whole: Tour, own: Stop) -> List<Effect> {
  (from, to) = (whole.shares(), whole.shares_if(own, not whole.has_confirmed(own)))
  neighbors = whole.stops().filter(stop => stop != own and whole.has_confirmed(stop))
  neighbors.map(stop => Effect {
    name: db.place_name(whole.route[stop]),
    from: from[stop],
    to: to[stop],
  })
}
