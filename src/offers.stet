// What a tour offers to each of a rancher's own ranches.
import server/backend { Now, User }
import ../share/units { Dollars }
import ./access
import ./chart { Stop }
import ./state { State }
import ./tour { Quote, Tour }
import ./tours { PricedStop }

// What would happen to a confirmed neighbor's price.
pub data Effect { key name: Text, from: Dollars, to: Dollars }

// `agreed` is the price at which the ranch confirmed. If it has, `effects` are those of its
// leaving, and otherwise those of its joining.
pub data Offer { stop: PricedStop, quote: Quote, agreed: Dollars?, effects: List<Effect> }

export query on_tour(user: User, now: Now, db: State, id: Text) -> List<Offer> {
  :whole(whole) = access.find_tour(db, user, now, id) else return []
  own_stops = whole.stops().filter(stop => access.runs(db, user, whole.route[stop]))
  own_stops.map(stop => Offer {
    stop: tours.priced_stop(db, user, whole, stop),
    quote: whole.quote(stop),
    agreed: whole.agreed[stop],
    effects: effects(db, whole, stop),
  })
}

fn effects(db: State, whole: Tour, own: Stop) -> List<Effect> {
  (from, to) = (whole.shares(), whole.shares_if(own, not whole.has_confirmed(own)))
  neighbors = whole.stops().filter(stop => stop != own and whole.has_confirmed(stop))
  neighbors.map(stop => Effect {
    name: db.place_name(whole.route[stop]),
    from: from[stop],
    to: to[stop],
  })
}
