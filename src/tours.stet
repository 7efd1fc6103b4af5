// The list of tours, and what each shows of itself there.
import fields
import time { Date }
import server/backend { Now, User }
import ../share/units { Dollars, Limit }
import ./access
import ./chart { Chart, Stop }
import ./requests { Applicant }
import ./roles { Role }
import ./state { State }
import ./tour { Details, Phase, Tour }

// `blocked` means that the ranch's joining would raise a confirmed neighbor's price.
pub type Standing = confirmed | may_join | blocked

// `price` is a confirmed ranch's share, and any other's quote. `savings` is below zero if
// that's more than going alone. `limit` is none for a neighbor's ranch.
pub data PricedStop {
  key ranch_id: Text,
  name: Text,
  is_mine: Bool,
  standing: Standing,
  is_waiting: Bool,
  limit: Limit?,
  price: Dollars,
  alone: Dollars,
  savings: Dollars,
}

pub PricedStop is fields.Fields

// What a screen is told of a ranch is what `Tour.join` goes by.
pub spec fn PricedStop.is_true_of(self, whole: Tour, stop: Stop) -> Bool {
  raises_a_price = whole.neighbor_harmed_by(stop) is not none
  whole.route.get(stop) == @ranch_id
    and @price == whole.quote(stop).price
    and @alone == whole.cost_alone(stop)
    and @price + @savings == @alone
    and match @standing {
      :confirmed => whole.has_confirmed(stop) and whole.shares().get(stop) == @price
      :may_join => not whole.has_confirmed(stop) and not raises_a_price
      :blocked => not whole.has_confirmed(stop) and raises_a_price
    }
}

// Anyone who gets a stop is told whether it's waiting, but only its rancher and the operators are
// told its limit.
pub spec fn PricedStop.tells_of_limit(
  self,
  whole: Tour,
  stop: Stop,
  db: State,
  user: User,
  day: Date,
) -> Bool {
  may_know = user.role >= Role.operator.rank() or db.ranches.row(@ranch_id)?.rancher_id == user.id
  @is_waiting == whole.is_waiting(stop, day)
    and @limit == if may_know { whole.limit(stop, day) } else { none }
}

pub data Prices { stops: List<PricedStop>, flight_km: Int, travel_cost: Dollars }

spec fn Prices.is_true_of(self, whole: Tour, db: State, user: User, day: Date) -> Bool {
  @flight_km == whole.chart.flight_km(whole.confirmed())
    and @travel_cost == whole.travel_cost()
    and @stops.size == whole.route.size
    and every stop: Stop {
      if stop < @stops.size {
        @stops[stop].is_true_of(whole, stop)
          and @stops[stop].tells_of_limit(whole, stop, db, user, day)
      }
    }
}

// `route` has the ranches' names, and `applicants` are asking to be on it. `prices` is none for a
// rancher whom the tour doesn't list.
pub data Summary {
  key id: Text,
  details: Details,
  phase: Phase,
  route: List<Text>,
  applicants: List<Applicant> = [],
  prices: Prices?,
}

spec fn Summary.is_right_for(self, db: State, user: User, now: Moment) -> Bool {
  opaque

  saved = db.tours.row(@id) else return false
  @details == saved.details.in_force()
    and @phase == saved.phase(tour.today(now))
    and if @prices is some(shown) {
      shown.is_true_of(saved, db, user, tour.today(now)) and may_see_bookings(db, user, @id)
    }
}

// Who has confirmed, and at what price, is only for an operator or a rancher on the route.
pub spec fn may_see_bookings(db: State, user: User, id: Str) -> Bool {
  user.role >= Role.operator.rank()
    or (db.tours.row(id) is some(saved)
      and any ranch_id in saved.route { db.ranches.row(ranch_id)?.rancher_id == user.id })
}

// Gives the earliest first.
export query list(user: User, now: Now, db: State) -> List<Summary> {
  claim if succeeds {
    every shown in result { shown.is_right_for(db, user, now) }
  }

  summaries(db, user, now).map(shown => with_requests(db, user, shown))
}

fn summaries(db: State, user: User, now: Moment) -> List<Summary> {
  claim if succeeds {
    every shown in result { shown.is_right_for(db, user, now) }
  }

  access.tour_ids(db, user, now)
    .map(id => summary(db, user, now, id))
    .sorted_by(it => it.details.flies_on)
}

// `km` has the distances among the base and then each stop. `revision` is none for a rancher whom
// the tour doesn't list, since it would tell them of its bookings.
pub data TourPage { summary: Summary, km: List<List<Int>>, revision: Int? }

export query page(user: User, now: Now, db: State, id: Text) -> TourPage {
  claim if succeeds and result.revision is not none { may_see_bookings(db, user, id) }

  claim if succeeds {
    result.summary.id == id and result.summary.is_right_for(db, user, now)
  }

  shown = with_requests(db, user, summary(db, user, now, id))
  match access.find_tour(db, user, now, id) {
    :notice(notice) => TourPage {
      summary: shown,
      km: km_among(notice.chart, notice.route.size),
      revision: none,
    }
    :whole(whole) => TourPage {
      summary: shown,
      km: km_among(whole.chart, whole.route.size),
      revision: whole.revision,
    }
  }
}

fn km_among(distances: Chart, stop_count: Int) -> List<List<Int>> {
  places = [chart.base] + List.filled_by(stop_count, stop => stop)
  places.map(from => places.map(to => Int(distances.km[from][to])))
}

fn summary(db: State, user: User, now: Moment, id: Str) -> Summary {
  claim if succeeds { result.id == id and result.is_right_for(db, user, now) }

  visible = access.find_tour(db, user, now, id)
  route = visible.route().map(ranch_id => db.place_name(ranch_id))
  match visible {
    :notice(notice) => Summary {
      id,
      details: notice.details.in_force(),
      phase: :open,
      route,
      prices: none,
    }
    :whole(whole) => Summary {
      id,
      details: whole.details.in_force(),
      phase: whole.phase(tour.today(now)),
      route,
      prices: prices(db, user, whole, tour.today(now)),
    }
  }
}

// This is a step of its own, so that privacy.stet needn't look inside the rest of a summary.
fn with_requests(db: State, user: User, take shown: Summary) -> Summary {
  applicants = requests.applicants(db, user, shown.id)
  Summary { ..shown, applicants }
}

fn prices(db: State, user: User, whole: Tour, day: Date) -> Prices {
  claim result.is_true_of(whole, db, user, day)

  Prices {
    stops: whole.stops().map(stop => priced_stop(db, user, whole, stop, day)),
    flight_km: whole.chart.flight_km(whole.confirmed()),
    travel_cost: whole.travel_cost(),
  }
}

pub fn priced_stop(db: State, user: User, whole: Tour, stop: Stop, day: Date) -> PricedStop {
  claim result.is_true_of(whole, stop) and result.tells_of_limit(whole, stop, db, user, day)

  ranch_id = whole.route[stop]
  (price, alone) = (whole.quote(stop).price, whole.cost_alone(stop))
  PricedStop {
    ranch_id,
    name: db.place_name(ranch_id),
    is_mine: access.runs(db, user, ranch_id),
    standing: standing(whole, stop),
    is_waiting: whole.is_waiting(stop, day),
    limit: access.limit(db, user, whole, stop, day),
    price,
    alone,
    savings: alone - price,
  }
}

fn standing(whole: Tour, stop: Stop) -> Standing {
  if whole.has_confirmed(stop) { return :confirmed }
  if whole.neighbor_harmed_by(stop) is none { :may_join } else { :blocked }
}
