// One tour, and what happens when a ranch joins or leaves it. Shares aren't saved. They're worked
// out from who has confirmed, so they can't fall out of step.
import time { Date }
import ../share/units { Dollars, Limit, Rate, grace_days, max_stops }
import ./chart { Group, Stop, group_of }
import ./settling { Terms }
import ./shares { ShareableChart }
import ./tour_rules

pub type Title = Text
  where not it.is_blank() and it.char_count() <= 80, "Name the tour, in up to 80 characters."

pub type Note = Text where it.char_count() <= 1_000, "Keep this to 1,000 characters."

// `closes_on` is the last day on which a ranch may join or leave. Show a saved tour's `in_force`.
pub data Details { title: Title, flies_on: Date, closes_on: Date, rate: Rate, note: Note }

pub fn Details.dates(self) -> (Date, Date) { (@flies_on, @closes_on) }

// Earlier releases saved tours with bookings through the flying day. Those close the day before.
pub fn Details.in_force(self) -> Details {
  claim result == Details { ..self, closes_on: result.closes_on }
  claim every day: Date {
    (day <= result.closes_on) == (day <= @closes_on and day < @flies_on)
  }

  if @closes_on < @flies_on { return self }
  Details { ..self, closes_on: @flies_on.plus_days(-1) else panic("no tour flies in the year 0") }
}

// The ranches' ids, in flying order.
pub type Route = List<Text> where 1 <= it.size <= max_stops and Set.of(it).size == it.size

pub data Tour {
  details: Details,
  route: Route,
  chart: ShareableChart,
  // The price at which each stop's ranch confirmed, or none if it hasn't.
  agreed: [Dollars?; max_stops] = [none; max_stops],
  is_canceled: Bool = false,
  // This goes up with every change but a limit that moves nobody, so a quote is out of date even if
  // a ranch joined and left again.
  revision: Int = 1,
  // One of these may be left from a wait that has ended, so read it with `limit`.
  limits: [Limit?; max_stops] = [none; max_stops],
}

// `flying_day_over` is like `closed`, since the operator may yet say that it wasn't flown.
pub type Phase = open | closed | flying_day_over | flown | canceled

// The date in Darwin, whose clocks never change.
pub fn today(now: Moment) -> Date { time.date(now + 570m) }

pub fn Tour.phase(self, day: Date) -> Phase {
  claim (result is :open)
    == (not result.is_over() and day <= @details.closes_on and day < @details.flies_on)
  claim (result is :flying_day_over) == (not result.is_over() and day > @details.flies_on)
  claim result.is_over() == (@is_canceled or time.days_between(@details.flies_on, day) > 3)

  // The page charges for a flown tour, and not for a canceled one.
  claim (result is :canceled) == @is_canceled

  if @is_canceled { return :canceled }
  if time.days_between(@details.flies_on, day) > grace_days { return :flown }
  if day > @details.flies_on { return :flying_day_over }
  if day > @details.closes_on or day == @details.flies_on { :closed } else { :open }
}

pub fn Phase.is_over(self) -> Bool { self is :flown | :canceled }

pub fn Tour.stops(self) -> List<Stop> {
  claim result.size == @route.size and every at, stop in result { stop == at }

  every_stop.filter(stop => stop < @route.size)
}

pub const every_stop: [Stop; max_stops] = [0, 1, 2, 3, 4]

pub fn Tour.stop_of(self, ranch_id: Str) -> Stop? {
  claim if result is some(stop) { stop < @route.size and @route[stop] == ranch_id }
  claim every stop: Stop {
    if @route.get(stop) == ranch_id { result == stop }
  }

  Stop.of(try @route.find_where(id => id == ranch_id))
}

pub fn Tour.has_confirmed(self, stop: Stop) -> Bool { @agreed[stop] is not none }

pub fn Tour.confirmed(self) -> Group {
  claim every stop: Stop { result[stop] == (@agreed[stop] is not none) }

  var group = [false; max_stops]
  for stop in 0..max_stops { group[stop] = @has_confirmed(stop) }
  group
}

// ## Prices

pub fn Tour.travel_cost(self) -> Dollars {
  claim result.units == @details.rate.units * @chart.flight_km(@confirmed())

  shares.travel_cost(@chart, @details.rate, @confirmed())
}

pub fn Tour.shares(self) -> List<Dollars> {
  claim result.sum() == @travel_cost()
  claim shares.are_averages(result, @chart, @details.rate, @confirmed())

  shares.divide(@chart, @details.rate, @confirmed())
}

pub data Booking { ranch_id: Text, agreed: Dollars, share: Dollars }

// The confirmed ranches, in flying order.
pub fn Tour.bookings(self) -> List<Booking> {
  // The rules on saved tours compare these, so one that was left out would go unprotected.
  claim every stop: Stop {
    if stop < @route.size and @agreed[stop] is some(agreed) {
      any booking in result {
        booking.ranch_id == @route[stop]
          and booking.agreed == agreed
          and booking.share == @shares()[stop]
      }
    }
  }

  // They compare the order too, so there's one booking for each confirmed stop, in the route's
  // order.
  spec confirmed_stops = every_stop.filter(stop => stop < @route.size and @agreed[stop] is not none)
  claim result.map(booking => booking.ranch_id) == confirmed_stops.map(stop => @route[stop])

  prices = @shares()
  @stops().filter_map(stop => {
    some(Booking { ranch_id: @route[stop], agreed: try @agreed[stop], share: prices[stop] })
  })
}

pub fn Tour.cost_alone(self, stop: Stop) -> Dollars {
  claim result.units
    == @details.rate.units * (@chart.km[chart.base][stop] + @chart.km[stop][chart.base])

  shares.travel_cost(@chart, @details.rate, group_of([stop]))
}

// Everyone's share if this stop's ranch were on the tour, or if it weren't.
pub fn Tour.shares_if(self, stop: Stop, is_aboard: Bool) -> List<Dollars> {
  var group = @confirmed()
  group[stop] = is_aboard
  shares.divide(@chart, @details.rate, group)
}

pub fn Tour.shares_if_all_join(self) -> List<Dollars> {
  shares.divide(@chart, @details.rate, group_of(@stops()))
}

// What a ranch would pay if it joined now, or does pay if it has.
pub data Quote { revision: Int, price: Dollars }

pub fn Tour.quote(self, stop: Stop) -> Quote {
  // Without this, a new revision needn't outdate a quote.
  claim result.revision == @revision

  Quote { revision: @revision, price: @shares_if(stop, true)[stop] }
}

// The first confirmed neighbor whose price would rise if this stop's ranch joined.
pub fn Tour.neighbor_harmed_by(self, joiner: Stop) -> Stop? {
  claim (result is none) == every other: Stop {
    not @has_confirmed(other) or @shares_if(joiner, true)[other] <= @shares()[other]
  }

  (now, then) = (@shares(), @shares_if(joiner, true))
  every_stop.first_where(stop => @has_confirmed(stop) and then[stop] > now[stop])
}

// ## Joining and leaving

pub type Refusal =
  | not_open(Phase)
  | already_confirmed
  | not_confirmed
  | too_many_joins
  | out_of_date
  | raises_price_of(Stop)
  | below_share(Dollars)

// How often a ranch may join one tour in a day, so that it can't keep outdating the others' quotes.
pub const max_daily_joins = 5

// `joins_today` is how many this stop's ranch has used already.
pub fn Tour.join(edit self, stop: Stop, shown: Quote, day: Date, joins_today: Int) {
  spec was = old self

  // A ranch is turned away for these reasons, and for no other.
  claim succeeds
    == (was.phase(day) is :open
      and not was.has_confirmed(stop)
      and joins_today < 5
      and shown == was.quote(stop)
      and every other: Stop {
        not was.has_confirmed(other) or was.shares_if(stop, true)[other] <= was.shares()[other]
      })

  // The rancher pays what they were shown, and nobody is dropped or pays more than before.
  claim if succeeds { @has_confirmed(stop) and @shares()[stop] == shown.price }
  claim every other: Stop {
    if was.has_confirmed(other) {
      @has_confirmed(other) and @shares()[other] <= was.shares()[other]
    }
  }

  claim if succeeds { @limits[stop] is none }
  claim every other: Stop { other == stop or @limits[other] == was.limits[other] }

  claim if succeeds { tour_rules.protects_prices(was, self) }
  claim if succeeds { tour_rules.books_at_quote(was, self) }

  // Every quote that has been given is now out of date.
  claim if succeeds { @revision > was.revision } else { self == was }

  if @phase(day) is not :open { fail Refusal.not_open(@phase(day)) }
  if @has_confirmed(stop) { fail Refusal.already_confirmed }
  if joins_today >= max_daily_joins { fail Refusal.too_many_joins }
  if shown != @quote(stop) { fail Refusal.out_of_date }
  if @neighbor_harmed_by(stop) is some(neighbor) { fail Refusal.raises_price_of(neighbor) }
  @agreed[stop] = shown.price
  @limits[stop] = none
  @revision += 1
}

// `shown` keeps a request that arrives late from undoing a newer booking.
pub fn Tour.leave(edit self, stop: Stop, shown: Quote, day: Date) {
  spec was = old self
  claim succeeds
    == (was.phase(day) is :open and was.has_confirmed(stop) and shown == was.quote(stop))
  claim if succeeds { not @has_confirmed(stop) and @revision > was.revision } else { self == was }
  claim every other: Stop { other == stop or @agreed[other] == was.agreed[other] }
  claim if succeeds { @limits[stop] is none }
  claim every other: Stop { other == stop or @limits[other] == was.limits[other] }

  if @phase(day) is not :open { fail Refusal.not_open(@phase(day)) }
  if not @has_confirmed(stop) { fail Refusal.not_confirmed }
  if shown != @quote(stop) { fail Refusal.out_of_date }
  @agreed[stop] = none
  @limits[stop] = none
  @revision += 1
}

// ## Limits

// A waiting ranch's limit lapses when bookings close or the tour is canceled.
pub fn Tour.limit(self, stop: Stop, day: Date) -> Limit? {
  claim result is none or result == @limits[stop]
  claim if @agreed[stop] is none and (@is_canceled or day > @details.closes_on) { result is none }

  if stop < @route.size and (@has_confirmed(stop) or @phase(day) is :open) {
    @limits[stop]
  } else {
    none
  }
}

pub fn Tour.is_waiting(self, stop: Stop, day: Date) -> Bool {
  not @has_confirmed(stop) and @limit(stop, day) is not none
}

// Whether setting a limit would start a wait, which uses one of the day's joins.
pub fn Tour.is_out(self, stop: Stop, day: Date) -> Bool {
  not @has_confirmed(stop) and not @is_waiting(stop, day)
}

// What a rancher has to have seen, to set a limit. A limit needn't outdate the quote, so the old
// one is here to keep a request that arrives late from undoing a newer one.
pub data Position { quote: Quote, limit: Limit? }

pub fn Tour.position(self, stop: Stop, day: Date) -> Position {
  Position { quote: @quote(stop), limit: @limit(stop, day) }
}

pub spec fn Tour.accepts_limit(
  self,
  stop: Stop,
  limit: Limit?,
  shown: Position,
  day: Date,
  joins_today: Int,
) -> Bool {
  @phase(day) is :open
    and shown.quote == @quote(stop)
    and shown.limit == @limit(stop, day)
    and if limit is some(most) {
      if @has_confirmed(stop) {
        most >= @quote(stop).price
      } else {
        @is_waiting(stop, day) or joins_today < 5
      }
    }
}

// A `limit` of none removes it.
pub fn Tour.set_limit(
  edit self,
  stop: Stop,
  limit: Limit?,
  shown: Position,
  day: Date,
  joins_today: Int,
) {
  spec was = old self

  // A limit is refused for these reasons, and for no other.
  claim succeeds == was.accepts_limit(stop, limit, shown, day, joins_today)
  claim if fails { self == was } else { @limits[stop] == limit }
  claim identical(self, Tour { ..was, limits: @limits, revision: @revision })
  claim every other: Stop { other == stop or @limits[other] == was.limits[other] }

  // Quotes are outdated exactly when the two steps will move someone.
  claim if succeeds {
    @revision == was.revision + if @terms().settle(@confirmed()) == @confirmed() { 0 } else { 1 }
  }

  if @phase(day) is not :open { fail Refusal.not_open(@phase(day)) }
  if limit is not none and @is_out(stop, day) and joins_today >= max_daily_joins {
    fail Refusal.too_many_joins
  }

  if shown != @position(stop, day) { fail Refusal.out_of_date }
  if @has_confirmed(stop) and limit is some(most) and most < shown.quote.price {
    fail Refusal.below_share(shown.quote.price)
  }

  @limits[stop] = limit
  if @terms().settle(@confirmed()) != @confirmed() { @revision += 1 }
}

pub fn Tour.is_within_limits(self) -> Bool {
  claim result == @is_affordable()

  prices = @shares()
  every stop in 0..@route.size {
    not (@has_confirmed(stop) and @limits[stop] is some(limit) and prices[stop] > limit)
  }
}

// No confirmed share is above its limit. `State.rules` keeps this true of every saved tour.
pub spec fn Tour.is_affordable(self) -> Bool {
  opaque

  @terms().can_afford(@confirmed())
}

pub fn Tour.terms(self) -> Terms {
  claim result.chart == @chart and result.rate == @details.rate
  claim every stop: Stop {
    result.limits[stop] == if stop < @route.size { @limits[stop] } else { none }
  }

  var limits = @limits
  for stop in 0..max_stops {
    if stop >= @route.size { limits[stop] = none }
  }

  Terms { chart: @chart, rate: @details.rate, limits }
}

// The tour after the two steps that follow each change. A ranch that comes off and rejoins has
// stayed, so it keeps the price that's on record.
pub fn Tour.settled(self, day: Date) -> Tour {
  claim identical(result, Tour { ..self, agreed: result.agreed })
  claim if @phase(day) is :open {
    result.confirmed() == @terms().settle(@confirmed()) and result.is_affordable()
  } else {
    identical(result, self)
  }

  claim every stop: Stop {
    if stop >= @route.size or @limits[stop] is none { result.agreed[stop] == @agreed[stop] }
  }

  claim if @is_affordable() and every stop: Stop { not @is_waiting(stop, day) } {
    identical(result, self)
  }

  if @phase(day) is not :open { return self }
  aboard = @terms().settle(@confirmed())
  prices = shares.divide(@chart, @details.rate, aboard)
  var agreed: [Dollars?; max_stops] = [none; max_stops]
  for stop in 0..max_stops {
    if aboard[stop] { agreed[stop] = @agreed[stop] else prices[stop] }
  }

  Tour { ..self, agreed }
}

// ## Proofs
// Nothing calls these. They're kept apart so that the proofs of the saved rules don't have to read
// them.

pub fn settling_keeps_its_promises(changed: Tour, day: Date) -> Tour {
  // No group is left waiting that could join.
  claim if changed.phase(day) is :open {
    every joiners: Group {
      joiners == settling.nobody or not changed.terms().could_join(result.confirmed(), joiners)
    }
  }

  // A ranch that joins is on record at its new share, and one that has stayed at its old price.
  claim every stop: Stop {
    if result.agreed[stop] is some(price) {
      price == (changed.agreed[stop] else result.shares()[stop])
    }
  }

  // Unless a departure has put someone above their limit, nobody comes off or pays more.
  claim if changed.is_affordable() {
    every stop: Stop {
      if changed.has_confirmed(stop) {
        result.has_confirmed(stop) and result.shares()[stop] <= changed.shares()[stop]
      }
    }
  }

  changed.settled(day)
}

pub fn joining_puts_nobody_above_a_limit(
  edit saved: Tour,
  stop: Stop,
  shown: Quote,
  day: Date,
  joins: Int,
) {
  claim if (old saved).is_affordable() { saved.is_affordable() }

  saved.join(stop, shown, day, joins)
}
