// A slow, plain model of one tour, written from SPEC.md and NOTES.md. It mustn't share any code
// with the server, or one slip would change both. Ranches are numbers, money is cents, and a day is
// one of March.

pub const ranch_count = 6
pub const home = ranch_count  // the base

// The km between every two places.
pub type Distances = [[Int; ranch_count + 1]; ranch_count + 1]

pub data PlainPlan { route: List<Int>, rate: Int, closes_on: Int, flies_on: Int, note: Text = "" }

pub data PlainTour {
  plan: PlainPlan,
  km: Distances,
  agreed: [Int?; ranch_count] = [none; ranch_count],
  limits: [Int?; ranch_count] = [none; ranch_count],
  is_canceled: Bool = false,
  changes: Int = 0,
  joins: List<(Int, Int)> = [],  // each with its ranch and its day
}

pub type Answer =
  | done
  | not_listed
  | not_open
  | already_confirmed
  | not_confirmed
  | too_many_joins
  | out_of_date
  | raises_a_price
  | below_share
  | over
  | bad_dates
  | bad_route
  | bad_distances
  | touches_a_booking

// ## Prices

pub fn PlainTour.confirmed(self) -> List<Int> {
  @plan.route.filter(ranch => @agreed[ranch] is not none)
}

pub fn PlainTour.flight_km(self, aboard: [Int]) -> Int {
  path = [home] + @plan.route.filter(ranch => aboard.has(ranch)) + [home]
  List.filled_by(path.size - 1, leg => @km[path[leg]][path[leg + 1]]).sum()
}

pub fn PlainTour.cost(self, aboard: [Int]) -> Int { @plan.rate * @flight_km(aboard) }

fn orders_of(ranches: [Int]) -> List<List<Int>> {
  if ranches.is_empty() { return [[]] }
  ranches.flat_map(
    first => orders_of(ranches.filter(it => it != first)).map(rest => [first] + rest)
  )
}

// The cost that each ranch adds, summed over these orders of joining.
fn PlainTour.added(self, orders: [List<Int>]) -> [Int; ranch_count] {
  var added = [0; ranch_count]
  for order in orders {
    for at, ranch in order { added[ranch] += @cost(order[..at + 1]) - @cost(order[..at]) }
  }

  added
}

// What each ranch pays, if just these are aboard.
pub fn PlainTour.shares(self, aboard: [Int]) -> [Int; ranch_count] {
  orders = orders_of(aboard)
  added = @added(orders)
  var cents = [0; ranch_count]
  for ranch in aboard { cents[ranch] = added[ranch] / orders.size }

  // The sort is stable, so a tie stays in flying order.
  for ranch in @plan.route.sorted_by(it => -(added[it] % orders.size)) {
    if cents.sum() < @cost(aboard) { cents[ranch] += 1 }
  }

  cents
}

// Everyone's share with this ranch aboard.
pub fn PlainTour.shares_with(self, ranch: Int) -> [Int; ranch_count] {
  @shares(@confirmed().filter(it => it != ranch) + [ranch])
}

pub fn PlainTour.is_blocked(self, ranch: Int) -> Bool {
  (now, then) = (@shares(@confirmed()), @shares_with(ranch))
  @confirmed().any(neighbor => then[neighbor] > now[neighbor])
}

pub fn PlainTour.has_joined_five_times(self, ranch: Int, today: Int) -> Bool {
  @joins.count(it => it == (ranch, today)) >= 5
}

// ## What a rancher does
// `seen` is how many changes there had been when they last looked.

pub fn PlainTour.join(edit self, ranch: Int, seen: Int, today: Int) -> Answer {
  if not @plan.route.has(ranch) { return :not_listed }
  if @is_canceled or today > @plan.closes_on { return :not_open }
  if @agreed[ranch] is not none { return :already_confirmed }
  if @has_joined_five_times(ranch, today) { return :too_many_joins }
  if seen != @changes { return :out_of_date }
  if @is_blocked(ranch) { return :raises_a_price }
  @agreed[ranch] = @shares_with(ranch)[ranch]
  @limits[ranch] = none
  @joins.push((ranch, today))
  @changes += 1
  @take_two_steps()
  :done
}

pub fn PlainTour.leave(edit self, ranch: Int, seen: Int, today: Int) -> Answer {
  if not @plan.route.has(ranch) { return :not_listed }
  if @is_canceled or today > @plan.closes_on { return :not_open }
  if @agreed[ranch] is none { return :not_confirmed }
  if seen != @changes { return :out_of_date }
  (@agreed[ranch], @limits[ranch]) = (none, none)
  @changes += 1
  @take_two_steps()
  :done
}

// `seen_limit` is the one that they had when they last looked.
pub fn PlainTour.set_limit(
  edit self,
  ranch: Int,
  limit: Int?,
  seen: Int,
  seen_limit: Int?,
  today: Int,
) -> Answer {
  if not @plan.route.has(ranch) { return :not_listed }
  if @is_canceled or today > @plan.closes_on { return :not_open }
  before = @confirmed()
  uses_a_join = limit is not none and not (before + @waiting()).has(ranch)
  if uses_a_join and @has_joined_five_times(ranch, today) { return :too_many_joins }
  if seen != @changes or seen_limit != @limits[ranch] { return :out_of_date }
  if limit is some(most) and most < @shares(before)[ranch] { return :below_share }
  if uses_a_join { @joins.push((ranch, today)) }
  @limits[ranch] = limit
  @take_two_steps()
  if @confirmed() != before { @changes += 1 }
  :done
}

// ## What limits do

pub fn PlainTour.waiting(self) -> List<Int> {
  @plan.route.filter(ranch => @limits[ranch] is not none and @agreed[ranch] is none)
}

pub fn PlainTour.end_waits(edit self) {
  for ranch in @waiting() { @limits[ranch] = none }
}

fn PlainTour.above_limits(self, aboard: [Int]) -> List<Int> {
  shares = @shares(aboard)
  aboard.filter(ranch => @limits[ranch] is some(limit) and shares[ranch] > limit)
}

// Of any two groups, the one that has the first ranch where they differ comes first.
fn groups_of(ranches: [Int]) -> List<List<Int>> {
  first = ranches.first() else return [[]]
  others = groups_of(ranches[1..])
  others.map(rest => [first] + rest) + others
}

fn PlainTour.take_two_steps(edit self) {
  var aboard = @confirmed()
  loop {
    above = @above_limits(aboard)
    if above.is_empty() { break }
    aboard.retain(ranch => not above.has(ranch))
  }

  able = groups_of(@plan.route.filter(it => @limits[it] is not none and not aboard.has(it)))
    .filter(group => {
      (now, then) = (@shares(aboard), @shares(aboard + group))
      @above_limits(aboard + group).is_empty() and aboard.all(ranch => then[ranch] <= now[ranch])
    })

  aboard += able.sorted_by(group => -group.size)[0]
  shares = @shares(aboard)
  for ranch in 0..ranch_count {
    @agreed[ranch] = if aboard.has(ranch) { @agreed[ranch] else shares[ranch] } else { none }
  }
}

// ## What the operator does

pub fn PlainTour.is_over(self, today: Int) -> Bool { @is_canceled or today > @plan.flies_on + 3 }

pub fn PlainTour.phase(self, today: Int) -> Str {
  if @is_canceled { return "canceled" }
  if today <= @plan.closes_on { return "open" }
  if today <= @plan.flies_on { return "closed" }
  if @is_over(today) { "flown" } else { "flying_day_over" }
}

// `listed_km` is the operator's own list of distances.
fn PlainTour.corrected(self, listed_km: Distances) -> Distances {
  var km = listed_km
  for from in @confirmed() + [home] {
    for to in @confirmed() + [home] { km[from][to] = @km[from][to] }
  }

  km
}

pub fn PlainTour.corrections_fit(self, route: List<Int>, listed_km: Distances) -> Bool {
  (km, places) = (@corrected(listed_km), route + [home])
  tried = PlainTour { plan: PlainPlan { ..@plan, route }, km }
  places.all(a => places.all(b => places.all(via => km[a][b] - (km[a][via] + km[via][b]) < 2)))
    and groups_of(route).all(group => tried.added(orders_of(group)).all(cents => cents >= 0))
}

pub fn PlainTour.replan(edit self, plan: PlainPlan, listed_km: Distances, today: Int) -> Answer {
  if @is_over(today) { return :over }
  is_moved =
    (plan.route, plan.closes_on, plan.flies_on) != (@plan.route, @plan.closes_on, @plan.flies_on)
  if is_moved and not (today <= plan.closes_on < plan.flies_on) { return :bad_dates }
  if not (1 <= plan.route.size <= 5) or Set.of(plan.route).size < plan.route.size {
    return :bad_route
  }

  fits = @corrections_fit(plan.route, listed_km)
  if not fits and plan.route != @plan.route { return :bad_distances }
  km = if fits { @corrected(listed_km) } else { @km }

  (confirmed, places) = (@confirmed(), plan.route + [home])
  if plan.route.filter(ranch => confirmed.has(ranch)) != confirmed { return :touches_a_booking }
  if plan.rate != @plan.rate and not confirmed.is_empty() { return :touches_a_booking }

  is_same = plan == @plan and places.all(a => places.all(b => km[a][b] == @km[a][b]))
  if not is_same { @changes += 1 }
  if plan.flies_on != @plan.flies_on { @end_waits() }
  for ranch in @waiting() {
    if not plan.route.has(ranch) { @limits[ranch] = none }
  }

  @plan = plan
  @km = km
  if today <= plan.closes_on { @take_two_steps() }
  :done
}

pub fn PlainTour.cancel(edit self, today: Int) -> Answer {
  if @is_over(today) { return :over }
  @is_canceled = true
  @end_waits()
  @changes += 1
  :done
}
