// Plays long, drawn runs on the real server and on the plain model, and compares them at each step.
import calls { CallError, Edit, Seen }
import random
import server/scenarios { TestClient, kill, start, wait }
import ../share/units { Dollars, Km, Limit, Rate }
import ./account { signed_in }
import ./booking
import ./corrections
import ./distances { Leg }
import ./main { play }
import ./offers
import ./people { invited }
import ./plain_tour { Answer, Distances, PlainPlan, PlainTour, home, ranch_count }
import ./planning { Plan }
import ./tour { Details, Position, Quote }
import ./tours { Standing }
import ./helpers/district { add_ranch }
import ./helpers/samples { march }

type Step =
  | look(ranch: Int)
  | join(ranch: Int)  // with the quote that they last looked at
  | leave(ranch: Int)
  | set_limit(ranch: Int, cents: Int?)
  | replan(PlainPlan)
  | relocate(ranch: Int, spot: Spot)  // The operator corrects its distances, in their own list.
  | cancel
  | next_day
  | restart

// It's `tenths` of a km past x, so that the operator has to round its distances.
data Spot { x: Int, y: Int, tenths: Int = 0 }

// A quote on a rancher's screen, and how many changes the model had had by then.
data Glance {
  quote: Quote = Quote { revision: 0, price: 0 },
  limit: Limit? = none,
  changes: Int = -1,
}

type Run {
  operator: TestClient,
  ranchers: List<TestClient>,
  ranch_ids: List<Text>,
  spots: List<Spot>,  // The base's is last.
  id: Text = "",
  model: PlainTour,
  glances: List<Glance> = List.filled(ranch_count, Glance {}),
  today: Int = 1,
  has_limits: Bool = false,
  is_rounded: Bool = false,
  paid: Map<Text, Dollars> = Map(),  // by each confirmed ranch, as the server last said
}

// ## Drawing a run

// Spots are few, so that ranches often tie, lie in a line, or are at the base.
fn draw_spot(edit rng: random.Rng) -> Spot {
  if rng.below(12) == 0 { return Spot { x: 0, y: 0 } }
  Spot { x: 37 * rng.below(8), y: 29 * rng.below(3) }
}

// These are on one road, and often within a km or two of the base.
fn draw_uneven_spot(edit rng: random.Rng) -> Spot {
  Spot { x: [0, 1, 37, 74, 111][rng.below(5)], y: 0, tenths: [0, 4, 4, 8, 8][rng.below(5)] }
}

fn draw_rate(edit rng: random.Rng) -> Int { [1, 101, 400, 1 + rng.below(100_000)][rng.below(4)] }

// The ranches are 37.4 km apart, so many of their distances are a km longer than a detour.
fn spaced_unevenly() -> List<Step> {
  List.filled_by(ranch_count, it => :relocate(it, Spot {
    x: 37 * (it + 1),
    y: 0,
    tenths: 4 * (it + 1),
  }))
}

// A ranch changes its mind four times over, which takes it close to its limit for the day.
fn dithering(ranch: Int) -> List<Step> {
  var steps = List<Step>()
  for _ in 0..4 {
    steps.extend([:look(ranch), :leave(ranch), :look(ranch), :join(ranch)])
  }

  steps
}

// Most are within a cent of the ranch's share in some group, where a slip would show.
fn Run.draw_limit(self, edit rng: random.Rng, ranch: Int) -> Int? {
  if rng.below(8) == 0 { return none }
  var group: List<Int> = [ranch]
  for other in @model.plan.route {
    if other != ranch and rng.below(3) > 0 { group.push(other) }
  }

  max(1, @model.shares(group)[ranch] + [-1, 0, 0, 1][rng.below(4)])
}

// Gives one step, or a few that go together. Most presses come straight after a look.
fn Run.draw_steps(self, edit rng: random.Rng) -> List<Step> {
  ranch = rng.below(ranch_count)
  has_closed = @today > @model.plan.closes_on
  if has_closed and rng.below(4) == 0 {
    return [:replan(PlainPlan { ..@model.plan, closes_on: @today, flies_on: @today + 2 })]
  }

  // The ranch leaves first, or the tour would keep its distances.
  if @is_rounded and rng.below(4) == 0 {
    spot = draw_uneven_spot(edit rng)
    return [:look(ranch), :leave(ranch), :relocate(ranch, spot), :replan(@model.plan)]
  }

  if @has_limits and rng.below(2) == 0 {
    step = Step.set_limit(ranch, @draw_limit(edit rng, ranch))
    return match rng.below(10) {
      0 => [step]
      1 | 2 => [:look(ranch), :leave(ranch)]
      else => [:look(ranch), step]
    }
  }

  match rng.below(100) {
    0..=33 => [:look(ranch), :join(ranch)]
    34..=37 => dithering(ranch)
    38..=47 => [:look(ranch), :leave(ranch)]
    48..=53 => [:look(ranch)]
    54..=62 => [:join(ranch)]
    63..=67 => [:leave(ranch)]
    68..=90 => [:replan(@draw_plan(edit rng))]
    91..=95 => [:relocate(ranch, draw_spot(edit rng))]
    96..=98 => [:next_day]
    else => [:restart]
  }
}

fn Run.draw_plan(self, edit rng: random.Rng) -> PlainPlan {
  var plan = @model.plan
  (at, other) = (rng.below(plan.route.size), rng.below(plan.route.size))
  unlisted = List.filled_by(ranch_count, ranch => ranch).filter(it => not plan.route.has(it))
  newcomer = unlisted[rng.below(unlisted.size)]
  match rng.below(13) {
    0 | 1 => plan.rate = draw_rate(edit rng)
    2 | 3 => plan.route.swap(at, other)
    4 => plan.route.remove(at)
    5 | 6 | 7 => plan.route.insert(at, newcomer)
    8 => plan.route[at] = rng.below(ranch_count)
    9 => plan.closes_on = max(1, @today - 1 + rng.below(5))
    10 => plan.note = "Fuel at stop {at}"
    11 => plan.flies_on = @today + rng.below(5)
    else => {}  // The form is saved as it was.
  }

  plan
}

// ## Taking a step

fn distances_among(spots: [Spot]) -> Distances {
  var km: Distances = [[0; ranch_count + 1]; ranch_count + 1]
  for a, from in spots {
    for b, to in spots {
      tenths = (10 * (from.x - to.x) + from.tenths - to.tenths).abs()
      km[a][b] = (tenths + 5) / 10 + (from.y - to.y).abs()
    }
  }

  km
}

fn begin(edit rng: random.Rng) -> Run {
  operator = signed_in("admin")
  people = List.filled_by(ranch_count, ranch => invited("rancher{ranch}"))
  var spots = List.filled_by(ranch_count, _ => draw_spot(edit rng))

  // A route in a drawn order zigzags, so its ranches block each other and it seldom fills.
  if rng.below(3) > 0 { spots.sort_by(spot => (spot.x, spot.y)) }
  spots.push(Spot { x: 0, y: 0 })
  plan = PlainPlan { route: [0, 1, 2, 3, 4], rate: draw_rate(edit rng), closes_on: 2, flies_on: 4 }
  var run = Run {
    ranch_ids: List.filled_by(ranch_count, it => add_ranch(operator, "Ranch {it}", people[it].1)),
    ranchers: people.map(((client, _)) => copy client),
    model: PlainTour { plan, km: distances_among(spots) },
    operator,
    spots,
  }

  for ranch in 0..ranch_count { run.enter_distances(ranch) }
  run.id = run.operator.send(Server.planning.open(run.real_plan(plan)))
  run
}

// The form has the base, and then the other ranches by name.
fn Run.enter_distances(self, ranch: Int) {
  km = distances_among(@spots)[ranch]
  places = [home] + List.filled_by(ranch_count, it => it).filter(it => it != ranch)
  seen = @operator.send(Server.distances.list(:ranch(@ranch_ids[ranch])))
  typed = List.filled_by(seen.size, i => Leg { ..seen[i], km: Km.of(km[places[i]]) })
  _ = @operator.send(Server.distances.save(:ranch(@ranch_ids[ranch]), Edit.of(seen, typed)))
}

fn Run.real_plan(self, plan: PlainPlan) -> Plan {
  details = Details {
    title: "Long run",
    flies_on: march(plan.flies_on),
    closes_on: march(plan.closes_on),
    rate: Rate.of(Dollars.units(plan.rate)) else panic("a drawn rate is in range"),
    note: plan.note,
  }

  Plan { details, route: plan.route.map(ranch => @ranch_ids[ranch]) }
}

const refusals: List<(Text, Answer)> = [
  ("no such ranch on this tour's route", :not_listed),
  ("Bookings for this tour have closed", :not_open),
  ("This tour has been canceled.", :not_open),
  ("already on this tour", :already_confirmed),
  ("isn't on this tour", :not_confirmed),
  ("five times today", :too_many_joins),
  ("has changed since you saw it", :out_of_date),
  ("would raise the price", :raises_a_price),
  ("can't be below its share", :below_share),
  ("so it can't be changed", :over),
  ("The last day for bookings", :bad_dates),
  ("flying day has already passed", :bad_dates),
  ("at least one ranch", :bad_route),
  ("up to five ranches", :bad_route),
  ("listed twice", :bad_route),
  // The operator's own list is never 2 km out here, so that alone is never the reason.
  ("below zero", :bad_distances),
  ("This tour keeps", :bad_distances),
  ("Ranches have confirmed", :touches_a_booking),
]

// Any other failure, such as a broken rule's 500, fails the test.
fn answer_to(call: fn() fails CallError) -> Answer {
  call() catch error {
    return (refusals.first_where(((words, _)) => error.message.contains(words)) else fail error).1
  }

  :done
}

// Takes the step on the server and on the model, and returns the answer that both gave.
fn Run.take_step(edit self, step: Step) -> Answer {
  real = @on_server(step)
  expected: Answer = match step {
    :join(ranch) => @model.join(ranch, @glances[ranch].changes, @today)
    :leave(ranch) => @model.leave(ranch, @glances[ranch].changes, @today)
    :set_limit(ranch, cents) => {
      seen = @glances[ranch]
      @model.set_limit(ranch, cents, seen.changes, seen.limit.map(it => it.units), @today)
    }
    :replan(plan) => @model.replan(plan, distances_among(@spots), @today)
    :cancel => @model.cancel(@today)
    :look(_) | :relocate(_, _) | :next_day | :restart => :done
  }

  if @today > @model.plan.closes_on { @model.end_waits() }
  expect (step, real) == (step, expected)
  real
}

fn Run.on_server(edit self, step: Step) -> Answer {
  answer_to(() => match step {
    :look(ranch) => @look(ranch)
    :join(ranch) => @ranchers[ranch].send(
      Server.booking.join(@id, @ranch_ids[ranch], Seen.of(@glances[ranch].quote))
    )
    :leave(ranch) => @ranchers[ranch].send(
      Server.booking.leave(@id, @ranch_ids[ranch], Seen.of(@glances[ranch].quote))
    )
    :set_limit(ranch, cents) => {
      seen = Seen.of(Position { quote: @glances[ranch].quote, limit: @glances[ranch].limit })
      limit = cents.map(it => Limit.of(Dollars.units(it)) else panic("a drawn limit is in range"))
      @ranchers[ranch].send(Server.booking.set_limit(@id, @ranch_ids[ranch], seen, limit))
    }
    :replan(plan) => {
      change = Edit.of(@real_plan(@model.plan), @real_plan(plan))
      _ = @operator.send(Server.planning.update(@id, change))
    }
    :relocate(ranch, spot) => {
      @spots[ranch] = spot
      @enter_distances(ranch)
    }
    :cancel => {
      revision = @operator.send(Server.tours.page(@id)).revision else 0
      @operator.send(Server.planning.cancel(@id, Seen.of(revision)))
    }
    :next_day => {
      wait(24h)
      @today += 1
    }
    :restart => {
      kill()
      start([])
    }
  })
}

// ## Comparing

// Keeps the quote on a rancher's screen, after checking the rest of their offer.
fn Run.look(edit self, ranch: Int) {
  if not @model.plan.route.has(ranch) { return }
  [offer] = @ranchers[ranch].send(Server.offers.on_tour(@id)) else panic("they have one ranch")
  expect offer.quote.price.units == @model.shares_with(ranch)[ranch]
  expect offer.has_joins_left != @model.has_joined_five_times(ranch, @today)
  expect offer.agreed.map(price => price.units) == @model.agreed[ranch]
  expect offer.share_if_all_join.units == @model.shares(@model.plan.route)[ranch]

  neighbors = @model.confirmed().filter(it => it != ranch)
  now = @model.shares(@model.confirmed())
  then = if offer.agreed is none { @model.shares_with(ranch) } else { @model.shares(neighbors) }
  expect offer.effects.map(it => (it.name, it.from.units, it.to.units))
    == neighbors.map(it => (Text("Ranch {it}"), now[it], then[it]))
  @glances[ranch] = Glance { quote: offer.quote, limit: offer.stop.limit, changes: @model.changes }
}

// Checks the operator's view of the tour, and returns what each confirmed ranch is told it pays.
fn Run.checked_prices(self) -> Map<Text, Dollars> {
  page = @operator.send(Server.tours.page(@id))
  (route, confirmed) = (@model.plan.route, @model.confirmed())
  expect page.summary.details == @real_plan(@model.plan).details
  expect page.summary.phase.name == @model.phase(@today)
  places = [home] + route
  expect page.km == places.map(from => places.map(to => @model.km[from][to]))

  expect (@operator.send(Server.corrections.on_tour(@id)).misfit is none)
    == @model.corrections_fit(route, distances_among(@spots))

  prices = page.summary.prices else panic("an operator sees everything")
  expect prices.flight_km == @model.flight_km(confirmed)
  expect prices.travel_cost.units == @model.cost(confirmed)
  expect prices.stops.map(it => it.ranch_id) == route.map(ranch => @ranch_ids[ranch])
  for at, ranch in route {
    shown = prices.stops[at]
    (price, alone) = (@model.shares_with(ranch)[ranch], @model.cost([ranch]))
    expect (shown.price.units, shown.alone.units, shown.savings.units)
      == (price, alone, alone - price)
    expect shown.price >= 0
    expect shown.standing == standing_in(@model, ranch)
    expect shown.is_waiting == @model.waiting().has(ranch)
    expect shown.limit.map(it => it.units) == @model.limits[ranch]
  }

  paying = prices.stops.filter(it => it.standing is :confirmed)
  expect paying.sum(it => it.price) == prices.travel_cost
  expect paying.all(it => not (it.limit is some(limit) and it.price > limit))
  Map.of(paying, it => (it.ranch_id, it.price))
}

fn standing_in(model: PlainTour, ranch: Int) -> Standing {
  if model.agreed[ranch] is not none { return :confirmed }
  if model.is_blocked(ranch) { :blocked } else { :may_join }
}

// What a run came to, for telling whether runs reach the cases that matter.
data Reached {
  answers: Set<Answer> = Set(),
  most_confirmed: Int = 0,
  most_joined_at_once: Int = 0,
  most_gone_at_once: Int = 0,
  most_confirmed_with_a_shortcut: Int = 0,
  has_met_a_negative_share: Bool = false,
}

fn Run.play_steps(edit self, steps: [Step], edit reached: Reached) {
  for step in steps {
    was = @paid
    answer = @take_step(step)
    @paid = @checked_prices()

    // This doesn't rest on the model. Only a departure takes a ranch off, or raises its price.
    if not (step is :leave(_) and answer is :done) {
      expect was.all((ranch_id, price) => @paid.get(ranch_id) is some(now) and now <= price)
    }

    reached.answers.add(answer)
    reached.most_confirmed = max(reached.most_confirmed, @paid.size)
    reached.most_joined_at_once = max(reached.most_joined_at_once, @paid.size - was.size)
    reached.most_gone_at_once = max(reached.most_gone_at_once, was.size - @paid.size)
    if @is_rounded { @note_rounding(edit reached) }
  }
}

fn Run.note_rounding(self, edit reached: Reached) {
  (km, places) = (@model.km, @model.confirmed() + [home])
  if places.any(a => places.any(b => places.any(via => km[a][b] > km[a][via] + km[via][b]))) {
    reached.most_confirmed_with_a_shortcut = max(reached.most_confirmed_with_a_shortcut, @paid.size)
  }

  if @operator.send(Server.corrections.on_tour(@id)).misfit is some(why)
      and why.contains("below zero") {
    reached.has_met_a_negative_share = true
  }
}

fn Run.days_until(self, day: Int) -> List<Step> { List.filled(max(0, day - @today), Step.next_day) }

// Each listed ranch tries to join. Then come 100 draws, a few in the three days after the flying
// day, the tour's end, and a few more.
fn play_run(seed: Int, has_limits: Bool = false, is_rounded: Bool = false) -> Reached {
  var rng = random.new(seed), reached = Reached {}
  var run = begin(edit rng)
  (run.has_limits, run.is_rounded) = (has_limits, is_rounded)
  if is_rounded {
    run.play_steps(spaced_unevenly() + [Step.replan(run.model.plan)], edit reached)
  }

  for ranch in rng.sample([0, 1, 2, 3, 4], 5) {
    run.play_steps([:look(ranch), :join(ranch)], edit reached)
  }

  for _ in 0..100 { run.play_steps(run.draw_steps(edit rng), edit reached) }
  run.play_steps(run.days_until(run.model.plan.flies_on + 1 + rng.below(3)), edit reached)
  for _ in 0..8 { run.play_steps(run.draw_steps(edit rng), edit reached) }
  ending: List<Step> = if rng.below(2) == 0 {
    [:cancel]
  } else {
    run.days_until(run.model.plan.flies_on + 4)
  }

  run.play_steps(ending + [Step.cancel], edit reached)
  for _ in 0..8 { run.play_steps(run.draw_steps(edit rng), edit reached) }
  reached
}

test "a long run of joins, departures and edits agrees with the plain model" (seed: Int)
    with scenarios {
  set_time_limit(5m)
  play(() => { _ = play_run(seed) })
}

// Runs that stopped short of these would agree with the model too. If you change how they're drawn,
// this may need another seed.
test "a run can fill the tour, and meet every refusal" with scenarios {
  set_time_limit(5m)
  play(() => {
    reached = play_run(5)
    expect reached.most_confirmed == 5
    expect Answer.all.filter(answer => not reached.answers.has(answer)) == [:below_share]
  })
}

test "a long run with limits agrees with the plain model too" (seed: Int) with scenarios {
  set_time_limit(5m)
  play(() => { _ = play_run(seed, has_limits: true) })
}

test "a run with limits can move several ranches at once, and meet a limit's refusal"
    with scenarios {
  set_time_limit(5m)
  play(() => {
    reached = play_run(5, has_limits: true)
    expect reached.most_joined_at_once >= 3 and reached.most_gone_at_once >= 3
    expect reached.answers.has(:below_share)
  })
}

test "a long run with rounded distances agrees with the plain model too" (
  seed: Int,
  has_limits: Bool,
) with scenarios {
  set_time_limit(5m)
  play(() => { _ = play_run(seed, has_limits: has_limits, is_rounded: true) })
}

test "a run with rounded distances can use the km, and be refused it" with scenarios {
  set_time_limit(5m)
  play(() => {
    reached = play_run(5, is_rounded: true)
    expect reached.most_confirmed_with_a_shortcut == 5 and reached.has_met_a_negative_share
  })
}
