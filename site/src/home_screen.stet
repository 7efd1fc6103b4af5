// The first screen lists the tours that are coming, and then those that are over.
import fields
import icons { Icon }
import locale
import time { Date }
import extra/data_table
import ../../share/units { Dollars, dollars }
import ../../src/account
import ../../src/ranches
import ../../src/tour { Phase }
import ../../src/tours { PricedStop, Summary }
import ./layout { Shell }
import ./tour_card { TourCard }
import ./tour_parts { PhaseBadge }

view HomeScreen() at "/" in Shell {
  live listed = await Server.tours.list()
  live known_ranches = await Server.ranches.list()
  live is_operator = await Server.account.is_operator()
  live coming = @listed.filter(tour => is_coming(tour))
  live past = @listed.filter(tour => not is_coming(tour))

  <title>"Tours"</title>
  <header>
    <h1>"Tours"</h1>
    if @is_operator and not @known_ranches.is_empty() {
      <a class="button primary" href="/tours/new"><Icon name={icons.plus}/>"Open a tour"</a>
    }
  </header>
  if @listed.any(tour => not own_bookings(tour).is_empty()) { <OwnTotals tours={@listed}/> }
  if @coming.is_empty() {
    <NoTours is_operator={@is_operator} has_ranches={not @known_ranches.is_empty()}/>
  }
  <ul class="cards">
    for tour in @coming { <TourCard tour={tour} is_operator={@is_operator}/> }
  </ul>
  if not @past.is_empty() { <PastTours tours={@past} is_operator={@is_operator}/> }
}

fn is_coming(tour: Summary) -> Bool { tour.phase is :open | :closed }

view NoTours(is_operator: Bool, has_ranches: Bool) {
  <div class="empty">
    <Icon name={icons.helicopter}/>
    match (is_operator, has_ranches) {
      (true, false) => {
        <p>"Begin by adding the ranches that you serve, and the distances between them."</p>
        <a class="button primary" href="/ranches">"Add ranches"</a>
      }
      (true, true) => <p>
        "No tours are coming up. Open one, and its ranchers will get their quotes."
      </p>
      (false, false) => <p>
        "Your account is ready. Ask the operator to link it to your ranch, and you'll see the tours here."
      </p>
      (false, true) => <p>
        "No tours are coming up. When the operator opens one, you'll see it here."
      </p>
    }
  </div>
}

// Nobody pays for a tour that was canceled.
fn own_bookings(tour: Summary) -> List<PricedStop> {
  if tour.phase is :canceled { return [] }
  (tour.prices?.stops else []).filter(stop => stop.is_mine and stop.standing is :confirmed)
}

view OwnTotals(tours: List<Summary>) {
  coming = tours.filter(tour => is_coming(tour)).flat_map(tour => own_bookings(tour))
  every_booking = tours.flat_map(tour => own_bookings(tour))

  <dl class="stats">
    <div><dt>"Musters coming up"</dt><dd>"{coming.size}"</dd></div>
    <div>
      <dt>"Your share of their travel"</dt><dd>{dollars(coming.sum(stop => stop.price))}</dd>
    </div>
    <div>
      <dt>"Saved on all your tours"</dt>
      <dd>{dollars(every_booking.sum(stop => stop.savings))}</dd>
    </div>
  </dl>
}

data PastRow { id: Text, title: Text, day: Date, phase: Phase, amount: Dollars }

PastRow is fields.Fields

fn past_row(tour: Summary, is_operator: Bool) -> PastRow {
  amount = if is_operator and tour.phase is not :canceled and tour.prices is some(prices) {
    prices.travel_cost
  } else {
    own_bookings(tour).sum(stop => stop.price)
  }

  PastRow {
    id: tour.id,
    title: tour.details.title,
    day: tour.details.flies_on,
    phase: tour.phase,
    amount,
  }
}

view PastTours(tours: List<Summary>, is_operator: Bool) {
  live rows = tours.map(tour => past_row(tour, is_operator))
  live columns = [
    data_table.column("title", "Tour", cell_class: "wrap"),
    data_table.column("day", "Flying day"),
    data_table.column("phase", "Status"),
    data_table.column("amount", if is_operator { "Travel cost" } else { "Your share" }),
  ]
  live table = data_table.table(@rows, row => row.id, @columns, default_sort: "-day")

  <h2>"Past tours"</h2>
  <data_table.Table table={@table} label="Past tours">
    view cell(row, field) {
      match field {
        "title" => <a class="row-link" href="/tours/{row.id}">{row.title}</a>
        "day" => "{locale.date(row.day)}"
        "phase" => <PhaseBadge phase={row.phase}/>
        else => "{dollars(row.amount)}"
      }
    }
  </data_table.Table>
  if tours.size > 10 { <data_table.Footer table={@table}/> }
}
