// A coming tour, as the first screen lists it.
import locale
import ../../share/units { dollars }
import ../../src/tour { Phase }
import ../../src/tours { PricedStop, Prices, Summary }
import ./tour_parts { PhaseBadge, Savings, StopNumber, day_text, km_text }

pub view TourCard(tour: Summary, is_operator: Bool) {
  live details = tour.details
  live stops = tour.prices?.stops else []

  <li class="card tour-card">
    <p class="leaf">
      <span>{locale.date(@details.flies_on, :short_month)}</span>
      <b>"{@details.flies_on.day}"</b>
      <span>{locale.date(@details.flies_on, :short_weekday)}</span>
    </p>
    <div class="about">
      <div class="row">
        <h3><a href="/tours/{tour.id}">{@details.title}</a></h3>
        <PhaseBadge phase={tour.phase}/>
        if tour.phase is :open and not tour.applicants.is_empty() {
          <span class="badge warning">
            if is_operator {
              "{tour.applicants.size.with_noun("ranch", "ranches")} asking to join"
            } else {
              "You've asked to join"
            }
          </span>
        }
      </div>
      <ol class="stops">
        for i, name in tour.route key i {
          is_confirmed = @stops.get(i)?.standing == :confirmed
          <li>
            <StopNumber index={i} is_confirmed={is_confirmed}/>
            {name}
            if is_confirmed { <span class="sr-only">" (confirmed)"</span> }
            if @stops.get(i)?.is_waiting == true { <span class="badge warning">"Waiting"</span> }
          </li>
        }
      </ol>
      <small class="muted">
        "{dollars(@details.rate)} per km"
        if tour.phase is :open { " · Join or leave by {day_text(@details.closes_on)}" }
      </small>
    </div>
    <div class="figures">
      if tour.prices is some(prices) {
        if is_operator { <Takings prices={prices}/> }
        for stop in prices.stops if stop.is_mine { <OwnPrice stop={stop} phase={tour.phase}/> }
      } else {
        <p class="muted">"Your ranch isn't on this route."</p>
      }
    </div>
  </li>
}

view Takings(prices: Prices) {
  confirmed = prices.stops.count(stop => stop.standing is :confirmed)

  <p>
    <small>"{confirmed} of {prices.stops.size} confirmed"</small>
    <strong>{dollars(prices.travel_cost)}</strong>
    <span class="muted">{km_text(prices.flight_km)}</span>
  </p>
}

view OwnPrice(stop: PricedStop, phase: Phase) {
  if stop.is_waiting and stop.limit is some(limit) {
    <p>
      <small>"{stop.name} is waiting, up to"</small>
      <strong>{dollars(limit)}</strong>
      <span class="muted">"You owe nothing while you wait"</span>
    </p>
  } else if stop.standing is :confirmed or (stop.standing is :may_join and phase is :open) {
    <p>
      <small>
        if stop.standing is :confirmed {
          "Confirmed for {stop.name}"
        } else {
          "Quote for {stop.name}"
        }
      </small>
      <strong>{dollars(stop.price)}</strong>
      <Savings stop={stop}/>
    </p>
  } else if phase is :open {
    <p class="muted">"{stop.name} can't join just now."</p>
  } else {
    <p class="muted">"{stop.name} didn't join."</p>
  }
}
