// Small pieces that several screens show of a tour.
import locale
import time { Date }
import ../../share/units { dollars }
import ../../src/tour { Phase }
import ../../src/tours { PricedStop, Standing }

pub table phase_label(phase: Phase) -> Str {
  :open            => "Taking bookings"
  :closed          => "Bookings closed"
  :flying_day_over => "Flying day over"
  :flown           => "Flown"
  :canceled        => "Canceled"
}

pub view PhaseBadge(phase: Phase) {
  <span
    class="badge"
    class.success={phase is :open}
    class.hue-1={phase is :closed}
    class.warning={phase is :flying_day_over}
    class.danger={phase is :canceled}
  >
    {phase_label(phase)}
  </span>
}

pub fn day_text(day: Date) -> Text { "{locale.date(day, :short_weekday)}, {locale.date(day)}" }

pub fn km_text(km: Int) -> Text {
  sign = if km < 0 { "−" } else { "" }
  "{sign}{km.abs().with_commas()} km"
}

pub fn leg_text(listed_km: Int, priced_km: Int) -> Text {
  if listed_km == priced_km { return km_text(listed_km) }
  "{km_text(listed_km)} (priced at {km_text(priced_km)})"
}

// How a ranch's price compares with going alone.
pub view Savings(stop: PricedStop) {
  saved = stop.savings

  if saved > 0 {
    <span class="success">"{dollars(saved)} less than going alone"</span>
  } else if saved < 0 {
    <span class="danger">"{dollars(-saved)} more than going alone"</span>
  } else {
    <span class="muted">"The same as going alone"</span>
  }
}

// A stop's number, which is filled in once its ranch has confirmed.
pub view StopNumber(index: Int, is_confirmed: Bool = false) {
  <span class="stop-number" class.confirmed={is_confirmed} aria-hidden="true">"{index + 1}"</span>
}
