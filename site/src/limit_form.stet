// The most that a rancher will pay on a tour, which confirms in advance any price up to it.
import calls
import ../../share/units { Limit, dollars }
import ../../src/booking
import ../../src/offers { Offer }
import ../../src/tour { Position }
import ./booking_errors { reworded }
import ./layout { Field }

pub view LimitForm(tour_id: Text, offer: Offer) {
  live stop = offer.stop
  live decision = calls.deciding_on(Position { quote: offer.quote, limit: offer.stop.limit })

  fn send(limit: Limit?) {
    await Server.booking.set_limit(tour_id, @stop.ranch_id, @decision.seen, limit) catch error {
      fail reworded(error)
    }
  }

  // This makes a blank field a mistake, and not a removal.
  fn save(limit: Limit) { await send(limit) }

  <form
    class="limit"
    on.submit={
      await save(form)
      form.reset()
    }
  >
    <h3>
      if @stop.limit is some(limit) {
        "Your limit is {dollars(limit)}"
      } else if @stop.standing is :confirmed {
        "Keep me in, up to my limit"
      } else {
        "Count me in, up to my limit"
      }
    </h3>
    <p class="muted">
      "A limit confirms in advance any price up to it. Your ranch joins as soon as it can, and comes off and waits if its share would be higher. Neighbors never see the amount."
    </p>
    <p>"If every listed ranch joined, your share would be {dollars(offer.share_if_all_join)}."</p>
    <Field
      label="The most you'll pay, in dollars"
      name="limit"
      inputmode="decimal"
      autocomplete="off"
      required
    />
    <div class="row">
      <button>
        if @stop.limit is none { "Set limit" } else { "Change limit" }
      </button>
      if @stop.limit is not none {
        <button type="button" class="ghost" on.click={await send(none)}>"Remove limit"</button>
      }
    </div>
  </form>
}
