// A rancher's price on a tour, with the buttons to confirm it, to leave or to set a limit.
import calls
import locale
import widgets/dialog
import ../../share/units { dollars }
import ../../share/wording
import ../../src/booking
import ../../src/offers { Effect, Offer }
import ../../src/tour { Phase }
import ../../src/tours { PricedStop, Summary }
import ./booking_errors { reworded }
import ./limit_form { LimitForm }
import ./tour_parts { Savings }

pub view OfferCard(tour: Summary, offer: Offer) {
  // If a neighbor joins or leaves while this is on the screen, the next press is stopped. This is
  // kept here so that it outlasts a change of state.
  live decision = calls.deciding_on(offer.quote)
  live stop = offer.stop
  live is_open = tour.phase is :open

  fn join() {
    await Server.booking.join(tour.id, @stop.ranch_id, @decision.seen) catch error {
      fail reworded(error)
    }
  }

  fn leave() {
    is_sure = await dialog.confirm(
      "Take {@stop.name} off this tour?",
      detail: leaving_warning(offer.effects),
      accept: "Yes, leave",
      decline: "Stay",
      is_destructive: true,
    )

    if not is_sure { return }
    await Server.booking.leave(tour.id, @stop.ranch_id, @decision.seen) catch error {
      fail reworded(error)
    }
  }

  <div class="card stack offer">
    match (@stop.standing, @is_open) {
      (:confirmed, _) => <Confirmed offer={offer} phase={tour.phase} on.leave={await leave()}/>
      (_, false) => <DidNotJoin stop={@stop}/>
      (:blocked, true) => <Blocked offer={offer}/>
      (:may_join, true) => <Quoted offer={offer} on.join={await join()}/>
    }
    if @is_open and (offer.has_joins_left or @stop.is_waiting or @stop.standing is :confirmed) {
      <LimitForm tour_id={tour.id} offer={offer}/>
    }
  </div>
}

fn leaving_warning(effects: [Effect]) -> Text {
  rises = effects
    .filter(it => it.to > it.from)
    .map(it => "{it.name} would pay {dollars(it.to - it.from)} more")
  if rises.is_empty() { return "Nobody else's price would rise." }

  // This is said whether or not anyone has a limit, so that it gives none away.
  "{locale.list(rises)}. A neighbor who has set a limit may come off instead."
}

// ## Each state of a ranch

view Confirmed(offer: Offer, phase: Phase, on.leave) {
  stop = offer.stop

  <h2>
    if phase is :flown { "Share for {stop.name}" } else { "{stop.name} is confirmed" }
  </h2>
  <Price stop={stop}/>
  <SinceConfirming offer={offer}/>
  if phase is :open {
    <p class="muted">
      "Nobody can join if that would raise your price. It can rise if a neighbor leaves."
    </p>
    <button on.click={await on.leave()}>"Leave this tour"</button>
    <small class="muted">"Leaving removes any limit that you've set."</small>
  }
}

view DidNotJoin(stop: PricedStop) {
  <h2>"{stop.name} didn't join"</h2>
  <p class="muted">"Bookings have closed, and you owe nothing for this tour."</p>
}

view Blocked(offer: Offer) {
  stop = offer.stop

  if stop.is_waiting {
    <Waiting stop={stop}/>
  } else {
    <h2>"{stop.name} can't join just now"</h2>
  }
  <p>
    "A ranch joins only if no confirmed neighbor's price rises, and your detour would raise these:"
  </p>
  <Effects effects={offer.effects.filter(it => it.to > it.from)}/>
  <p class="muted">
    "That may change if someone joins or leaves, or if the operator moves your stop."
  </p>
  if not offer.has_joins_left { <NoJoinsLeft/> }
}

view Quoted(offer: Offer, on.join) {
  stop = offer.stop

  if stop.is_waiting {
    <Waiting stop={stop}/>
    <h3>"Your quote if you confirm now"</h3>
  } else {
    <h2>"Quote for {stop.name}"</h2>
  }
  <Price stop={stop}/>
  if not offer.effects.is_empty() {
    <h3>"Your neighbors' prices if you join"</h3>
    <Effects effects={offer.effects}/>
  }
  if offer.has_joins_left {
    <button class="primary" on.click={await on.join()}>"Confirm at {dollars(stop.price)}"</button>
    <small class="muted">"Confirming removes any limit that you've set."</small>
  } else {
    <NoJoinsLeft/>
  }
  <small class="muted">
    "This covers travel only. Your price can fall as neighbors join, or rise if one leaves."
  </small>
}

// ## Their parts

view Waiting(stop: PricedStop) {
  <h2>"{stop.name} is waiting"</h2>
  <p>
    "You owe nothing while you wait. If you can join within your limit before bookings close, you'll be confirmed, and told by mail."
  </p>
}

view NoJoinsLeft() { <p class="alert warning">{wording.too_many_joins}</p> }

view Price(stop: PricedStop) {
  longest = max(1, max(stop.price.units, stop.alone.units))

  <p class="price"><strong>{dollars(stop.price)}</strong><Savings stop={stop}/></p>
  <dl class="bars">
    <dt>"On this tour"</dt>
    <dd><span class="bar shared" style.width="{stop.price.units * 100 / longest}%"></span></dd>
    <dd class="number">{dollars(stop.price)}</dd>
    <dt>"Going alone"</dt>
    <dd><span class="bar" style.width="{stop.alone.units * 100 / longest}%"></span></dd>
    <dd class="number">{dollars(stop.alone)}</dd>
  </dl>
}

view SinceConfirming(offer: Offer) {
  agreed = offer.agreed else return
  price = offer.stop.price

  if price < agreed {
    <p class="alert success">
      "That's {dollars(agreed - price)} less than the {dollars(agreed)} that you confirmed."
    </p>
  } else if price > agreed {
    <p class="alert warning">
      "A neighbor has left, so that's {dollars(price - agreed)} more than the {dollars(agreed)} that you confirmed."
    </p>
  }
}

view Effects(effects: List<Effect>) {
  <ul class="list effects">
    for effect in effects {
      <li>
        <div>{effect.name}</div>
        <span class="number">
          "{dollars(effect.from)} → "
          <b class.success={effect.to < effect.from} class.danger={effect.to > effect.from}>
            {dollars(effect.to)}
          </b>
        </span>
      </li>
    }
  </ul>
}
