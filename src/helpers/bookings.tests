// What ranchers do on a tour, and how a test reads back where that leaves them.
import calls { ExportCall, Seen }
import server/scenarios { TestClient }
import ../../share/units { Dollars, Limit }
import ../booking
import ../history
import ../offers { Offer }
import ../planning { Plan }
import ../tour { Position }
import ../tours { PricedStop, Prices, Summary }
import ./district { District }

// ## What a rancher does

pub fn offer_to(rancher: TestClient, id: Str) -> Offer {
  copy rancher.send(Server.offers.on_tour(id))[0]
}

// The call that a rancher's page would make, if they pressed Confirm on what it shows now.
pub fn confirming(rancher: TestClient, id: Str) -> ExportCall<()> {
  offer = offer_to(rancher, id)
  Server.booking.join(id, offer.stop.ranch_id, Seen.of(offer.quote))
}

pub fn leaving(rancher: TestClient, id: Str) -> ExportCall<()> {
  offer = offer_to(rancher, id)
  Server.booking.leave(id, offer.stop.ranch_id, Seen.of(offer.quote))
}

pub fn confirm(rancher: TestClient, id: Str) { rancher.send(confirming(rancher, id)) }

pub fn limiting(rancher: TestClient, id: Str, limit: Limit?) -> ExportCall<()> {
  offer = offer_to(rancher, id)
  position = Position { quote: offer.quote, limit: offer.stop.limit }
  Server.booking.set_limit(id, offer.stop.ranch_id, Seen.of(position), limit)
}

pub fn limit_to(rancher: TestClient, id: Str, limit: Limit?) {
  rancher.send(limiting(rancher, id, limit))
}

pub fn join_and_leave(rancher: TestClient, id: Str, times: Int) {
  for _ in 0..times {
    confirm(rancher, id)
    rancher.send(leaving(rancher, id))
  }
}

// Opens a tour, on which these ranchers confirm in turn.
pub fn booked_tour(here: District, plan: Plan, ranchers: [TestClient]) -> Text {
  id = here.open(plan)
  for rancher in ranchers { confirm(rancher, id) }
  id
}

// ## What an operator then sees

fn summary_of(here: District, id: Str) -> Summary {
  here.operator.send(Server.tours.page(id)).summary
}

pub fn prices_of(here: District, id: Str) -> Prices {
  summary_of(here, id).prices else panic("an operator sees everything")
}

fn share_at(stop: PricedStop) -> Dollars? {
  if stop.standing is :confirmed { stop.price } else { none }
}

// The confirmed ranches' shares, in flying order. The list of tours has to agree with the page.
pub fn shares_of(here: District, id: Str) -> List<Text> {
  prices = prices_of(here, id)
  expect here.operator.send(Server.tours.list()).any(it => it.id == id and it.prices == prices)
  prices.stops.filter_map(share_at).map(share => "{share}")
}

// Each listed ranch's share, or "waiting" or "out".
pub fn places(here: District, id: Str) -> List<Text> {
  prices_of(here, id).stops.map(stop => match share_at(stop) {
    some(share) => Text("{share}")
    none => if stop.is_waiting { "waiting" } else { "out" }
  })
}

// What each listed ranch owes, which is nothing once the tour is canceled.
pub fn owed(here: District, id: Str) -> List<Dollars?> {
  Summary { phase, prices, .. } = summary_of(here, id)
  (prices?.stops else []).map(stop => if phase is :canceled { none } else { share_at(stop) })
}

// The newest comes first.
pub fn history_of(here: District, id: Str) -> List<Text> {
  here.operator.send(Server.history.of_tour(id)).map(entry => copy entry.text)
}
