// One tour: each of the viewer's own quotes, and how the cost is divided.
import calls
import icons { Icon }
import widgets/dialog
import widgets/relative_time { RelativeTime }
import ../../share/units { dollars, grace_days }
import ../../src/account
import ../../src/corrections
import ../../src/history { Entry }
import ../../src/offers
import ../../src/planning
import ../../src/requests
import ../../src/tours { Summary }
import ./differences_alert { DifferencesAlert }
import ./layout { Shell }
import ./offer_card { OfferCard }
import ./pilot_notes_views { RunSheet }
import ./request_cards { ApplicantsCard, AskCard }
import ./route_map { RouteMap }
import ./shares_table { SharesTable, TourTotals }
import ./tour_parts { PhaseBadge, day_text }
import ./working_panel { WorkingPanel }

view TourScreen(id: Text) at "/tours/{id}" in Shell {
  live page = await Server.tours.page(id)
  live own_offers = await Server.offers.on_tour(id)
  live is_operator = await Server.account.is_operator()
  live unlisted = await Server.requests.own(id)
  live entries = await Server.history.of_tour(id)
  live tour = @page.summary
  live is_open = @tour.phase is :open
  live may_change = @is_operator and @tour.phase is not (:flown | :canceled)

  <title>{@tour.details.title}</title>
  <header>
    <hgroup>
      <h1>{@tour.details.title}</h1>
      <Schedule tour={@tour}/>
    </hgroup>
    if @may_change and @page.revision is some(revision) {
      <OperatorButtons tour={@tour} revision={revision}/>
    }
  </header>
  if @is_operator
      and @tour.phase is :flying_day_over
      and @tour.details.flies_on.plus_days(grace_days) is some(last_day) {
    <p class="alert warning">
      "If this tour wasn't flown, move or cancel it by {day_text(last_day)}, Darwin time. After that it counts as flown, and can't be changed."
    </p>
    <p class="alert warning">
      "If it was rained off halfway, leave it to count as flown, and finish the job by arrangement. Moving it opens bookings again, which lets a ranch that's been mustered leave and pay nothing."
    </p>
  }
  if @may_change { <DistanceWarnings tour_id={id}/> }
  if not @tour.details.note.is_blank() { <p class="alert note">{@tour.details.note}</p> }
  if @tour.phase is :canceled {
    <p class="alert danger">"This tour was canceled, so nobody owes anything for it."</p>
  } else {
    <div class="columns top">
      <div class="stack decisions">
        if @is_operator and @is_open and not @tour.applicants.is_empty() {
          <ApplicantsCard tour={@tour}/>
        }
        for offer in @own_offers key offer.stop.ranch_id { <OfferCard tour={@tour} offer={offer}/> }
        for applicant in @unlisted if @is_open { <AskCard tour={@tour} applicant={applicant}/> }
        if @is_operator { <RunSheet tour_id={id}/> }
      </div>
      <RouteMap tour={@tour} km={@page.km}/>
    </div>
    if @tour.prices is some(prices) {
      <section>
        <h2>"Who pays what"</h2>
        <TourTotals prices={prices}/>
        <SharesTable prices={prices} phase={@tour.phase}/>
        <WorkingPanel tour_id={id} stops={prices.stops}/>
      </section>
    }
  }
  if not @entries.is_empty() { <History entries={@entries}/> }
}

// The planner comes here after saving, so this is how an operator learns what it left out.
view DistanceWarnings(tour_id: Text) {
  live report = Server.corrections.on_tour(tour_id)

  if @report?.misfit is some(why) { <p class="alert warning" role="status">{why}</p> }
  <DifferencesAlert
    heading="This tour's prices and map leave out these corrections."
    differences={@report?.differences else []}
  />
}

view History(entries: List<Entry>) {
  <section class="history">
    <h2>"What has happened"</h2>
    <ul class="list">
      for i, entry in entries key i {
        <li><div>{entry.text}</div><RelativeTime class="muted" at={entry.at} is_past={true}/></li>
      }
    </ul>
  </section>
}

view Schedule(tour: Summary) {
  <p class="row schedule">
    <PhaseBadge phase={tour.phase}/>
    <span><Icon name={icons.calendar}/>{day_text(tour.details.flies_on)}</span>
    <span><Icon name={icons.fuel}/>"{dollars(tour.details.rate)} per km"</span>
    if tour.phase is :open {
      <span>
        <Icon name={icons.clock}/>"Join or leave by {day_text(tour.details.closes_on)}, Darwin time"
      </span>
    }
  </p>
}

view OperatorButtons(tour: Summary, revision: Int) {
  live decision = calls.deciding_on(revision)

  <div class="row">
    <a class="button" href="/tours/{tour.id}/edit"><Icon name={icons.pencil}/>"Edit tour"</a>
    <button
      class="ghost"
      on.click={
        if await dialog.confirm(
          "Cancel {tour.details.title}?",
          detail: "Nobody will owe anything for it. This can't be undone.",
          accept: "Yes, cancel it",
          decline: "Keep it",
          is_destructive: true,
        ) {
          await Server.planning.cancel(tour.id, @decision.seen)
        }
      }
    >
      "Cancel tour"
    </button>
  </div>
}
