// The operator's form for a tour, with a preview of its prices beside it.
import editing { Draft }
import router
import ../../share/units { Rate }
import ../../src/planning { Plan }
import ../../src/ranches { ListedRanch }
import ./distances_form
import ./layout { Field, Shell }
import ./route_picker { RoutePicker }
import ./route_preview { RoutePreview }

view NewTourScreen() at "/tours/new" in Shell {
  live latest_rate = await Server.planning.latest_rate()
  live known_ranches = await Server.ranches.list()

  <title>"Open a tour"</title>
  <h1>"Open a tour"</h1>
  <Planner latest_rate={@latest_rate} known_ranches={@known_ranches}/>
}

// `add` is a ranch that has asked to join, which the form starts with at the end of the route.
view EditTourScreen(id: Text, add: Text? = none) at "/tours/{id}/edit" in Shell {
  live saved = await Server.planning.current(id)
  live known_ranches = await Server.ranches.list()

  <title>"Edit tour"</title>
  <hgroup>
    <h1>"Edit tour"</h1>
    <p>
      "Once a ranch has confirmed, the rate is fixed, and so is its place among the confirmed ranches."
    </p>
  </hgroup>
  <Planner tour_id={id} saved={@saved} add={add} known_ranches={@known_ranches}/>
}

// `tour_id` and `saved` are none for a new tour, which starts with the `latest_rate`.
view Planner(
  tour_id: Text? = none,
  saved: Plan? = none,
  add: Text? = none,
  latest_rate: Rate? = none,
  known_ranches: List<ListedRanch>,
) {
  var draft = Draft.of(saved).preset((edit plan) => {
    if latest_rate is some(rate) { plan.details.rate.set(rate) }
    if saved is some(was) and add is some(ranch_id) and not was.route.has(ranch_id) {
      plan.route.set(was.route + [ranch_id])
    }
  })

  var ranch_to_add = ""
  live way_back: Href = if tour_id is some(id) { "/tours/{id}" } else { "/" }

  <div class="columns top">
    <form
      class="card"
      edits={edit @draft}
      key={tour_id else "new"}
      on.submit={
        route_picker.check_added(@ranch_to_add)
        distances_form.check_saved()
        if tour_id is some(id) {
          await Server.planning.update(id, form)
          router.push("/tours/{id}")
        } else {
          id = await Server.planning.open(form)
          router.push("/tours/{id}")
        }
      }
    >
      <PlanFields
        plan={edit @draft}
        ranch_to_add={edit @ranch_to_add}
        known_ranches={known_ranches}
      />
      <footer>
        <button type="button" on.click={router.push(@way_back)}>"Cancel"</button>
        <button class="primary">
          if tour_id is none { "Open for bookings" } else { "Save tour" }
        </button>
      </footer>
    </form>
    <RoutePreview
      tour_id={tour_id}
      route={@draft.route.value() else []}
      rate={@draft.details.rate.value()}
      on.reorder={@draft.route.set(value)}
    />
  </div>
}

view PlanFields(
  edit plan: Draft<Plan?>,
  edit ranch_to_add: Text,
  known_ranches: List<ListedRanch>,
) {
  <Field label="Tour name" value={edit @plan.details.title} required autocomplete="off"/>
  <div class="field-pair">
    <Field label="Flying day" type="date" value={edit @plan.details.flies_on} required/>
    <Field label="Last day for bookings" type="date" value={edit @plan.details.closes_on} required/>
  </div>
  <Field
    label="Rate in dollars per km"
    inputmode="decimal"
    value={edit @plan.details.rate}
    required
  />
  <RoutePicker
    route={@plan.route.value() else []}
    typed={edit @ranch_to_add}
    known_ranches={known_ranches}
    on.change={
      // Other ranches need another form of distances, but another order doesn't.
      if value.sorted() != (@plan.route.value() else []).sorted() { distances_form.check_saved() }
      @plan.route.set(value)
    }
  />
  <div>
    <label>
      "Note to ranchers"
      <textarea
        value={edit @plan.details.note}
        placeholder="Optional, such as when to expect you"
      ></textarea>
    </label>
  </div>
}
