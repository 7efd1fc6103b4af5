// What the route that's being planned would cost, and the distances that it needs.
import extra/data_table
import ../../share/units { Rate, dollars, max_stops }
import ../../src/corrections
import ../../src/preview { Figures }
import ./differences_alert { DifferencesAlert }
import ./distances_form { DistancesForm }
import ./tour_parts { km_text }

pub view RoutePreview(
  tour_id: Text? = none,
  route: List<Text>,
  rate: Rate?,
  on.reorder: List<Text>,
) {
  <div class="stack">
    if tour_id is some(id) {
      <AfterSaving tour_id={id} route={route} rate={rate} on.reorder={on.reorder(value)}/>
    } else {
      <PricesCard route={route} rate={rate} on.reorder={on.reorder(value)}/>
    }

    // Adding a ranch that has asked to join can make one too many, until another is removed.
    if 1 <= route.size <= max_stops {
      <div class="card stack">
        <h2>"Distances"</h2>
        <p class="muted">
          "Any ranch may stay out, so a tour needs the distance between every pair."
        </p>
        <DistancesForm key={route.sorted()} scope={:route(route.sorted())}/>
      </div>
    }
  </div>
}

// A tour that has been opened may leave out corrections.
view AfterSaving(tour_id: Text, route: List<Text>, rate: Rate?, on.reorder: List<Text>) {
  live report = Server.corrections.after_saving(tour_id, route)

  <PricesCard
    tour_id={tour_id}
    route={route}
    rate={rate}
    misfit={@report?.misfit}
    on.reorder={on.reorder(value)}
  />
  <DifferencesAlert
    heading="Saving the tour won't take in these corrections."
    differences={@report?.differences else []}
  />
}

view PricesCard(
  tour_id: Text? = none,
  route: List<Text>,
  rate: Rate?,
  misfit: Text? = none,
  on.reorder: List<Text>,
) {
  <div class="card stack">
    <h2>"If everyone joins"</h2>
    if not route.is_empty() and rate is some(per_km) {
      <Outcome
        tour_id={tour_id}
        route={route}
        rate={per_km}
        misfit={misfit}
        on.reorder={on.reorder(value)}
      />
    } else {
      <p class="muted">"Enter a rate and add a ranch, to see what each would pay."</p>
    }
  </div>
}

view Outcome(tour_id: Text?, route: List<Text>, rate: Rate, misfit: Text?, on.reorder: List<Text>) {
  live found = Server.preview.of_route(tour_id, route, rate)

  match @found {
    none => <p class="muted">"Working it out…"</p>
    some(:problem(why)) => <p class="alert warning">{why}</p>
    some(:priced(figures)) => <Estimates
      figures={figures}
      misfit={misfit}
      on.reorder={on.reorder(value)}
    />
  }
}

view Estimates(figures: Figures, misfit: Text?, on.reorder: List<Text>) {
  live columns = [
    data_table.column("name", "Ranch", sortable: false, cell_class: "wrap"),
    data_table.column("alone", "Alone", sortable: false),
    data_table.column("share", "Share", sortable: false),
  ]
  live table = data_table.table(figures.estimates, row => row.ranch_id, @columns)

  <p class="total">"{km_text(figures.flight_km)} of flying, for {dollars(figures.travel_cost)}"</p>
  <data_table.Table table={@table} label="Shares if everyone joins" cards={false}>
    view cell(row, field) {
      match field {
        "name" => "{row.name}"
        "alone" => "{dollars(row.alone)}"
        else => <b class.danger={row.share > row.alone}>{dollars(row.share)}</b>
      }
    }
  </data_table.Table>
  if misfit is some(why) { <p class="alert warning">{why}</p> }
  if figures.shorter is some(shorter) {
    <div class="alert warning row">
      <p>"Another order is {km_text(shorter.km_saved)} shorter."</p>
      <button class="small end" on.click={on.reorder(shorter.route)}>
        "Use the shortest order"
      </button>
    </div>
  }
}
