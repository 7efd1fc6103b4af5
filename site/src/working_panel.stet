// Shows how any listed ranch's price comes about.
import locale
import extra/data_table
import widgets/tabs
import ../../share/units { dollars }
import ../../src/tours { PricedStop }
import ../../src/working { Working }
import ./tour_parts { km_text }

pub view WorkingPanel(tour_id: Text, stops: List<PricedStop>) {
  var picked_id = ""
  live shown = stops.first_where(stop => stop.ranch_id == @picked_id)
    else stops.first_where(stop => stop.is_mine)
    else stops[0]
  live found = Server.working.for_ranch(tour_id, @shown.ranch_id)

  <details class="working">
    <summary>"How each price is worked out"</summary>
    <div class="stack">
      <p>
        "Whoever joins first seems to cause the whole trip, and whoever joins last only a detour. So we take every order in which the ranches could have joined, see what a ranch would add in each, and charge the average. Booking early or late makes no difference."
      </p>
      <tabs.Tabs
        id="working"
        aria-label="Ranch"
        items={stops}
        selected={@shown}
        on.select={@picked_id = value.ranch_id}
      >
        view label(stop) { {stop.name} }
      </tabs.Tabs>
      <tabs.Panel id="working" class="stack">
        if @found is some(sums) { <Cases name={@shown.name} sums={sums}/> }
      </tabs.Panel>
    </div>
  </details>
}

view Cases(name: Text, sums: Working) {
  live columns = [
    data_table.column("who", "If it joins after", cell_class: "wrap", has_data: false),
    data_table.column("added_km", "It adds", sortable: false),
    data_table.column("added_cost", "Which costs", sortable: false),
    data_table.column("orders", "Orders like that", sortable: false),
  ]
  live table = data_table.table(sums.cases, case => "after {case.id}", @columns)

  <data_table.Table table={@table} label="What {name} adds">
    view cell(case, field) {
      match field {
        "who" => if case.earlier.is_empty() { "Nobody" } else { "{locale.list(case.earlier)}" }
        "added_km" => "{km_text(case.added_km)}"
        "added_cost" => "{dollars(case.added_cost)}"
        else => "{case.orders} of {sums.order_count}"
      }
    }
  </data_table.Table>
  <p class="average">
    "The average over {sums.order_count.with_noun("order", "orders")} is "
    <b>{dollars(sums.price)}</b>
    "."
  </p>
  <small class="muted">
    "Each share is rounded up or down to a cent, so that the shares add up exactly."
  </small>
}
