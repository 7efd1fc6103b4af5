// How a tour's travel cost is divided among the ranches that have confirmed.
import extra/data_table
import ../../share/units { dollars }
import ../../src/tour { Phase }
import ../../src/tours { PricedStop, Prices }
import ./tour_parts { StopNumber, km_text }

pub view TourTotals(prices: Prices) {
  confirmed = prices.stops.filter(stop => stop.standing is :confirmed)

  <dl class="stats">
    <div><dt>"Ranches confirmed"</dt><dd>"{confirmed.size} of {prices.stops.size}"</dd></div>
    <div><dt>"Distance"</dt><dd>{km_text(prices.flight_km)}</dd></div>
    <div><dt>"Travel cost"</dt><dd>{dollars(prices.travel_cost)}</dd></div>
    <div>
      <dt>"Saved together"</dt>
      <dd>{dollars(confirmed.sum(stop => stop.alone) - prices.travel_cost)}</dd>
    </div>
  </dl>
}

pub view SharesTable(prices: Prices, phase: Phase) {
  live columns = [
    data_table.column("name", "Ranch", sortable: false, cell_class: "wrap"),
    data_table.column("standing", "Status", sortable: false),
    data_table.column("alone", "Going alone", sortable: false),
    data_table.column("price", "Share", sortable: false),
    data_table.column("saves", "Saves", numeric: true, has_data: false),
  ]
  live table = data_table.table(prices.stops, stop => stop.ranch_id, @columns)

  <data_table.Table table={@table} label="Shares" class="shares">
    view cell(stop, field) {
      is_confirmed = stop.standing is :confirmed
      match field {
        "name" => {
          <span class="named-stop">
            <StopNumber
              index={prices.stops.find_where(it => it == stop) else 0}
              is_confirmed={is_confirmed}
            />
            {stop.name}
          </span>
        }
        "standing" => <Status stop={stop} phase={phase}/>
        "alone" => "{dollars(stop.alone)}"
        "price" if is_confirmed => <b>{dollars(stop.price)}</b>
        "saves" if is_confirmed => <span class.danger={stop.savings < 0}>
          {dollars(stop.savings)}
        </span>
        else => <span class="muted">"–"</span>
      }
    }
  </data_table.Table>
}

view Status(stop: PricedStop, phase: Phase) {
  match (stop.standing, phase) {
    _ if stop.is_waiting => <span class="status warning">"Waiting"</span>
    (:confirmed, _) => <span class="status success">"Confirmed"</span>
    (:may_join, :open) => <span class="status">"Quoted {dollars(stop.price)}"</span>
    (:blocked, :open) => <span class="status warning">"Would raise a price"</span>
    else => <span class="status">"Didn't join"</span>
  }
  if stop.limit is some(limit) {
    <div><small class="muted">"Limit {dollars(limit)}"</small></div>
  }
}
