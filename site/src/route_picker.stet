// Chooses a tour's ranches, and the order in which they're flown.
import icons { Icon }
import text_search
import extra/sortable { Sortable }
import widgets/combobox { Combobox }
import ../../share/units { max_stops }
import ../../src/ranches { ListedRanch }
import ./tour_parts { StopNumber }

pub view RoutePicker(route: List<Text>, known_ranches: List<ListedRanch>, on.change: List<Text>) {
  var typed = ""
  live listed = route.map(id => {
    known_ranches.first_where(ranch => ranch.id == id)
      else ListedRanch { id, name: "A removed ranch", rancher: "", from_base: none }
  })

  live offered = known_ranches.filter(
    ranch => not route.has(ranch.id) and text_search.contains(ranch.name, @typed)
  )

  fn reorder(move: sortable.Move<Text>) {
    var reordered = route
    move.apply(edit reordered, id => id)
    on.change(reordered)
  }

  <fieldset class="stack">
    <legend>"Up to five ranches, in flying order"</legend>
    if not route.is_empty() {
      <Sortable
        items={@listed}
        id={ranch => ranch.id}
        name={ranch => ranch.name}
        label="Route"
        on.move={reorder(value)}
      >
        view row(ranch) {
          <div class="picked">
            <StopNumber index={route.find_where(id => id == ranch.id) else 0}/>
            <span class="name">{ranch.name}</span>
            if ranch.rancher.is_empty() { <span class="badge warning">"No rancher"</span> }
            <button
              type="button"
              class="ghost icon small end"
              aria-label="Remove {ranch.name}"
              on.click={on.change(route.filter(id => id != ranch.id))}
            >
              <Icon name={icons.x}/>
            </button>
          </div>
        }
      </Sortable>
    }
    if route.size < max_stops {
      <Combobox
        aria-label="Add a ranch"
        placeholder="Add a ranch…"
        mode={:auto_highlight}
        text={@typed}
        options={@offered}
        on.input={@typed = value}
        on.pick={
          @typed = ""
          on.change(route + [value.id])
        }
      >
        view row(ranch) { {ranch.name} }
      </Combobox>
    }
  </fieldset>
}
