// Chooses a tour's ranches, and the order in which they're flown.
import calls
import icons { Icon }
import text_search
import extra/sortable { Sortable }
import widgets/combobox { Combobox }
import ../../share/units { max_stops }
import ../../src/ranches { ListedRanch }
import ./tour_parts { StopNumber }

// Call this before saving a route, with what's in the picker's field.
pub fn check_added(typed: Str) {
  if typed.is_blank() { return }
  fail calls.invalid(
    "This name hasn't been added to the route. Pick a ranch from the list, or clear the field.",
    field: "ranch_to_add",
  )
}

pub view RoutePicker(
  route: List<Text>,
  edit typed: Text,
  known_ranches: List<ListedRanch>,
  on.change: List<Text>,
) {
  live listed = route.map(id => {
    known_ranches.first_where(ranch => ranch.id == id)
      else ListedRanch { id, name: "A removed ranch", rancher: "", from_base: none }
  })

  live offered = known_ranches.filter(
    ranch => not route.has(ranch.id) and text_search.contains(ranch.name, @typed)
  )

  fn reorder(move: sortable.Move<Text>) {
    var reordered = route
    move.apply(edit reordered, id => id)
    on.change(reordered)
  }

  <fieldset class="stack">
    <legend>"Up to five ranches, in flying order"</legend>
    if not route.is_empty() {
      <Sortable
        items={@listed}
        id={ranch => ranch.id}
        name={ranch => ranch.name}
        label="Route"
        on.move={reorder(value)}
      >
        view row(ranch) {
          <div class="picked">
            <StopNumber index={route.find_where(id => id == ranch.id) else 0}/>
            <span class="name">{ranch.name}</span>
            if ranch.rancher.is_empty() { <span class="badge warning">"No rancher"</span> }
            <button
              type="button"
              class="ghost icon small end"
              aria-label="Remove {ranch.name}"
              on.click={on.change(route.filter(id => id != ranch.id))}
            >
              <Icon name={icons.x}/>
            </button>
          </div>
        }
      </Sortable>
    }

    // Another operator may fill the route while a name is typed here, which then has to be cleared.
    if route.size < max_stops or not @typed.is_blank() {
      <Combobox
        name="ranch_to_add"
        aria-label="Add a ranch"
        placeholder="Add a ranch…"
        mode={:auto_highlight}
        text={@typed}
        options={@offered}
        on.input={@typed = value}
        on.keydown={
          // An Enter that picks nothing would send the form, even with Shift held.
          if event.key == "Enter" { event.prevent_default() }
        }
        on.pick={
          // If the new route is refused, the name stays.
          await on.change(route + [value.id])
          @typed = ""
        }
      >
        view row(ranch) { {ranch.name} }
      </Combobox>
    }
  </fieldset>
}
