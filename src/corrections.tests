// What an operator and the pilot are told when the list of distances differs from a tour's own.
import calls { Edit, Seen }
import test_tabs { BrowserTab, css }
import server/scenarios { becomes_true }
import ../share/units { Km }
import ./distances
import ./main { play }
import ./pilot_notes
import ./planning { Plan }
import ./tours
import ./helpers/bookings { booked_tour, confirm, history_of, leaving, offer_to, shares_of }
import ./helpers/deeds { Rancher, join_or_leave }
import ./helpers/district { District, district, enter_distances, wait_until }
import ./helpers/screens { differences_on }

fn legs(tab: BrowserTab) -> List<Text> { tab.texts(css(".run-sheet .number")) }

test "a distance that's corrected after a ranch confirms reaches the pilot, and not the price"
    with scenarios, test_tabs {
  play(() => {
    here = district()
    enter_distances(here.operator, [here.alder], [12])
    id = here.open(Plan { ..here.plan(), route: [here.alder] })
    ann = here.ann.open_tab("/tours/{id}")
    ann.click("Confirm at $96.00")
    shown_to_ann = here.ann.open_tab("/tours/{id}").screen()
    corrected: List<Text> = ["Base to Alder Downs: 120 km (priced at 12 km)"]

    office = here.operator.open_tab("/tours/{id}/edit")
    expect differences_on(office) == []
    office.type("Base to Alder Downs", "120")
    office.click("Save distances")
    in_planner = differences_on(office)
    office.click("Save tour")
    expect legs(office) == ["120 km (priced at 12 km)"]
    expect in_planner == corrected and differences_on(office) == corrected
    expect shares_of(here, id) == ["96.00"]
    expect here.ann.open_tab("/tours/{id}").screen() == shown_to_ann

    here.ann.send(leaving(here.ann, id))
    office.reload()
    expect differences_on(office) == corrected
    office.click("Edit tour")
    expect differences_on(office) == []
    office.click("Save tour")
    expect office.is_visible("Edit tour") and office.count(css(".alert")) == 0
    expect offer_to(here.ann, id).quote.price == 960
  })
}

test "corrections are told without saving the tour, until they're cleared or it's flown"
    with scenarios, test_tabs {
  play(() => {
    here = district()
    id = booked_tour(here, here.plan(), [here.ann, here.bo])
    ranch = here.operator.open_tab("/ranches/{here.bore}")
    ranch.type("Alder Downs", "95")
    ranch.type("Base", "155")
    ranch.click("Save distances")

    office = here.operator.open_tab("/tours/{id}")
    from_base = "Base to Bore Creek: 155 km (priced at 150 km)"
    expect legs(office) == ["120 km", "95 km (priced at 90 km)"]
    expect differences_on(office)
      == [from_base, "Alder Downs to Bore Creek: 95 km (priced at 90 km)"]
    expect shares_of(here, id) == ["600.00", "840.00"]

    ranch.type("Alder Downs", "")
    ranch.click("Save distances")
    office.reload()
    expect legs(office) == ["120 km", "90 km"] and differences_on(office) == [from_base]
    expect shares_of(here, id) == ["600.00", "840.00"]

    ranch.type("Alder Downs", "95")
    ranch.click("Save distances")
    for tab in [ranch, office] { tab.close() }
    wait_until(23, 23h + 59m)
    last_day = here.operator.open_tab("/tours/{id}")
    expect legs(last_day) == ["120 km", "95 km (priced at 90 km)"]
    expect differences_on(last_day).size == 2
    wait_until(24)
    flown = here.operator.open_tab("/tours/{id}")
    expect legs(flown) == ["120 km", "90 km"] and flown.count(css(".alert")) == 0
    expect shares_of(here, id) == ["600.00", "840.00"]
  })
}

test "a correction and a new name are shown at once, and outdate nobody's quote"
    with scenarios, test_tabs {
  play(() => {
    here = district()
    id = booked_tour(here, here.plan(), [here.ann])
    bo = here.bo.open_tab("/tours/{id}")
    enter_distances(here.operator, [here.alder], [125])
    here.edit_ranch(here.alder, it => { it.name = "Alder Plains" })

    office = here.operator.open_tab("/tours/{id}")
    expect differences_on(office) == ["Base to Alder Plains: 125 km (priced at 120 km)"]
    expect office.texts(css(".run-sheet a")) == ["Alder Plains"]
    expect history_of(here, id)[0] == "Alder Plains confirmed at $960.00."
    expect becomes_true(15s, () => bo.is_visible("Alder Plains confirmed at $960.00."))
    bo.click("Confirm at $840.00")
    expect shares_of(here, id) == ["600.00", "840.00"]
  })
}

test "the planner tells what's left out of the route that's being planned, whatever the rate field has"
    with scenarios, test_tabs {
  play(() => {
    here = district()
    id = here.open(here.plan())
    confirm(here.cy, id)
    enter_distances(here.operator, here.plan().route, [125, 150, 95, 90, 150, 120])
    office = here.operator.open_tab("/tours/{id}/edit")
    office.click("Remove Bore Creek")
    office.type("Rate in dollars per km", "")
    expect differences_on(office) == ["Base to Coolibah: 95 km (priced at 90 km)"]
  })
}

test "a rancher on the route can't ask for the differences" with scenarios {
  play(() => {
    here = district()
    id = here.open(here.plan())
    expect here.ann.send(Server.corrections.on_tour(id)) fails e and e.kind is :forbidden
    expect here.ann.send(Server.corrections.after_saving(id, here.plan().route)) fails e
      and e.kind is :forbidden
  })
}

test "a canceled tour has no differences" with scenarios {
  play(() => {
    here = district()
    id = here.open(here.plan())
    confirm(here.ann, id)
    enter_distances(here.operator, [here.alder], [125])
    here.operator.send(Server.planning.cancel(id, Seen.of(2)))
    expect here.operator.send(Server.corrections.on_tour(id)).differences == []
    expect here.operator.send(Server.pilot_notes.run_sheet(id)).map(it => it.listed_km) == [120]
  })
}

// ## Any corrections

// Which of the six distances in `district()`, in the order of `enter_distances`.
type Pair = Int where 0 <= it < 6

const pairs = [(0, 1), (0, 2), (0, 3), (1, 2), (1, 3), (2, 3)]
const names: List<Text> = ["Base", "Alder Downs", "Bore Creek", "Coolibah"]

// No tour can take in a distance that's `far_longer`.
table Entry  | added_km: Int? {
  longer     | 5
  far_longer | 300
  shorter    | -5
  cleared    | none
}

type Action = enters(Pair, Entry) | joins_or_leaves(Rancher) | saves

fn enter(here: District, pair: Pair, km: Int?) {
  route = here.plan().route
  seen = here.operator.send(Server.distances.list(:route(route)))
  var typed = copy seen
  typed[pair].km = km.map(it => Km.of(it) else panic("that's a distance"))
  _ = here.operator.send(Server.distances.save(:route(route), Edit.of(seen, typed)))
}

// The tour's page and its run sheet, against the distances that its prices rest on.
fn check_told(here: District, id: Str, office: BrowserTab, listed: [Int?]) {
  page = here.operator.send(Server.tours.page(id))
  stops = page.summary.prices?.stops else []
  flown = [0] + [1, 2, 3].filter(place => stops[place - 1].standing is :confirmed)
  var due_legs = List<Text>(), due_differences = List<Text>()
  for at, (from, to) in pairs {
    priced = page.km[from][to]
    km = listed[at] else priced
    figures: Text = if km == priced { "{km} km" } else { "{km} km (priced at {priced} km)" }
    if km != priced {
      due_differences.push("{names[from]} to {names[to]}: {figures}")
    }

    if flown.find(from) is some(leg) and flown.get(leg + 1) == to { due_legs.push(figures) }
  }

  expect legs(office) == due_legs and differences_on(office) == due_differences
}

test "whatever is corrected, the pilot gets the list's distances, and the operator every difference" (
  has_confirmed: [Bool; 3],
  actions: [Action; 5],
) with scenarios, test_tabs {
  set_time_limit(5m)
  play(() => {
    here = district()
    id = here.open(here.plan())
    ranchers = here.ranchers()
    for at, rancher in ranchers {
      if has_confirmed[at] { confirm(rancher, id) }
    }

    at_first = [120, 150, 90, 90, 150, 120]
    var listed = at_first.map(km => some(km))
    office = here.operator.open_tab("/tours/{id}")
    for action in actions {
      shares = shares_of(here, id)
      match action {
        :enters(pair, entry) => {
          listed[pair] = entry.added_km.map(km => at_first[pair] + km)
          enter(here, pair, listed[pair])
        }
        :joins_or_leaves(at) => if offer_to(ranchers[at], id).stop.standing is not :blocked {
          join_or_leave(ranchers[at], id)
        }
        // The planner tells of just those that are still there after saving.
        :saves => {
          office.click("Edit tour")
          foretold = differences_on(office)
          office.click("Save tour")
          expect office.is_visible("Run sheet") and differences_on(office) == foretold
        }
      }

      office.reload()
      check_told(here, id, office, listed)
      expect action is :joins_or_leaves(_) or shares_of(here, id) == shares
    }
  })
}
