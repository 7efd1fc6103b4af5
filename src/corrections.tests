// What an operator and the pilot are told when the list of distances differs from a tour's own.
import calls { Edit }
import test_tabs { BrowserTab, css }
import server/scenarios
import ./booking { confirm, leaving, offer_to, shares_of }
import ./distances { enter_distances }
import ./main { play }
import ./planning { District, Plan, district, wait_until }

fn legs(tab: BrowserTab) -> List<Text> { tab.texts(css(".run-sheet .number")) }

fn differences(tab: BrowserTab) -> List<Text> { tab.texts(css(".differences li")) }

test "a distance that's corrected after a ranch confirms reaches the pilot, and not the price"
    with scenarios, test_tabs {
  play(() => {
    here = district()
    enter_distances(here.operator, [here.alder], [12])
    id = here.open(Plan { ..here.plan(), route: [here.alder] })
    ann = here.ann.open_tab("/tours/{id}")
    ann.click("Confirm at $96.00")
    shown_to_ann = here.ann.open_tab("/tours/{id}").screen()
    corrected: List<Text> = ["Base to Alder Downs: 120 km (priced at 12 km)"]

    office = here.operator.open_tab("/tours/{id}/edit")
    expect differences(office) == []
    office.type("Base to Alder Downs", "120")
    office.click("Save distances")
    in_planner = differences(office)
    office.click("Save tour")
    expect legs(office) == ["120 km (priced at 12 km)"]
    expect in_planner == corrected and differences(office) == corrected
    expect shares_of(here, id) == ["96.00"]
    expect here.ann.open_tab("/tours/{id}").screen() == shown_to_ann

    here.ann.send(leaving(here.ann, id))
    office.reload()
    expect differences(office) == corrected
    office.click("Edit tour")
    expect differences(office) == []
    office.click("Save tour")
    expect office.is_visible("Edit tour") and office.count(css(".alert")) == 0
    expect offer_to(here.ann, id).quote.price == 960
  })
}

test "corrections are told without saving the tour, until they're cleared or it's flown"
    with scenarios, test_tabs {
  play(() => {
    here = district()
    id = here.open(here.plan())
    for rancher in [here.ann, here.bo] { confirm(rancher, id) }
    ranch = here.operator.open_tab("/ranches/{here.bore}")
    ranch.type("Alder Downs", "95")
    ranch.type("Base", "155")
    ranch.click("Save distances")

    office = here.operator.open_tab("/tours/{id}")
    from_base = "Base to Bore Creek: 155 km (priced at 150 km)"
    expect legs(office) == ["120 km", "95 km (priced at 90 km)"]
    expect differences(office) == [from_base, "Alder Downs to Bore Creek: 95 km (priced at 90 km)"]
    expect shares_of(here, id) == ["600.00", "840.00"]

    ranch.type("Alder Downs", "")
    ranch.click("Save distances")
    office.reload()
    expect legs(office) == ["120 km", "90 km"] and differences(office) == [from_base]
    expect shares_of(here, id) == ["600.00", "840.00"]

    ranch.type("Alder Downs", "95")
    ranch.click("Save distances")
    for tab in [ranch, office] { tab.close() }
    wait_until(23, 23h + 59m)
    last_day = here.operator.open_tab("/tours/{id}")
    expect legs(last_day) == ["120 km", "95 km (priced at 90 km)"]
    expect differences(last_day).size == 2
    wait_until(24)
    flown = here.operator.open_tab("/tours/{id}")
    expect legs(flown) == ["120 km", "90 km"] and flown.count(css(".alert")) == 0
    expect shares_of(here, id) == ["600.00", "840.00"]
  })
}
