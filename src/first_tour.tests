// Follows the example in README.md, press by press. If a step here changes, change it there too.
import test_tabs { BrowserTab, css, open_tab }
import server/scenarios { checkpoint }
import ./account { mailed_code, sign_in_by_form }
import ./main { play }
import ./helpers/screens { fill_in_details, pick }

test "an empty server gets to two confirmed shares" with scenarios, test_tabs {
  play(() => {
    (tab, since) = (open_tab("/"), checkpoint())
    sign_in_by_form(tab, "admin", "a-password")
    tab.click("People")
    for name in ["Ann", "Bo"] {
      tab.type("Their name", name)
      tab.type("Their email", "{name.lower_ascii()}@example.com")
      tab.click("Invite")
    }

    codes = ["ann", "bo"].map(name => mailed_code(name, since))
    add_by_form(tab, "Alder Downs", "Ann (ann@example.com)", [("Base", "120")])
    add_by_form(tab, "Bore Creek", "Bo (bo@example.com)", [("Base", "150"), ("Alder Downs", "90")])

    tab.click("Tours")
    tab.click("Open a tour")
    fill_in_details(tab)
    for name in ["Alder Downs", "Bore Creek"] { pick(tab, name) }
    expect tab.is_visible("360 km of flying, for $1,440.00")
    tab.click("Open for bookings")

    for at, name in ["ann", "bo"] {
      tab.visit("/reset#{codes[at]}")
      tab.type("Password", "a-password")
      tab.click("Set password")
      tab.click("Sign in with it")
      sign_in_by_form(tab, name, "a-password")
      tab.click("Autumn muster")
      tab.click(["Confirm at $960.00", "Confirm at $840.00"][at])
    }

    expect tab.texts(css(".shares tbody td")) == [
      "1 Alder Downs", "Confirmed", "$960.00", "$600.00", "$360.00",
      "2 Bore Creek", "Confirmed", "$1,200.00", "$840.00", "$360.00",
    ]
  })
}

fn add_by_form(tab: BrowserTab, name: Str, rancher: Str, distances: [(Str, Str)]) {
  tab.click("Ranches")
  tab.click("Add a ranch")
  tab.type("Ranch name", name)
  tab.type("Rancher", rancher)
  tab.click("Add ranch")
  for (place, km) in distances { tab.type(place, km) }
  tab.click("Save distances")
}
