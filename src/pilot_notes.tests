import test_tabs { css }
import server/scenarios
import ./main { play }
import ./helpers/bookings { booked_tour }
import ./helpers/district { district }

test "a rancher's notes reach the run sheet, which skips a ranch that stays out"
    with scenarios, test_tabs {
  play(() => {
    here = district()
    id = booked_tour(here, here.plan(), [here.cy, here.ann])
    tab = here.cy.open_tab("/")
    tab.click("My ranch")
    tab.type("Phone or radio channel", "UHF 12")
    tab.type("Head of cattle", "1400")
    tab.type("Landing, fuel and hazards", "Wires east of the yards.")
    tab.click("Save notes")

    expect here.operator.open_tab("/tours/{id}").texts(css(".run-sheet li")) == [
      "1 Alder Downs ann 120 km",
      "3 Coolibah cy · UHF 12 · 1,400 head Wires east of the yards. 150 km",
    ]
  })
}

test "a neighbor on the same tour can't read or write a ranch's notes" with scenarios {
  play(() => {
    here = district()
    id = here.open(here.plan())
    change = Edit.of(Notes {}, Notes { contact: "UHF 40" })
    expect here.bo.send(Server.pilot_notes.of_ranch(here.alder)) fails e and e.kind is :not_found
    expect here.bo.send(Server.pilot_notes.save(here.alder, change)) fails e
      and e.kind is :not_found
    expect here.bo.send(Server.pilot_notes.run_sheet(id)) fails e and e.kind is :forbidden
  })
}
