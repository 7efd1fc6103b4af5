// A title, a note or a name wraps, even if it has no spaces. These need Chromium.
import calls { Edit, Seen }
import test_tabs { BrowserTab, css }
import server/scenarios { TestClient, anonymous, checkpoint }
import ./account { mailed_code, signed_in }
import ./main { play }
import ./people
import ./pilot_notes { Notes }
import ./planning { Plan }
import ./requests
import ./reset
import ./tour { Details }
import ./helpers/bookings { confirm }
import ./helpers/district { District, add_ranch, district, enter_distances }
import ./helpers/samples { sample_details }
import ./helpers/screens { enter_limit }

test "a title with no spaces doesn't widen a tour's page" with scenarios, test_tabs {
  play(() => {
    here = district()
    var plan = here.short_plan()
    plan.details.title = "Muster_AlderDowns_BoreCreek_Coolibah_March_2027"
    tab = here.ann.open_tab("/tours/{here.open(plan)}")
    tab.resize(390, 800)
    expect not tab.overflows_horizontally(css("html"))
  })
}

// ## Every screen

// W is the widest letter. Each word begins with a letter of its own, to tell it from the others.
fn long_word(first: Str, size: Int) -> Text { first + "W".repeat(size - 1) }

fn long_named_rancher(operator: TestClient, letter: Str) -> (TestClient, Text) {
  (login, since) = (letter + "w".repeat(40), checkpoint())
  operator.send(Server.people.invite(long_word(letter, 100), "{login}@example.com", :rancher))
  anonymous().send(Server.reset.set_password(mailed_code(login, since), "a-password"))
  everyone = operator.send(Server.people.list())
  person = everyone.first_where(it => it.email.starts_with(login)) else panic("they were invited")
  (signed_in(login), copy person.id)
}

// Every text is as long as it may be. Ann has confirmed on the tour whose id this gives, Bo has a
// quote, and Cy has asked to join. Another tour has been canceled, and Di has no ranch.
fn long_district() -> (District, Text) {
  operator = signed_in("admin")
  [ann, bo, cy, _] = ["a", "b", "c", "d"].map(letter => long_named_rancher(operator, letter))
    else panic("there are four")
  alder = add_ranch(operator, long_word("A", 60), ann.1)
  bore = add_ranch(operator, long_word("B", 60), bo.1)
  coolibah = add_ranch(operator, long_word("C", 60), cy.1)
  here = District { operator, ann: ann.0, bo: bo.0, cy: cy.0, alder, bore, coolibah }
  enter_distances(operator, here.plan().route, [120, 150, 90, 90, 150, 120])
  notes = Notes { contact: long_word("P", 100), landing: long_word("L", 1_000) }
  _ = here.ann.send(Server.pilot_notes.save(alder, Edit.of(Notes {}, notes)))

  details = Details { ..sample_details(), title: long_word("T", 80), note: long_word("N", 200) }
  plan = Plan { ..here.short_plan(), details }
  operator.send(Server.planning.cancel(here.open(plan), Seen.of(1)))
  id = here.open(plan)
  confirm(here.ann, id)
  here.cy.send(Server.requests.ask(id, coolibah))
  (here, id)
}

// The page doesn't scroll sideways, and no long word is cut off or has to be scrolled to. The
// widths are a laptop's, two tablets' and a phone's.
fn expect_to_fit(tab: BrowserTab, screen: Str) {
  // Fields are left out. A table's rows stick out a little on purpose, whatever is in them, so only
  // its cells and the box that it would scroll in count.
  boxes = "body *:not(.sr-only, select, select *, textarea, table, :has(table)), :has(> table)"
  with_long_word = css(boxes, showing: "WWWW")
  for width in [1280, 820, 768, 390] {
    tab.resize(width, 800)
    fits = not tab.overflows_horizontally(css("html"))
      and not tab.overflows_horizontally(with_long_word)
      and tab.bounding_boxes(with_long_word)
        .all(it => it.x >= 0.0 and it.x + it.width <= F64(width))
    expect (screen, width, fits) == (screen, width, true)
  }
}

test "the longest words can be read on each of a rancher's screens" with scenarios, test_tabs {
  set_time_limit(5m)
  play(() => {
    (here, id) = long_district()
    bo = here.bo.open_tab("/")
    expect_to_fit(bo, "tours")
    bo.visit("/tours/{id}")
    bo.click("How each price is worked out")
    expect_to_fit(bo, "quote")
    enter_limit(bo, "500")
    expect_to_fit(bo, "waiting")
    bo.visit("/")
    expect_to_fit(bo, "tours while waiting")
    bo.visit("/tours/{id}")
    bo.click("How each price is worked out")
    bo.click("Confirm at $840.00")
    expect_to_fit(bo, "confirmed")
    bo.click("Leave this tour")
    expect_to_fit(bo, "leaving")

    cy = here.cy.open_tab("/tours/{id}")
    expect_to_fit(cy, "asking")
    cy.visit("/ranches")
    expect_to_fit(cy, "own ranches")
    cy.visit("/ranches/{here.coolibah}")
    expect_to_fit(cy, "own ranch")
  })
}

test "the longest words can be read on each of an operator's screens" with scenarios, test_tabs {
  set_time_limit(5m)
  play(() => {
    (here, id) = long_district()
    tab = here.operator.open_tab("/")
    expect_to_fit(tab, "all tours")
    enter_distances(here.operator, here.short_plan().route, [200, 290, 90])
    tab.visit("/tours/{id}")
    expect_to_fit(tab, "tour")
    tab.click("Cancel tour")
    expect_to_fit(tab, "canceling")
    tab.click("Keep it")
    tab.click("Edit tour")
    expect_to_fit(tab, "planner")
    tab.type("Add a ranch", "C")
    expect_to_fit(tab, "picking")
    tab.press("enter")
    tab.click("Save tour")
    expect_to_fit(tab, "refused plan")

    tab.visit("/people")
    expect_to_fit(tab, "people")
    tab.visit("/ranches")
    expect_to_fit(tab, "ranches")
    tab.click("Add a ranch")
    expect_to_fit(tab, "new ranch")
    tab.visit("/ranches/{here.alder}")
    expect_to_fit(tab, "ranch")
    tab.click("Remove ranch")
    expect_to_fit(tab, "removing")
    tab.click("Remove it")
    expect_to_fit(tab, "not removed")
  })
}
