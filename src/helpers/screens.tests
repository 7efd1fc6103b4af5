// Steps on the page that several tests take, and sentences that several expect there.
import test_tabs { BrowserTab, css }
import ./district { District }

// ## The planner

// Types all of `plan()` but its route.
pub fn fill_in_details(tab: BrowserTab) {
  tab.type("Tour name", "Autumn muster")
  tab.type("Flying day", "2027-03-20")
  tab.type("Last day for bookings", "2027-03-15")
  tab.type("Rate in dollars per km", "4")
}

// Types a name in "Add a ranch", and presses Enter.
pub fn pick(tab: BrowserTab, name: Str) {
  tab.type("Add a ranch", name)
  tab.press("enter")
}

// "Open a tour", filled in, with these names picked for its route.
pub fn new_tour(here: District, names: [Str]) -> BrowserTab {
  tab = here.operator.open_tab("/tours/new")
  fill_in_details(tab)
  for name in names { pick(tab, name) }
  tab
}

pub fn route_on(tab: BrowserTab) -> List<Text> { tab.texts(css(".picked .name")) }

pub const not_added =
  "This name hasn't been added to the route. Pick a ranch from the list, or clear the field."

pub const distances_unsaved = "Save the distances that you've typed first, or discard them."

// ## A tour's page

pub fn enter_limit(tab: BrowserTab, amount: Str) {
  tab.type("The most you'll pay, in dollars", amount)
  tab.click(if tab.is_visible("Set limit") { "Set limit" } else { "Change limit" })
}

// ## Corrections

pub fn differences_on(tab: BrowserTab) -> List<Text> { tab.texts(css(".differences li")) }

// What comes before the reason that corrections don't fit.
pub const none_taken_in =
  "None of the latest corrections is taken in, so this tour's distances stay as they were."

// What the tour's page and the planner say before they list the differences.
pub const not_priced = "This tour's prices and map leave out these corrections."
pub const not_taken_in = "Saving the tour won't take in these corrections."
