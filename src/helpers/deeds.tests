// What a drawn test can do to a tour of the district's three ranches.
import calls { Seen }
import server/scenarios { TestClient }
import ../planning
import ../tours
import ./bookings { confirm, leaving, offer_to }
import ./district { District }

// Ann, Bo or Cy.
pub type Rancher = Int where 0 <= it < 3

pub type Deed = joins_or_leaves(Rancher) | postpones | cancels

// Does nothing to a tour that has been canceled.
pub fn Deed.carry_out(self, here: District, id: Str) {
  page = here.operator.send(Server.tours.page(id))
  if page.summary.phase is :canceled { return }
  match self {
    :joins_or_leaves(at) => join_or_leave(here.ranchers()[at], id)
    :postpones => {
      plan = here.operator.send(Server.planning.current(id))
      var later = copy plan
      later.details.flies_on = plan.details.flies_on.plus_days(1) else panic("that's a date")
      here.replan(id, plan, later)
    }
    :cancels => here.operator.send(Server.planning.cancel(id, Seen.of(page.revision else 0)))
  }
}

// A ranch that has used up the day's joins stays out.
pub fn join_or_leave(rancher: TestClient, id: Str) {
  offer = offer_to(rancher, id)
  if offer.stop.standing is :confirmed {
    rancher.send(leaving(rancher, id))
  } else if offer.has_joins_left {
    confirm(rancher, id)
  }
}
