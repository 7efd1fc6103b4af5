// Asking for a place on a tour's route, and answering.
import ../../share/units { max_stops }
import ../../src/requests { Applicant }
import ../../src/tours { Summary }

pub view AskCard(tour: Summary, applicant: Applicant) {
  <div class="card stack ask">
    match applicant.progress {
      :not_asked => {
        <h2>"{applicant.name} isn't on this route"</h2>
        <p>
          "Ask the operator for a stop. If you get one, you'll see your quote and your savings here, and can decide then."
        </p>
        if tour.route.size == max_stops {
          <p class="muted">
            "Five ranches are listed already, so you could only take the place of one that stays out."
          </p>
        }
        <button class="primary" on.click={await Server.requests.ask(tour.id, applicant.ranch_id)}>
          "Ask to join"
        </button>
      }
      :asked => {
        <h2>"{applicant.name} has asked to join"</h2>
        <p>
          "Your quote will be here once the operator puts you on the route. You aren't committed to anything."
        </p>
        <button on.click={await Server.requests.withdraw(tour.id, applicant.ranch_id)}>
          "Withdraw the request"
        </button>
      }
      :declined => {
        <h2>"There's no stop for {applicant.name}"</h2>
        <p>"The operator couldn't fit your ranch into this tour."</p>
      }
    }
  </div>
}

pub view ApplicantsCard(tour: Summary) {
  <div class="card stack applicants">
    <h2>"Asking to join"</h2>
    <ul class="list">
      for applicant in tour.applicants {
        <li>
          <div>{applicant.name}</div>
          <a
            class="button small"
            aria-label="Add {applicant.name} to the route"
            href="/tours/{tour.id}/edit?add={applicant.ranch_id}"
          >
            "Add to the route"
          </a>
          <button
            class="ghost small"
            aria-label="Decline {applicant.name}"
            on.click={await Server.requests.decline(tour.id, applicant.ranch_id)}
          >
            "Decline"
          </button>
        </li>
      }
    </ul>
  </div>
}
