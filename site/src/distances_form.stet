// A form with a field for each of several distances.
import calls
import editing { Draft }
import form_state
import widgets/toasts
import ../../src/distances { Leg, Scope }

// Call this before anything that would take the form off the screen, or go on without its figures.
pub fn check_saved() {
  if form_state.is_dirty("distances") {
    fail calls.invalid("Save the distances that you've typed first, or discard them.")
  }
}

pub view DistancesForm(scope: Scope) {
  live found = Server.distances.list(scope)

  if @found is some(legs) { <LegFields scope={scope} legs={legs}/> }
}

view LegFields(scope: Scope, legs: List<Leg>) {
  var draft = Draft.of(legs)

  <form
    id="distances"
    edits={edit @draft}
    key={1}
    on.submit={
      await Server.distances.save(scope, form)
      toasts.show("The distances have been saved.", kind: :success)
    }
  >
    <div class="legs">
      for i, leg in @draft {
        <div>
          <label>
            {leg.label.text()}
            <span class="input">
              <input aria-label={leg.label.text()} inputmode="numeric" value={edit @draft[i].km}/>
              "km"
            </span>
          </label>
        </div>
      }
    </div>
    <footer>
      if form_state.is_dirty("distances") {
        <button type="button" class="ghost" on.click={form.reset()}>"Discard changes"</button>
      }
      <button>"Save distances"</button>
    </footer>
  </form>
}
