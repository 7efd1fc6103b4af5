// A form with a field for each of several distances.
import editing { Draft }
import widgets/toasts
import ../../src/distances { Leg, Scope }

pub view DistancesForm(scope: Scope) {
  live found = Server.distances.list(scope)

  if @found is some(legs) { <LegFields scope={scope} legs={legs}/> }
}

view LegFields(scope: Scope, legs: List<Leg>) {
  var draft = Draft.of(legs)

  <form
    edits={edit @draft}
    key={1}
    on.submit={
      await Server.distances.save(scope, form)
      toasts.show("The distances have been saved.", kind: :success)
    }
  >
    <div class="legs">
      for i, leg in @draft {
        <div>
          <label>
            {leg.label.text()}
            <span class="input">
              <input aria-label={leg.label.text()} inputmode="numeric" value={edit @draft[i].km}/>
              "km"
            </span>
          </label>
        </div>
      }
    </div>
    <footer><button>"Save distances"</button></footer>
  </form>
}
