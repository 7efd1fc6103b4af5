// A ranch's notes for the pilot, and the sheet that gathers them for a tour.
import editing { Draft }
import widgets/toasts
import ../../src/pilot_notes { Landing, Notes }
import ./layout { Field }
import ./tour_parts { StopNumber, leg_text }

pub view PilotNotesForm(ranch_id: Text, notes: Notes) {
  var draft = Draft.of(notes)

  <form
    edits={edit @draft}
    key={ranch_id}
    on.submit={
      await Server.pilot_notes.save(ranch_id, form)
      toasts.show("The notes have been saved.", kind: :success)
    }
  >
    <div class="field-pair">
      <Field label="Phone or radio channel" value={edit @draft.contact}/>
      <Field label="Head of cattle" inputmode="numeric" value={edit @draft.cattle}/>
    </div>
    <div>
      <label>
        "Landing, fuel and hazards"
        <textarea
          value={edit @draft.landing}
          placeholder="Where to land, and any wires or masts"
        ></textarea>
      </label>
    </div>
    <footer><button>"Save notes"</button></footer>
  </form>
}

pub view RunSheet(tour_id: Text) {
  live found = Server.pilot_notes.run_sheet(tour_id)

  <div class="card stack run-sheet">
    <h2>"Run sheet"</h2>
    if @found is some(landings) {
      if landings.is_empty() {
        <p class="muted">
          "Each ranch that confirms will be listed here, with its notes for the pilot."
        </p>
      }
      <ol class="list">
        for landing in landings { <LandingRow landing={landing}/> }
      </ol>
    }
  </div>
}

view LandingRow(landing: Landing) {
  notes = landing.notes
  cattle = notes.cattle.map(head => "{head.with_commas()} head") else ""

  <li>
    <StopNumber index={landing.stop} is_confirmed={true}/>
    <div>
      <a href="/ranches/{landing.ranch_id}">{landing.name}</a>
      <small>
        {[landing.rancher, notes.contact, cattle].filter(it => not it.is_blank()).join(" · ")}
      </small>
      if not notes.landing.is_blank() { <p>{notes.landing}</p> }
    </div>
    <span class="number muted">{leg_text(landing.listed_km, landing.priced_km)}</span>
  </li>
}
