// One ranch. An operator names it, gives it a rancher and enters its distances here.
import calls
import editing { Draft }
import router
import widgets/dialog
import widgets/toasts
import ../../src/account
import ../../src/people
import ../../src/ranches { RanchDetails }
import ./distances_form { DistancesForm }
import ./layout { Field, Shell }
import ./pilot_notes_views { PilotNotesForm }
import ../../src/pilot_notes

view RanchScreen(id: Text) at "/ranches/{id}" in Shell {
  live ranch = await Server.ranches.page(id)
  live notes = await Server.pilot_notes.of_ranch(id)
  live is_operator = await Server.account.is_operator()

  <title>{@ranch.details.name}</title>
  <header>
    <hgroup>
      <h1>{@ranch.details.name}</h1>
      if @ranch.from_base is some(km) { <p>"{km.with_commas()} km from the base"</p> }
    </hgroup>
    if @is_operator { <RemoveButton id={id} details={@ranch.details}/> }
  </header>
  <div class="columns top">
    <div class="stack">
      if @is_operator {
        <div class="card stack">
          <h2>"Name and rancher"</h2>
          <RanchEditor id={id} details={@ranch.details}/>
        </div>
      }
      <div class="card stack" class.short-form={not @is_operator}>
        <h2>"Notes for the pilot"</h2>
        <p class="muted">"Only this ranch's rancher and the operator can see these."</p>
        <PilotNotesForm ranch_id={id} notes={@notes}/>
      </div>
    </div>
    if @is_operator {
      <div class="card stack">
        <h2>"Distances"</h2>
        <p class="muted">
          "Enter the base and the neighbors that it might share a tour with. A tour that's already open takes a correction only when you next save it, and never among the base and the ranches that have confirmed."
        </p>
        <DistancesForm scope={:ranch(id)}/>
      </div>
    }
  </div>
}

view RemoveButton(id: Text, details: RanchDetails) {
  live decision = calls.deciding_on(details)

  fn remove() {
    detail = "Its distances and its notes for the pilot go too."
    if await dialog.confirm(
      "Remove {details.name}?",
      detail,
      accept: "Remove it",
      is_destructive: true,
    ) {
      await Server.ranches.remove(id, @decision.seen)
      router.push("/ranches")
    }
  }

  <button class="ghost" on.click={await remove()}>"Remove ranch"</button>
}

view RanchEditor(id: Text, details: RanchDetails) {
  var draft = Draft.of(details)

  <form
    edits={edit @draft}
    key={id}
    on.submit={
      await Server.ranches.update(id, form)
      toasts.show("The ranch has been saved.", kind: :success)
    }
  >
    <RanchFields details={edit @draft}/>
    <footer><button>"Save ranch"</button></footer>
  </form>
}

pub view RanchFields(edit details: Draft<RanchDetails>) {
  live people = Server.people.list()

  <Field label="Ranch name" value={edit @details.name} required autocomplete="off"/>
  if @people is some(everyone) {
    <label>
      "Rancher"
      <select aria-label="Rancher" value={edit @details.rancher_id}>
        <option value="">"Nobody yet"</option>
        for person in everyone {
          <option value={person.id}>"{person.name} ({person.email})"</option>
        }
      </select>
      <small>
        "They sign up, or you invite them under People. Only they can book for this ranch."
      </small>
    </label>
  }
}
