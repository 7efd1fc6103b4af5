// Every ranch, for an operator, and their own, for a rancher.
import editing { Draft }
import icons { Icon }
import extra/data_table
import widgets/dialog
import ../../src/ranches { RanchDetails }
import ./layout { Field, Shell }
import ../../src/account
import ../../src/people

view Home() at "/" in Shell { <h1>"Tours"</h1> }

view RanchesScreen() at "/ranches" in Shell {
  live listed = await Server.ranches.list()
  live is_operator = await Server.account.is_operator()
  live columns = [data_table.column("name", "Ranch"), data_table.column("rancher", "Rancher")]
  live table = data_table.table(@listed, ranch => ranch.id, @columns)
  var is_adding = false

  <title>"Ranches"</title>
  <header>
    <h1>"Ranches"</h1>
    if @is_operator {
      <button class="primary" on.click={@is_adding = true}>
        <Icon name={icons.plus}/>"Add a ranch"
      </button>
    }
  </header>
  <data_table.Table table={@table} label="Ranches" empty="There are no ranches yet."/>
  <data_table.Footer table={@table}/>
  if @is_adding { <NewRanchDialog on.close={@is_adding = false}/> }
}

view NewRanchDialog(on.close) {
  var draft = Draft<RanchDetails>.blank()

  <dialog.Dialog aria-label="New ranch" on.close={on.close()}>
    <h2>"New ranch"</h2>
    <form
      edits={edit @draft}
      key={1}
      on.submit={
        _ = await Server.ranches.add(form)
        on.close()
      }
    >
      <RanchFields details={edit @draft}/>
      <footer>
        <button type="button" on.click={on.close()}>"Cancel"</button>
        <button class="primary">"Add ranch"</button>
      </footer>
    </form>
  </dialog.Dialog>
}

view RanchFields(edit details: Draft<RanchDetails>) {
  live people = Server.people.list()

  <Field label="Ranch name" value={edit @details.name} required autocomplete="off"/>
  <label>
    "Rancher"
    <select value={edit @details.rancher_id}>
      <option value="">"Nobody yet"</option>
      for person in @people else [] {
        <option value={person.id}>"{person.name} ({person.email})"</option>
      }
    </select>
  </label>
}
