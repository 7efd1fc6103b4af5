// Every ranch, for an operator, and their own, for a rancher.
import editing { Draft }
import icons { Icon }
import locale
import router
import extra/data_table
import widgets/dialog
import ../../src/people
import ../../src/ranches { RanchDetails }
import ./layout { Shell }
import ./ranch_screen { RanchFields }
import ../../src/account

view RanchesScreen() at "/ranches" in Shell {
  live listed = await Server.ranches.list()
  live is_operator = await Server.account.is_operator()
  live columns = [
    data_table.column("name", "Ranch", cell_class: "wrap"),
    data_table.column("rancher", "Rancher", cell_class: "wrap"),
    data_table.column("from_base", "From base"),
  ]
  live table = data_table.table(@listed, ranch => ranch.id, @columns)
  live heading = if @is_operator { "Ranches" } else { "My ranch" }
  live when_empty = if @is_operator {
    "There are no ranches yet."
  } else {
    "The operator hasn't linked you to a ranch yet."
  }

  var is_adding = false

  <title>{@heading}</title>
  <header>
    <h1>{@heading}</h1>
    if @is_operator {
      <button class="primary" on.click={@is_adding = true}>
        <Icon name={icons.plus}/>"Add a ranch"
      </button>
    }
  </header>
  if @is_operator { <Newcomers/> }
  if @listed.size > 10 { <data_table.Search table={@table}/> }
  <data_table.Table table={@table} label="Ranches" empty={@when_empty}>
    view cell(ranch, field) {
      match field {
        "name" => <a class="row-link" href="/ranches/{ranch.id}">{ranch.name}</a>
        "rancher" if ranch.rancher.is_empty() => <span class="badge warning">"Nobody yet"</span>
        "rancher" => "{ranch.rancher}"
        else => if ranch.from_base is some(km) {
          "{km.with_commas()} km"
        } else {
          <span class="badge warning">"Not entered"</span>
        }
      }
    }
  </data_table.Table>
  if @listed.size > 10 { <data_table.Footer table={@table}/> }
  if @is_adding { <NewRanchDialog on.close={@is_adding = false}/> }
}

// People who have an account but no ranch can't see any tours, and are probably waiting to.
view Newcomers() {
  live everyone = Server.people.list()
  live rancher_ids = Server.ranches.rancher_ids()

  (some(accounts), some(linked)) = (@everyone, @rancher_ids) else return
  newcomers =
    accounts.filter(it => it.role is :rancher and not it.is_disabled and not linked.has(it.id))

  if not newcomers.is_empty() {
    <p class="alert warning newcomers">
      "Waiting for a ranch: {locale.list(newcomers.map(it => "{it.name} ({it.email})"))}. Choose each as a ranch's rancher, so that they can see the tours."
    </p>
  }
}

view NewRanchDialog(on.close) {
  var draft = Draft<RanchDetails>.blank()

  <dialog.Dialog aria-label="New ranch" on.close={on.close()}>
    <h2>"New ranch"</h2>
    <form
      edits={edit @draft}
      key={1}
      on.submit={
        id = await Server.ranches.add(form)
        router.push("/ranches/{id}")
      }
    >
      <RanchFields details={edit @draft}/>
      <footer>
        <button type="button" on.click={on.close()}>"Cancel"</button>
        <button class="primary">"Add ranch"</button>
      </footer>
    </form>
  </dialog.Dialog>
}
