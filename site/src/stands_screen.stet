// The airport's stands. Agents read the list, and coordinators keep it.
import editing { Draft }
import fields
import icons { Icon }
import extra/data_table
import widgets/dialog
import ../../share/airport_time
import ../../share/stand { StandDetails }
import ../../src/stands { ListedStand }
import ./layout { Field, Shell }
import ../../src/account

data StandRow { id: Text, name: Text, largest: Text, shortest_stop: Text, status: Text }

StandRow is fields.Fields

fn row_for(listed: ListedStand) -> StandRow {
  StandDetails { name, largest, shortest_stop } = listed.details
  StandRow {
    id: listed.id,
    name,
    largest: largest.label(),
    shortest_stop: "{shortest_stop} min",
    status: status_of(listed),
  }
}

fn status_of(listed: ListedStand) -> Text {
  if not listed.is_in_use { return "Out of use" }
  next = listed.closures.first() else return "Open"
  later = if listed.closures.size > 1 { ", and {listed.closures.size - 1} more" } else { "" }
  "Closed {airport_time.from_to(next.period)}{later}"
}

view StandsScreen() at "/stands" in Shell {
  live listed = await Server.stands.list()
  live is_coordinator = await Server.account.is_staff()
  live columns = [
    data_table.column("name", "Stand", width: 240),
    data_table.column("largest", "Wingspan × length", sortable: false),
    data_table.column("shortest_stop", "Shortest stop", sortable: false),
    data_table.column("status", "Status", sortable: false, width: 320, cell_class: "wrap"),
  ]
  live table = data_table.table(@listed.map(row_for), row => row.id, @columns, is_paged: false)
  var is_adding = false

  <title>"Stands"</title>
  <header>
    <hgroup>
      <h1>"Stands"</h1>
      <p>"The largest aircraft that each one takes, and the shortest stop that it allows."</p>
    </hgroup>
    if @is_coordinator {
      <button class="primary" on.click={@is_adding = true}>
        <Icon name={icons.plus}/>"Add a stand"
      </button>
    }
  </header>
  <data_table.Table table={@table} label="Stands" empty="There are no stands yet.">
    view cell(row, field) {
      if field != "name" {
        "{@table.cell_text(row, field)}"
      } else if @is_coordinator {
        <a class="row-link" href="/stands/{row.id}" aria-label="Edit stand {row.name}">
          <span class="stand-sign">{row.name}</span>
          <span class="edit-hint">"Edit"</span>
        </a>
      } else {
        <span class="stand-sign">{row.name}</span>
      }
    }
  </data_table.Table>
  if @is_adding { <NewStandDialog on.close={@is_adding = false}/> }
}

view NewStandDialog(on.close) {
  var draft = Draft<StandDetails>.blank()

  <dialog.Dialog aria-label="A new stand" on.close={on.close()}>
    <h2>"A new stand"</h2>
    <form
      edits={edit @draft}
      key={1}
      on.submit={
        _ = await Server.stands.add(form)
        on.close()
      }
    >
      <StandFields stand={edit @draft}/>
      <footer>
        <button type="button" on.click={on.close()}>"Cancel"</button>
        <button class="primary">"Save"</button>
      </footer>
    </form>
  </dialog.Dialog>
}

pub view StandFields(edit stand: Draft<StandDetails>) {
  <div class="field-pairs">
    <Field label="Name" value={edit @stand.name} required autocomplete="off"/>
    <Field
      label="Shortest stop (minutes)"
      value={edit @stand.shortest_stop}
      inputmode="numeric"
      required
    />
    <Field
      label="Widest wingspan (m)"
      value={edit @stand.largest.wingspan}
      inputmode="decimal"
      required
    />
    <Field
      label="Longest aircraft (m)"
      value={edit @stand.largest.length}
      inputmode="decimal"
      required
    />
  </div>
}
