// The waiting list: an agency's entries, or for a coordinator everyone's.
import calls
import fields
import extra/data_table { Query }
import widgets/dialog
import widgets/tabs
import widgets/toasts
import ../../share/airport_time
import ../../src/account
import ../../src/entries { ListedEntry, Shelf }
import ../../src/waiting
import ./layout { Shell }

view WaitingScreen(
  edit shelf: Shelf = :waiting,
  edit sort: Text = "",
  edit page: Int = 1,
  edit page_size: Int = 25,
) at "/waiting" in Shell {
  live is_coordinator = await Server.account.is_staff()
  live found =
    await Server.entries.page(@shelf, Query { sort: @sort, page: @page, page_size: @page_size })
  live query = Query { sort: @sort, page: @page, page_size: @page_size }
  live table = data_table.table(
    @found.rows.map(entry => Row { entry }),
    row => row.entry.terms.id,
    columns(@shelf, shows_agency: @is_coordinator),
    @query,
    default_sort: "joined",
    server_total: @found.total,
    on.query: (@sort, @page, @page_size) = (value.sort, value.page, value.page_size),
  )

  <title>"Waiting list"</title>
  <hgroup>
    <h1>"Waiting list"</h1>
    <p>"When room opens, it's booked for the oldest entry that it suits. Times are Greek time."</p>
  </hgroup>
  <tabs.Tabs
    id="shelves"
    aria-label="Entries"
    items={Shelf.all}
    selected={@shelf}
    on.select={(@shelf, @page) = (value, 1)}
  >
    view label(tab) {
      if tab is :waiting { "Waiting" } else { "Ended" }
    }
  </tabs.Tabs>
  <tabs.Panel id="shelves">
    <data_table.Table table={@table} label="Entries" empty="There are no entries here.">
      view cell(row, field) { <Cell entry={row.entry} field={field}/> }
    </data_table.Table>
    <data_table.Footer table={@table}/>
  </tabs.Panel>
}

data Row { entry: ListedEntry }

Row is fields.Fields

fn columns(shelf: Shelf, shows_agency: Bool) -> List<data_table.Column> {
  first: List<data_table.Column> = [
    data_table.column("aircraft", "Aircraft", sortable: false),
    data_table.column("agency", "Agency", sortable: false),
    data_table.column(
      "terms",
      if shelf is :waiting { "Waiting for" } else { "Waited for" },
      sortable: false,
    ),
    data_table.column("joined", "Joined"),
  ]

  last: List<data_table.Column> = if shelf is :waiting {
    [
      data_table.column("lapses", "Lapses", sortable: false),
      data_table.actions_column("Withdraw", 120),
    ]
  } else {
    [data_table.column("ending", "How it ended", sortable: false)]
  }

  (first + last).filter(column => shows_agency or column.field != "agency")
}

view Cell(entry: ListedEntry, field: Str) {
  match field {
    "aircraft" => {
      <div class="lines">
        if entry.booking_id is some(id) {
          <a class="registration" href="/bookings/{id}">{entry.registration}</a>
        } else {
          <span class="registration">{entry.registration}</span>
        }
        <small class="muted">{entry.model}</small>
      </div>
    }
    "agency" => "{entry.agency}"
    "terms" => <div class="lines"><WaitingFor entry={entry}/></div>
    "joined" => {
      <div class="lines">
        <span>{airport_time.day_and_clock(entry.joined_at)}</span>
        <small class="muted">{entry.person}</small>
      </div>
    }
    "lapses" => "{airport_time.day_and_clock(entry.lapses_at)}"
    "ending" => {
      if entry.ending is some(ending) {
        <div class="lines">
          <span>{ending.outcome.label}</span>
          <small class="muted">{airport_time.day_and_clock(ending.time)}</small>
        </div>
      }
    }
    else => <WithdrawButton entry={entry}/>
  }
}

pub view WaitingFor(entry: ListedEntry) {
  <span>{airport_time.from_to(entry.terms.stay)}</span>
  <small class="muted">
    if entry.terms.waits_at is some(airport) {
      "A full stay, or two short stops with a wait at {airport}"
    } else {
      "A full stay"
    }
  </small>
  if entry.is_passed_over {
    <small class="warning">
      "Passed over, since the aircraft has another booking for some of that time"
    </small>
  }
}

pub view WithdrawButton(entry: ListedEntry) {
  live decision = calls.deciding_on(entry.terms)

  <button
    class="small"
    aria-label="Withdraw {entry.registration}, {airport_time.from_to(entry.terms.stay)}"
    on.click={
      question: Text = "Withdraw {entry.registration}? It will lose its place on the list."
      if await dialog.confirm(question, accept: "Withdraw", is_destructive: true) {
        await Server.waiting.withdraw(@decision.seen)
        toasts.show("The entry is withdrawn.", kind: :success)
      }
    }
  >
    "Withdraw"
  </button>
}
