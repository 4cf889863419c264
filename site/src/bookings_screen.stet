// The first screen: an agency's bookings, or for a coordinator everyone's.
import fields
import icons { Icon }
import extra/data_table { Query }
import widgets/tabs
import ../../share/airport_time
import ../../src/account
import ../../src/agencies
import ../../src/bookings { Summary }
import ../../src/listing { Overview, Shelf }
import ../../src/stands { ListedStand }
import ./booking_screen { Opening, PhaseLabel }
import ./itinerary { KindBadge }
import ./layout { Shell }

view BookingsScreen(
  edit shelf: Shelf = :current,
  edit search: Text = "",
  edit sort: Text = "",
  edit page: Int = 1,
  edit page_size: Int = 25,
) at "/" in Shell {
  live overview = await Server.listing.overview()
  live all_stands = await Server.stands.list()
  live own_agencies = await Server.agencies.list()
  live is_coordinator = await Server.account.is_staff()
  live found = await Server.listing.page(@shelf, Query {
    search: @search,
    sort: @sort,
    page: @page,
    page_size: @page_size,
  })

  live query = Query { search: @search, sort: @sort, page: @page, page_size: @page_size }
  live table = data_table.table(
    @found.rows.map(summary => Row { summary }),
    row => row.summary.reservation.id,
    columns(shows_agency: @is_coordinator),
    @query,
    default_sort: if @shelf is :current { "arrival" } else { "-arrival" },
    server_total: @found.total,
    on.query: (@search, @sort, @page, @page_size) =
      (value.search, value.sort, value.page, value.page_size),
  )

  <title>"Bookings"</title>
  <header>
    <hgroup>
      <h1>"Bookings"</h1>
      <p>
        if @is_coordinator { "Every agency" } else { {@own_agencies.first()?.name else ""} }
        " · Greek time"
      </p>
    </hgroup>
    <a class="button primary" href="/request"><Icon name={icons.plus}/>"Request a stand"</a>
  </header>
  if @all_stands.is_empty() and @is_coordinator {
    <p class="alert">
      <span>
        "To open the book, " <a href="/stands">"list the airport's stands"</a> " and then "
        <a href="/people">"add the handling agencies"</a> "."
      </span>
    </p>
  }
  <Figures overview={@overview}/>
  <Openings overview={@overview} all_stands={@all_stands}/>
  <div class="row">
    <tabs.Tabs
      id="shelves"
      aria-label="Bookings"
      items={Shelf.all}
      selected={@shelf}
      on.select={(@shelf, @page) = (value, 1)}
    >
      view label(tab) {
        if tab is :current { "Current" } else { "Past and canceled" }
      }
    </tabs.Tabs>
    <div class="end"><data_table.Search table={@table} label="Search bookings"/></div>
  </div>
  <tabs.Panel id="shelves">
    <data_table.Table table={@table} label="Bookings" empty="There are no bookings here.">
      view cell(row, field) {
        <Cell summary={row.summary} field={field} all_stands={@all_stands}/>
      }
    </data_table.Table>
    <data_table.Footer table={@table}/>
  </tabs.Panel>
}

data Row { summary: Summary }

Row is fields.Fields

fn columns(shows_agency: Bool) -> List<data_table.Column> {
  all = [
    data_table.column("aircraft", "Aircraft"),
    data_table.column("agency", "Agency", sortable: false),
    data_table.column("arrival", "Arrives"),
    data_table.column("departure", "Departs"),
    data_table.column("parking", "Parking", sortable: false),
    data_table.column("status", "Status", sortable: false),
  ]

  all.filter(column => shows_agency or column.field != "agency")
}

view Cell(summary: Summary, field: Str, all_stands: List<ListedStand>) {
  live plan = summary.reservation.plan

  match field {
    "aircraft" => {
      <a class="row-link registration" href="/bookings/{summary.reservation.id}">
        {summary.flight.registration}
      </a>
      <span class="muted">" {summary.flight.model}"</span>
    }
    "agency" => "{summary.agency}"
    "arrival" => "{airport_time.day_and_clock(@plan.stay().start)}"
    "departure" => "{airport_time.day_and_clock(@plan.stay().end)}"
    "parking" => {
      <KindBadge plan={@plan}/>
      " {itinerary.stands_of(all_stands, @plan)}"
    }
    else => <PhaseLabel phase={summary.phase}/>
  }
}

view Figures(overview: Overview) {
  <dl class="stats">
    <div><dt>"On stand now"</dt><dd>{overview.on_stand}</dd></div>
    <div><dt>"Still to arrive today"</dt><dd>{overview.arriving_today}</dd></div>
    <div><dt>"Full stays"</dt><dd>{overview.full_stays}</dd></div>
    <div><dt>"Drop and go"</dt><dd>{overview.pairs}</dd></div>
  </dl>
}

// One cancellation can open a stay for many aircraft, so only the first few are shown at first.
view Openings(overview: Overview, all_stands: List<ListedStand>) {
  var limit = 3

  if not overview.openings.is_empty() {
    <div class="stack openings">
      for i, opening in overview.openings if i < @limit key opening.summary.reservation.id {
        <Opening summary={opening.summary} opening={opening.stop} all_stands={all_stands}/>
      }
      if overview.openings.size > @limit {
        <button class="link" on.click={@limit = overview.openings.size}>
          "Show {overview.openings.size - @limit} more"
        </button>
      }
    </div>
  }
}
