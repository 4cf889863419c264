// The whole apron over a day or more, and the movements on and off its stands.
import fields
import icons { Icon }
import time { Date }
import extra/data_table
import ../../share/airport_time
import ../../share/plan { Period }
import ../../src/account
import ../../src/schedule { Lane }
import ./chart { Chart, Legend }
import ./layout { Shell }

table Span | label: Str | days: Int {
  day      | "Day"      | 1
  three    | "3 days"   | 3
  week     | "Week"     | 7
}

// With no `day`, it starts today.
view ApronScreen(edit day: Date? = none, edit span: Span = :day) at "/apron" in Shell {
  live shown = await Server.schedule.days(@day, @span.days)
  live is_coordinator = await Server.account.is_staff()
  live first_day = airport_time.date_of(@shown.window.start)

  <title>"Apron"</title>
  <header>
    <hgroup>
      <h1>"Apron"</h1>
      <p>"{airport_time.long_day(@shown.window.start)} · Greek time"</p>
    </hgroup>
    <div class="row">
      <div class="row day-picker">
        <button
          class="icon"
          aria-label="Earlier"
          on.click={@day = @first_day.plus_days(-@span.days)}
        >
          <Icon name={icons.chevron_left}/>
        </button>
        <input type="date" aria-label="First day" value={@first_day} on.change={@day = value}/>
        <button class="icon" aria-label="Later" on.click={@day = @first_day.plus_days(@span.days)}>
          <Icon name={icons.chevron_right}/>
        </button>
        <button on.click={@day = none}>"Today"</button>
      </div>
      <div class="segmented" role="group" aria-label="How many days">
        for choice in Span.all {
          <button aria-pressed={choice == @span} on.click={@span = choice}>{choice.label}</button>
        }
      </div>
    </div>
  </header>
  if @shown.lanes.is_empty() {
    <p class="empty">"There are no stands yet."</p>
  } else {
    <div class="stack">
      <Chart lanes={@shown.lanes} window={@shown.window}/>
      <Legend shows_taken={not @is_coordinator}/>
    </div>
    <section>
      <h2>
        if @is_coordinator { "Movements" } else { "Your movements" }
      </h2>
      <Movements lanes={@shown.lanes} window={@shown.window} shows_agency={@is_coordinator}/>
    </section>
  }
}

data Movement {
  time: Moment,
  is_arrival: Bool,
  booking_id: Text,
  aircraft: Text,
  model: Text,
  stop: Text,
  stand: Text,
  agency: Text,
}

Movement is fields.Fields

// At the same minute, departures come first, since they free the stands that arrivals take.
fn movements_in(lanes: [Lane], window: Period) -> List<Movement> {
  var movements = List<Movement>()
  for lane in lanes {
    for block in lane.blocks {
      :visit(visitor) = block.use else continue
      arrival = Movement {
        time: block.period.start,
        is_arrival: true,
        booking_id: visitor.booking_id,
        aircraft: visitor.registration,
        model: visitor.model,
        stop: visitor.part.label,
        stand: lane.stand.name,
        agency: visitor.agency,
      }

      if block.period.start >= window.start { movements.push(arrival) }

      // A stop that ends at midnight has no part in the next day, so it departs on this one.
      if block.period.end <= window.end {
        movements.push(Movement { ..arrival, time: block.period.end, is_arrival: false })
      }
    }
  }

  movements.sorted_by(it => (it.time, it.is_arrival))
}

view Movements(lanes: List<Lane>, window: Period, shows_agency: Bool) {
  live columns = [
    data_table.column("time", "Time", width: 290),
    data_table.column("aircraft", "Aircraft", width: 300, cell_class: "wrap"),
    data_table.column("is_arrival", "Movement"),
    data_table.column("stand", "Stand", cell_class: "wrap"),
    data_table.column("stop", "Stop"),
    data_table.column("agency", "Agency", hidden: not shows_agency, cell_class: "wrap"),
  ]
  live table = data_table.table(
    movements_in(lanes, window),
    it => "{it.booking_id} {it.time}",
    @columns,
    is_paged: false,
  )

  <data_table.Table
    table={@table}
    label="Movements"
    empty="Nothing arrives or departs in this time."
  >
    view cell(movement, field) {
      match field {
        "time" => {
          {airport_time.day_and_clock(movement.time)}
          <span class="muted">" {airport_time.utc_clock(movement.time)}"</span>
        }
        "aircraft" => {
          <a class="row-link registration" href="/bookings/{movement.booking_id}">
            {movement.aircraft}
          </a>
          <span class="muted">" {movement.model}"</span>
        }
        "is_arrival" => {
          <span class="with-icon">
            <Icon
              name={if movement.is_arrival { icons.plane_landing } else { icons.plane_takeoff }}
            />
            if movement.is_arrival { "Arrives" } else { "Departs" }
          </span>
        }
        else => "{@table.cell_text(movement, field)}"
      }
    }
  </data_table.Table>
}
