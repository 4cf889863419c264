// Draws the stands as rows, with time running across.
import icons { Icon }
import ../../share/airport_time
import ../../share/plan { Part, Period, Plan }
import ../../src/schedule { Block, Lane, Visitor }

// `offer` is drawn in outline, over what's booked.
pub view Chart(lanes: List<Lane>, window: Period, offer: Plan? = none) {
  live marks = marks_in(window)
  var now = Clock.now()

  task keep_time {
    loop {
      await sleep(1m)
      @now = Clock.now()
    }
  }

  <div
    class="chart"
    class.one-day={window.length() <= 25h}
    role="group"
    aria-label="Stands and their stops"
    tabindex="0"
  >
    <div class="lane scale" aria-hidden="true">
      <div class="lane-name"></div>
      <div class="track">
        for mark in @marks key mark.time {
          <span
            class="mark"
            class.midnight={mark.day is not none}
            style.left="{percent(window, mark.time)}%"
          >
            <b>{mark.day else ""}</b>{mark.hour}
          </span>
        }
      </div>
    </div>
    for lane in lanes {
      <div class="lane" role="group" aria-label="Stand {lane.stand.name}">
        <div class="lane-name">
          <span class="stand-sign">{lane.stand.name}</span>
          <small>
            if lane.is_in_use { {lane.stand.largest.label()} } else { "Out of use" }
          </small>
        </div>
        <div class="track" class.closed={not lane.is_in_use}>
          for mark in @marks key mark.time {
            <span
              class="mark"
              class.midnight={mark.day is not none}
              style.left="{percent(window, mark.time)}%"
            ></span>
          }
          for i, block in lane.blocks key i { <BlockView block={block} window={window}/> }
          for (part, stop) in (offer?.parts() else []) if stop.stand_id == lane.stand_id key part {
            <Bar
              period={stop.period}
              window={window}
              label="On offer: {part.label}"
              class="offered"
            />
          }
          if window.has(@now) {
            <span class="now" style.left="{percent(window, @now)}%"></span>
          }
        </div>
      </div>
    }
  </div>
}

view BlockView(block: Block, window: Period) {
  match block.use {
    :taken => <Bar period={block.period} window={window} label="Taken" class="taken">"Taken"</Bar>
    :closed(reason) => {
      <Bar period={block.period} window={window} label="Closed: {reason}" class="closed">
        {reason}
      </Bar>
    }
    :visit(visitor) => <VisitBar visitor={visitor} period={block.period} window={window}/>
  }
}

view VisitBar(visitor: Visitor, period: Period, window: Period) {
  <a href="/bookings/{visitor.booking_id}">
    <Bar
      period={period}
      window={window}
      label="{visitor.registration}, {visitor.part.label}"
      is_link={true}
      class="visit"
      class.short={visitor.part is not :whole_stay}
    >
      match visitor.part {
        :whole_stay => {
          <b>{visitor.registration}</b> <span class="model">" {visitor.model}"</span>
        }
        :drop_off => <Icon name={icons.arrow_down_right}/>
        :pick_up => <Icon name={icons.arrow_up_right}/>
      }
    </Bar>
  </a>
}

// Its times are only in its tooltip, so it takes the focus, unless it's in a link that leads to
// them.
view Bar(
  period: Period,
  window: Period,
  label: Str,
  is_link: Bool = false,
  children: view(),
  ...div,
) {
  live description = "{label}, {airport_time.from_to(period)}"

  <div
    class="bar"
    role="img"
    aria-label={@description}
    data-tip={@description}
    tabindex={if not is_link { "0" }}
    style.left="{percent(window, period.start)}%"
    style.width="{percent(window, period.end) - percent(window, period.start)}%"
    ...
  >
    <span>children()</span>
  </div>
}

pub view Legend(shows_taken: Bool, shows_offer: Bool = false) {
  <ul class="legend">
    if shows_offer { <li><span class="swatch offered"></span>"On offer"</li> }
    <li><span class="swatch visit"></span>"Full stay"</li>
    <li><span class="swatch visit short"></span>"Drop-off or pick-up"</li>
    if shows_taken {
      <li><span class="swatch taken"></span>"Another agency"</li>
    }
    <li><span class="swatch closed"></span>"Closed"</li>
  </ul>
}

// How far across the window a moment is. What runs over either edge is cut off there.
fn percent(window: Period, moment: Moment) -> F64 {
  (100.0 * F64((moment - window.start).ms()) / F64(window.length().ms())).clamp(0.0, 100.0)
}

// A line down the chart. Those at midnight name their day.
data Mark { time: Moment, day: Text?, hour: Text }

fn marks_in(window: Period) -> List<Mark> {
  hours = window.length().ms() / 3_600_000
  hours_apart = hours_between_marks(hours)
  var marks = List<Mark>()
  for elapsed in 0..hours {
    time = window.start + 1h * elapsed
    wall = airport_time.local(time)
    if wall.time.hour % hours_apart != 0 { continue }

    day = if hours > 24 * 8 { "{wall.date.day}" } else { airport_time.day(time) }
    hour = if hours_apart < 24 { wall.time.hour.zero_pad(2) } else { "" }
    marks.push(Mark { time, day: if wall.time.hour == 0 { day } else { none }, hour })
  }

  marks
}

table hours_between_marks(window_hours: Int) -> Int {
  0..=25   => 2
  26..=97  => 6
  98..=169 => 12
  else     => 24
}
