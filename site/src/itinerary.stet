// Draws a plan: its full stay, or its two short stops and the wait between them.
import icons { Icon }
import ../../share/airport_time
import ../../share/plan { Part, Period, Plan, Stop }
import ../../src/stands { ListedStand }

pub fn stand_name(stands: [ListedStand], id: Str) -> Text {
  stands.first_where(it => it.id == id)?.details.name else "?"
}

// Such as "Stand 2", or "Stands 2 and 5" for short stops on different ones.
pub fn stands_of(stands: [ListedStand], plan: Plan) -> Text {
  (first, last) = (plan.first().stand_id, plan.last().stand_id)
  if first == last { return "Stand {stand_name(stands, first)}" }
  "Stands {stand_name(stands, first)} and {stand_name(stands, last)}"
}

pub fn kind_of(plan: Plan) -> Text {
  if plan is :full_stay(_) { "Full stay" } else { "Drop and go" }
}

pub view KindBadge(plan: Plan) {
  <span class="badge kind" class.short={plan is :drop_and_go(_)}>{kind_of(plan)}</span>
}

pub view Itinerary(plan: Plan, stands: List<ListedStand>, waits_at: Str) {
  <ol class="itinerary">
    match plan {
      :full_stay(stop) => <StopCard part={:whole_stay} stop={stop} stands={stands}/>
      :drop_and_go(pair) => {
        <StopCard part={:drop_off} stop={pair.drop_off} stands={stands}/>
        <li class="away">
          <Icon name={icons.plane}/>
          <strong>
            if waits_at.is_blank() { "Waits at another airport" } else { "Waits at {waits_at}" }
          </strong>
          <span>
            "Away for {airport_time.length(pair.pick_up.period.start - pair.drop_off.period.end)}"
          </span>
        </li>
        <StopCard part={:pick_up} stop={pair.pick_up} stands={stands}/>
      }
    }
  </ol>
}

view StopCard(part: Part, stop: Stop, stands: List<ListedStand>) {
  <li class="stop" class.short={part is not :whole_stay}>
    <p class="stop-title">
      <strong>{part.label}</strong>
      <span class="muted">{airport_time.length(stop.period.length())}</span>
      <span class="stand-sign">"Stand {stand_name(stands, stop.stand_id)}"</span>
    </p>
    <dl>
      <Time label="On stand" moment={stop.period.start}/>
      <Time label="Off stand" moment={stop.period.end}/>
    </dl>
  </li>
}

view Time(label: Str, moment: Moment) {
  <div>
    <dt>{label}</dt>
    <dd class="clock">{airport_time.clock(moment)}</dd>
    <dd>
      "{airport_time.day(moment)} · " <span class="utc">{airport_time.utc_clock(moment)}</span>
    </dd>
  </div>
}
