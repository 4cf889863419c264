// Where an aircraft parks, and when.

// An aircraft needs this long between its two stops, to fly to another airport and back.
pub const least_time_away = 90m

// A period includes its start but not its end, so one can begin at the moment that another ends.
pub data Period { start: Moment, end: Moment } where start < end

pub fn Period.between(start: Moment, end: Moment) -> Period? {
  claim if result is some(period) {
    period.start == start and period.end == end
  } else {
    end <= start
  }

  if start < end { Period { start, end } } else { none }
}

pub fn Period.length(self) -> Duration { @end - @start }

pub fn Period.has(self, moment: Moment) -> Bool { @start <= moment < @end }

pub fn Period.covers(self, other: Period) -> Bool { @start <= other.start and other.end <= @end }

pub fn Period.overlaps(self, other: Period) -> Bool {
  // The rules and the planner both rely on this, so it's stated a second way.
  claim result == (@has(other.start) or other.has(@start))

  @start < other.end and other.start < @end
}

// Some time on one stand.
pub data Stop { stand_id: Text, period: Period }

pub fn Stop.clashes_with(self, other: Stop) -> Bool {
  @period.overlaps(other.period) and @stand_id == other.stand_id
}

pub fn Stop.until(self, end: Moment) -> Stop? {
  Stop { stand_id: @stand_id, period: try Period.between(@period.start, end) }
}

pub data Pair { drop_off: Stop, pick_up: Stop }
  where drop_off.period.end < pick_up.period.start
    and pick_up.period.start - drop_off.period.end >= least_time_away

// Returns none if the stops are too close together.
pub fn Pair.join(drop_off: Stop, pick_up: Stop) -> Pair? {
  // The search and its claims both rely on this, so only this claim would notice it refusing a
  // pair.
  claim (result is not none)
    == (pick_up.period.start.micros() - drop_off.period.end.micros() >= 90 * 60_000_000)
  claim if result is some(pair) { pair.drop_off == drop_off and pair.pick_up == pick_up }

  (leaves, returns) = (drop_off.period.end, pick_up.period.start)
  if leaves < returns and returns - leaves >= least_time_away {
    Pair { drop_off, pick_up }
  } else {
    none
  }
}

// There's no way to write a plan that has just one of its two short stops.
pub type Plan = full_stay(Stop) | drop_and_go(Pair)

// The stop that the passengers arrive at.
pub fn Plan.first(self) -> Stop {
  match self {
    :full_stay(stop) => stop
    :drop_and_go(pair) => pair.drop_off
  }
}

// The stop that they leave from, which for a full stay is the same one.
pub fn Plan.last(self) -> Stop {
  match self {
    :full_stay(stop) => stop
    :drop_and_go(pair) => pair.pick_up
  }
}

// From the passengers' arrival to their departure.
pub fn Plan.stay(self) -> Period {
  Period { start: @first().period.start, end: @last().period.end }
}

// This is asked of every booking for every entry on the waiting list, so it copies no stops.
pub fn Plan.spans_any_of(self, period: Period) -> Bool {
  claim result == @stay().overlaps(period)

  match self {
    :full_stay(stop) => stop.period.overlaps(period)
    :drop_and_go(pair) =>
      pair.drop_off.period.start < period.end and period.start < pair.pick_up.period.end
  }
}

pub fn Plan.has(self, stop: Stop) -> Bool { stop == @first() or stop == @last() }

// The stop that's under way at this moment.
pub fn Plan.stop_at(self, moment: Moment) -> Stop? {
  // The code and its claims both rely on this, so it's stated a second way.
  claim every stop: Stop {
    (result == stop) == (@has(stop) and stop.period.start <= moment < stop.period.end)
  }

  if @first().period.has(moment) { return @first() }
  if @last().period.has(moment) { @last() } else { none }
}

pub fn Plan.stand_at(self, moment: Moment) -> Text? { @stop_at(moment)?.stand_id }

pub fn Plan.clashes_with(self, stop: Stop) -> Bool {
  @first().clashes_with(stop) or @last().clashes_with(stop)
}

pub table Part | label: Str {
  whole_stay   | "Full stay"
  drop_off     | "Drop-off"
  pick_up      | "Pick-up"
}

pub fn Plan.parts(self) -> List<(Part, Stop)> {
  match self {
    :full_stay(stop) => [(:whole_stay, stop)]
    :drop_and_go(pair) => [(:drop_off, pair.drop_off), (:pick_up, pair.pick_up)]
  }
}

// The same times, with one part on another stand. It's none if the plan has no such part.
pub fn Plan.moved(self, part: Part, stand_id: Str) -> Plan? {
  claim if result is some(plan) { plan.has_times_of(self) }
  claim (result is not none) == any (own, _) in @parts() { own == part }
  claim if result is some(plan) {
    plan.first().stand_id == (if part is :pick_up { @first().stand_id } else { stand_id })
      and plan.last().stand_id == (if part is :drop_off { @last().stand_id } else { stand_id })
  }

  match (self, part) {
    (:full_stay(stop), :whole_stay) => :full_stay(Stop { ..stop, stand_id })
    (:drop_and_go(pair), :drop_off) =>
      :drop_and_go(Pair { ..pair, drop_off: Stop { ..pair.drop_off, stand_id } })
    (:drop_and_go(pair), :pick_up) =>
      :drop_and_go(Pair { ..pair, pick_up: Stop { ..pair.pick_up, stand_id } })
    else => none
  }
}

// Whether the two differ in nothing but their stands.
pub fn Plan.has_times_of(self, other: Plan) -> Bool {
  @first().period == other.first().period and @last().period == other.last().period
}

// The rules, the planner and the claims all rely on `stay`, `has` and `clashes_with`, so a slip
// there would fool them all. This says what they mean a second way, from the stops that people are
// shown.
pub proof fn covers_every_part(plan: Plan, stop: Stop) {
  claim plan.stay().start == plan.parts()[0].1.period.start
  claim plan.stay().end == plan.parts().last()?.1.period.end
  claim plan.has(stop) == any (_, own) in plan.parts() { own == stop }
  claim plan.clashes_with(stop) == any (_, own) in plan.parts() {
    own.stand_id == stop.stand_id
      and max(own.period.start, stop.period.start) < min(own.period.end, stop.period.end)
  }
}
