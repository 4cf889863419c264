// Finds room for an aircraft. The apron is all of the airport's stands.
import ../share/plan { Pair, Part, Period, Plan, Stop }
import ../share/sizes { Dimensions }
import ../share/stand { StandDetails }

pub data Closure { id: Text, period: Period, reason: Text }

pub data Stand { details: StandDetails, closures: List<Closure> = [], is_in_use: Bool = true }

// This has to stay true for as long as an aircraft is booked on the stand.
pub fn Stand.can_hold(self, size: Dimensions, period: Period) -> Bool {
  // The rules and the planner both rely on this, so only this claim would notice a slip in it.
  claim result
    == (size.wingspan <= @details.largest.wingspan
      and size.length <= @details.largest.length
      and @is_in_use
      and every closure in @closures {
        closure.period.end <= period.start or period.end <= closure.period.start
      })

  @is_in_use
    and size.fits_in(@details.largest)
    and not @closures.any(closure => closure.period.overlaps(period))
}

// The shortest stop only applies as a stop is booked, so raising it doesn't undo earlier bookings.
pub fn Stand.accepts(self, size: Dimensions, period: Period) -> Bool {
  claim result
    == (@can_hold(size, period) and period.length().ms() >= @details.shortest_stop * 60_000)

  period.length() >= @details.least_time() and @can_hold(size, period)
}

// The time that this part of a stay would take on the stand.
fn Stand.period_for(self, part: Part, stay: Period) -> Period? {
  match part {
    :whole_stay => stay
    :drop_off => Period.between(stay.start, stay.start + @details.least_time())
    :pick_up => Period.between(stay.end - @details.least_time(), stay.end)
  }
}

// `stands` is by id, and `taken` has the stops of every other aircraft.
pub data Apron { stands: Map<Text, Stand>, taken: List<Stop> }

pub fn Apron.is_open(self, size: Dimensions, stop: Stop) -> Bool {
  @stands.get(stop.stand_id) is some(stand)
    and stand.accepts(size, stop.period)
    and not @is_taken(stop)
}

pub fn Apron.is_taken(self, stop: Stop) -> Bool { @taken.any(other => other.clashes_with(stop)) }

pub fn Apron.is_large_enough(self, size: Dimensions, stop: Stop) -> Bool {
  @stands.get(stop.stand_id) is some(stand) and size.fits_in(stand.details.largest)
}

// Whether each of the plan's stops that isn't over has a stand that's large enough.
pub fn Apron.still_fits(self, size: Dimensions, plan: Plan, now: Moment) -> Bool {
  [plan.first(), plan.last()].all(stop => stop.period.end <= now or @is_large_enough(size, stop))
}

// Leaves out the plan's own stops, and those that are too early or too late to matter to it.
pub fn Apron.around(self, plan: Plan) -> Apron {
  stay = plan.stay()
  Apron {
    stands: @stands,
    taken: @taken.filter(stop => stop.period.overlaps(stay) and not plan.has(stop)),
  }
}

// Leaves out the stops that can't be in the way of any in this period.
pub fn Apron.during(self, period: Period) -> Apron {
  claim result.agrees_with(self, period)

  Apron { stands: @stands, taken: @taken.filter(stop => stop.period.overlaps(period)) }
}

// Every stop that could be this part of the stay. The smallest stand comes first, which keeps the
// large ones for the aircraft that need them.
pub fn Apron.open_stops(self, size: Dimensions, part: Part, stay: Period) -> List<Stop> {
  claim every stop in result {
    @is_open(size, stop) and @stands.get(stop.stand_id)?.period_for(part, stay) == stop.period
  }

  claim every stand_id, stand in @stands {
    if stand.period_for(part, stay) is some(period)
        and stay.covers(period)
        and @is_open(size, Stop { stand_id, period }) {
      result.has(Stop { stand_id, period })
    }
  }

  smallest_first(@stands, stops_for(@stands, part, stay).filter(stop => @is_open(size, stop)))
}

// This part of the stay on each stand, whether or not it's open.
fn stops_for(stands: Map<Text, Stand>, part: Part, stay: Period) -> List<Stop> {
  claim every stop in result {
    stay.covers(stop.period) and stands.get(stop.stand_id)?.period_for(part, stay) == stop.period
  }

  claim every stand_id, stand in stands {
    if stand.period_for(part, stay) is some(period) and stay.covers(period) {
      result.has(Stop { stand_id, period })
    }
  }

  var stops = List<Stop>()
  for stand_id, stand in stands {
    period = stand.period_for(part, stay) else continue
    if stay.covers(period) { stops.push(Stop { stand_id, period }) }
  }

  stops
}

fn smallest_first(stands: Map<Text, Stand>, take stops: List<Stop>) -> List<Stop> {
  stops.sort_by(stop => area_of(stands, stop.stand_id))
  stops
}

fn area_of(stands: Map<Text, Stand>, stand_id: Str) -> Int {
  largest = stands.get(stand_id)?.details.largest else return 0
  largest.wingspan.units * largest.length.units
}

// Whether any stand is open for a short stop at this end of the stay, even one that would outlast
// it.
pub fn Apron.has_short_stop(self, size: Dimensions, part: Part, stay: Period) -> Bool {
  @stands.any((stand_id, stand) => {
    stand.period_for(part, stay) is some(period) and @is_open(size, Stop { stand_id, period })
  })
}

// A full stay if any stand is free throughout, or else two short stops, or else nothing.
pub fn Apron.offer(self, size: Dimensions, stay: Period) -> Plan? {
  claim if result is some(plan) {
    plan.stay() == stay and @is_open(size, plan.first()) and @is_open(size, plan.last())
  }

  claim (result is some(:full_stay(_))) == @has_full_stay(size, stay)
  claim if result is none { not @has_short_stops(size, stay) }
  claim if result is some(:drop_and_go(pair)) {
    every stop in [pair.drop_off, pair.pick_up] {
      @stands.get(stop.stand_id) is some(stand)
        and stop.period.length() == 1m * stand.details.shortest_stop
    }
  }

  if @open_stops(size, :whole_stay, stay).first() is some(stop) { return :full_stay(stop) }

  drop_offs = @open_stops(size, :drop_off, stay)
  :drop_and_go(try first_pair(drop_offs, @open_stops(size, :pick_up, stay)))
}

// The full stay that could replace two short stops. An aircraft that has landed can only stay where
// it is, and once it has flown off it's too late.
pub fn Apron.conversion(self, size: Dimensions, plan: Plan, now: Moment) -> Stop? {
  claim if result is some(stop) { stop.period == plan.stay() and @is_open(size, stop) }
  claim if plan is :drop_and_go(_) and now < plan.stay().start {
    (result is not none) == @has_full_stay(size, plan.stay())
  }

  claim if plan is :drop_and_go(pair) and pair.drop_off.period.has(now) {
    staying = Stop { stand_id: pair.drop_off.stand_id, period: plan.stay() }
    result == if @is_open(size, staying) { some(staying) } else { none }
  }

  :drop_and_go(Pair { drop_off, .. }) = plan else return none
  if now >= drop_off.period.end { return none }

  has_landed = now >= drop_off.period.start
  @open_stops(size, :whole_stay, plan.stay())
    .first_where(stop => not has_landed or stop.stand_id == drop_off.stand_id)
}

// A new end for a visit that has begun. The aircraft stays on whatever stand it's on, and otherwise
// keeps its drop-off and gets a new pick-up.
pub fn Apron.with_departure(
  self,
  size: Dimensions,
  plan: Plan,
  departure: Moment,
  now: Moment,
) -> Plan? {
  claim if result is some(new) {
    new.stay().start == plan.stay().start
      and new.stay().end == departure
      and new.first().stand_id == plan.first().stand_id
      and (new.first() == plan.first() or @is_open(size, new.first()))
      and @is_open(size, new.last())
  }

  (first, last) = (plan.first(), plan.last())
  staying = try first.until(departure)
  if now < first.period.end and @is_open(size, staying) { return :full_stay(staying) }
  if plan is :full_stay(_) { return none }

  if now >= last.period.start {
    waiting = try last.until(departure)
    if not @is_open(size, waiting) { return none }
    return :drop_and_go(try Pair.join(first, waiting))
  }

  pick_ups = @open_stops(size, :pick_up, staying.period).filter(stop => stop.period.start >= now)
  :drop_and_go(try first_pair([first], pick_ups))
}

// Stands have different shortest stops, so only some pairs may leave time to fly away and back.
fn first_pair(drop_offs: [Stop], pick_ups: [Stop]) -> Pair? {
  claim if result is some(pair) {
    drop_offs.has(pair.drop_off) and pick_ups.has(pair.pick_up)
  } else {
    every drop_off in drop_offs {
      every pick_up in pick_ups { Pair.join(drop_off, pick_up) is none }
    }
  }

  for drop_off in drop_offs {
    for pick_up in pick_ups {
      if Pair.join(drop_off, pick_up) is some(pair) { return pair }
    }
  }

  none
}

pub spec fn Apron.has_full_stay(self, size: Dimensions, stay: Period) -> Bool {
  any stand_id, _ in @stands { @is_open(size, Stop { stand_id, period: stay }) }
}

pub spec fn Apron.has_short_stops(self, size: Dimensions, stay: Period) -> Bool {
  any first_id, first in @stands {
    any last_id, last in @stands {
      first.period_for(:drop_off, stay) is some(early)
        and last.period_for(:pick_up, stay) is some(late)
        and Pair.join(
          Stop { stand_id: first_id, period: early },
          Stop { stand_id: last_id, period: late },
        ) is some(pair)
        and @is_open(size, pair.drop_off)
        and @is_open(size, pair.pick_up)
    }
  }
}

// The same as `offer`'s claim, for a pair that's given by its stops.
pub proof fn no_pair_is_missed(room: Apron, size: Dimensions, stay: Period) {
  claim every pair: Pair {
    if Plan.drop_and_go(pair).stay() == stay and every stop in [pair.drop_off, pair.pick_up] {
      room.is_open(size, stop)
        and room.stands.get(stop.stand_id)?.details.least_time() == stop.period.length()
    } {
      room.has_short_stops(size, stay)
    }
  }
}

// Whether the two have the same stands, and agree on what's taken during this period.
pub spec fn Apron.agrees_with(self, other: Apron, period: Period) -> Bool {
  identical(@stands, other.stands) and every stop: Stop {
    if period.covers(stop.period) { @is_taken(stop) == other.is_taken(stop) }
  }
}

// A stop that's outside a stay can't change what's offered for it.
pub proof fn same_offer(one: Apron, other: Apron, size: Dimensions, stay: Period) {
  require one.agrees_with(other, stay)

  claim one.offer(size, stay) == other.offer(size, stay)

  same_stops(one, other, size, :whole_stay, stay)
  same_stops(one, other, size, :drop_off, stay)
  same_stops(one, other, size, :pick_up, stay)
}

pub proof fn same_departure(
  one: Apron,
  other: Apron,
  size: Dimensions,
  plan: Plan,
  stay: Period,
  now: Moment,
) {
  require one.agrees_with(other, stay), stay.start == plan.stay().start

  claim one.with_departure(size, plan, stay.end, now)
    == other.with_departure(size, plan, stay.end, now)

  same_stops(one, other, size, :pick_up, stay)
}

proof fn same_stops(one: Apron, other: Apron, size: Dimensions, part: Part, stay: Period) {
  require one.agrees_with(other, stay)

  claim identical(one.open_stops(size, part, stay), other.open_stops(size, part, stay))

  filter_same(
    stops_for(one.stands, part, stay),
    stop => one.is_open(size, stop),
    stop => other.is_open(size, stop),
  )
}

// Whether this would do as the plan's full stay, if it were open.
pub spec fn could_convert_to(plan: Plan, stop: Stop, now: Moment) -> Bool {
  first = plan.first()
  stop.period == plan.stay()
    and (now < first.period.start or (stop.stand_id == first.stand_id and now < first.period.end))
}

pub proof fn same_conversion(one: Apron, other: Apron, size: Dimensions, plan: Plan, now: Moment) {
  require identical(one.stands, other.stands)
  require every stop: Stop {
    if could_convert_to(plan, stop, now) { one.is_taken(stop) == other.is_taken(stop) }
  }

  claim one.conversion(size, plan, now) == other.conversion(size, plan, now)

  if now < plan.stay().start {
    filter_same(
      stops_for(one.stands, :whole_stay, plan.stay()),
      stop => one.is_open(size, stop),
      stop => other.is_open(size, stop),
    )
  }
}
