// When there's no offer at the times that were asked for, finds the nearest that would get one.
import ../share/plan { Period, Plan }

const step = 15m
const most_steps = 16

// The arrival and the departure can each go earlier or later.
const ways = [(-1, -1), (-1, 1), (1, -1), (1, 1)]

// All the time that a moved stay could take up.
pub fn reach(stay: Period) -> Period {
  Period { start: stay.start - step * most_steps, end: stay.end + step * most_steps }
}

// Gives up to four offers, with the nearest first. `offer_for` says what asking for a stay would
// get. Moving one end can put the other in the way, or make the stay too short, so all are tried.
pub fn offers(stay: Period, offer_for: pure fn(Period) -> Plan?) -> List<Plan> {
  claim every plan in result {
    any moved in within_reach(stay) { offer_for(moved) == plan }
  }

  claim every moved: Period {
    if is_in_reach(stay, moved) and offer_for(moved) is some(plan) {
      result.first() is some(nearest) and is_as_near(stay, nearest, plan)
    }
  }

  nearest_each_way(stay, within_reach(stay).filter_map(offer_for))
}

fn within_reach(stay: Period) -> List<Period> {
  // Each end moves in steps of 15 minutes, up to four hours either way.
  claim every arrival in -16..=16 {
    every departure in -16..=16 {
      if Period.between(stay.start + 15m * arrival, stay.end + 15m * departure) is some(moved) {
        result.has(moved)
      }
    }
  }

  claim every moved in result {
    every shift in [moved.start - stay.start, moved.end - stay.end] { -4h <= shift <= 4h }
  }

  var stays = List<Period>()
  for arrival in -most_steps..most_steps + 1 {
    for departure in -most_steps..most_steps + 1 {
      moved = Period.between(stay.start + step * arrival, stay.end + step * departure) else continue
      stays.push(moved)
    }
  }

  stays
}

// Keeps the nearest offer that goes each way. That shows both sides of whatever is on the stand,
// where the four nearest of all would mostly be on one.
fn nearest_each_way(stay: Period, take working: List<Plan>) -> List<Plan> {
  claim every plan in result { (old working).has(plan) }
  claim every plan in old working {
    result.first() is some(nearest) and is_as_near(stay, nearest, plan)
  }

  working.sort_by(plan => rank(stay, plan))
  nearest = working.first() else return []
  var found: List<Plan> = [nearest]
  for plan in working {
    if ways.any(way => goes(stay, plan, way) and not found.any(it => goes(stay, it, way))) {
      found.push(plan)
    }
  }

  found
}

// An end that hasn't moved counts as going either way.
fn goes(stay: Period, plan: Plan, way: (Int, Int)) -> Bool {
  (arrival, departure) = moves(stay, plan)
  arrival * way.0 >= 0 and departure * way.1 >= 0
}

// How much later the plan's arrival and departure are than the stay's, in microseconds.
fn moves(stay: Period, plan: Plan) -> (Int, Int) {
  ((plan.stay().start - stay.start).micros(), (plan.stay().end - stay.end).micros())
}

// The lowest is the nearest.
fn rank(stay: Period, plan: Plan) -> (Int, Bool, Int, Int, Int) {
  (arrival, departure) = moves(stay, plan)
  (arrival.abs() + departure.abs(), plan is :drop_and_go(_), arrival.abs(), arrival, departure)
}

// Each end moves in steps of 15 minutes, up to four hours either way.
pub spec fn is_in_reach(asked: Period, moved: Period) -> Bool {
  (any steps in -16..=16 { moved.start == asked.start + 15m * steps })
    and any steps in -16..=16 { moved.end == asked.end + 15m * steps }
}

// The nearest times move the fewest minutes. Ties go to a full stay, then to the smaller move of
// the arrival, then the earlier arrival, and then the earlier departure.
pub spec fn is_as_near(asked: Period, one: Plan, other: Plan) -> Bool {
  (a, b) = (one.stay(), other.stay())
  (a_arrival, b_arrival) = (apart(a.start, asked.start), apart(b.start, asked.start))
  (a_total, b_total) = (a_arrival + apart(a.end, asked.end), b_arrival + apart(b.end, asked.end))
  if a_total != b_total { return a_total < b_total }
  if (one is :full_stay(_)) != (other is :full_stay(_)) { return one is :full_stay(_) }
  if a_arrival != b_arrival { return a_arrival < b_arrival }
  if a.start != b.start { a.start < b.start } else { a.end <= b.end }
}

spec fn apart(one: Moment, other: Moment) -> Int { (one.micros() - other.micros()).abs() }
