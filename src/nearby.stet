// When there's no offer at the times that were asked for, finds the nearest that would get one.
import ../share/plan { Period, Plan }

const step = 15m
const most_steps = 16

// All the time that a moved stay could take up.
pub fn reach(stay: Period) -> Period {
  Period { start: stay.start - step * most_steps, end: stay.end + step * most_steps }
}

// Gives up to four offers, with the nearest first. `offer_for` says what asking for a stay would
// get.
pub fn offers(stay: Period, offer_for: pure fn(Period) -> Plan?) -> List<Plan> {
  // Moving one end can put the other in the way, or make the stay too short, so all are tried.
  var working = List<Plan>()
  for arrival in -most_steps..=most_steps {
    for departure in -most_steps..=most_steps {
      moved = Period.between(stay.start + step * arrival, stay.end + step * departure) else continue
      if offer_for(moved) is some(plan) { working.push(plan) }
    }
  }

  working.sort_by(plan => rank(stay, plan))

  // Each end can go earlier or later. The nearest in each of those four ways shows every side of
  // what's in the way, where the four nearest of all would mostly be on one.
  ways = [(-1, -1), (-1, 1), (1, -1), (1, 1)]
  chosen = ways.filter_map(((arrival_way, departure_way)) => {
    copy working.first_where(plan => {
      (arrival, departure) = moves(stay, plan)
      arrival * arrival_way >= 0 and departure * departure_way >= 0
    })
  })

  working.filter(plan => chosen.has(plan))
}

// How much later the plan's arrival and departure are than the stay's, in milliseconds.
fn moves(stay: Period, plan: Plan) -> (Int, Int) {
  ((plan.stay().start - stay.start).ms(), (plan.stay().end - stay.end).ms())
}

// The lowest is the nearest.
fn rank(stay: Period, plan: Plan) -> (Int, Bool, Int, Int, Int) {
  (arrival, departure) = moves(stay, plan)
  (arrival.abs() + departure.abs(), plan is :drop_and_go(_), arrival.abs(), arrival, departure)
}
