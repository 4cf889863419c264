// When there's no room at the times that were asked for, finds the nearest that would work.
import ../share/plan { Part, Period, Plan }
import ../share/sizes { Dimensions }
import ./apron { Apron }

const step = 15m
const most_steps = 16

// How far an arrival or a departure may be moved.
pub const reach = step * most_steps

// Gives up to four offers, with the least changed first.
pub fn offers(room: Apron, size: Dimensions, stay: Period, now: Moment) -> List<Plan> {
  var found = List<Plan>()
  departures =
    nearest(stay.end, end => has_stop(room, size, :pick_up, Period.between(stay.start, end)))
  arrivals = nearest(stay.start, start => {
    start >= now and has_stop(room, size, :drop_off, Period.between(start, stay.end))
  })

  for start in arrivals {
    for end in departures {
      moved = Period.between(start, end) else continue
      if room.offer(size, moved) is some(plan) { found.push(plan) }
    }
  }

  found.sorted_by(
    plan => (plan.stay().start - stay.start).ms().abs() + (plan.stay().end - stay.end).ms().abs()
  )
}

fn has_stop(room: Apron, size: Dimensions, part: Part, stay: Period?) -> Bool {
  not room.open_stops(size, part, stay else return false).is_empty()
}

// Gives `wanted` itself if it works, or else the closest time that does on each side of it.
fn nearest(wanted: Moment, works: fn(Moment) -> Bool) -> List<Moment> {
  if works(wanted) { return [wanted] }

  var found = List<Moment>()
  for direction in [-1, 1] {
    times = List.filled_by(most_steps, i => wanted + step * (direction * (i + 1)))
    if times.first_where(time => works(time)) is some(time) { found.push(time) }
  }

  found
}
