// Times here are minutes from an arbitrary start.
pub fn minute(count: Int) -> Moment { Moment.epoch() + 1m * count }

pub fn period(start: Int, end: Int) -> Period { Period { start: minute(start), end: minute(end) } }

pub fn stop(stand_id: Str, start: Int, end: Int) -> Stop {
  Stop { stand_id, period: period(start, end) }
}

pub fn pair(drop_off: Stop, pick_up: Stop) -> Plan { :drop_and_go(Pair { drop_off, pick_up }) }

test "one aircraft may arrive at the minute that another leaves" {
  expect not stop("1", 0, 60).clashes_with(stop("1", 60, 120))
  expect stop("1", 0, 61).clashes_with(stop("1", 60, 120))
  expect not stop("1", 0, 61).clashes_with(stop("2", 60, 120))
}

test "two short stops leave 90 minutes to fly away and back" {
  expect Pair.join(stop("1", 0, 40), stop("2", 130, 170)) is not none
  expect Pair.join(stop("1", 0, 40), stop("2", 129, 170)) is none
  expect Pair.join(stop("1", 300, 340), stop("2", 0, 40)) is none
}

test "a stand is free while the aircraft is away" {
  plan = pair(stop("1", 0, 40), stop("1", 600, 640))
  expect plan.stay() == period(0, 640)
  expect not plan.clashes_with(stop("1", 40, 600))
  expect plan.clashes_with(each(stop("1", 39, 600), stop("1", 40, 601)))
}
