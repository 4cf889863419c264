import ../share/plan { minute, pair, period, stop }
import ./apron { Apron, heavy_jet, two_stands }

fn suggested(room: Apron, stay: Period, now: Moment) -> List<Plan> {
  offers(stay, moved => if moved.start >= now { room.offer(heavy_jet, moved) } else { none })
}

test "a blocked arrival is moved to just before or just after what's in the way" {
  room = two_stands([stop("large", 570, 640)])
  expect suggested(room, period(600, 2000), minute(0)) == [
    Plan.full_stay(stop("large", 645, 2000)),
    pair(stop("large", 510, 570), stop("large", 1940, 2000)),
  ]
}

test "both ends can be moved, but never into the past or by over four hours" {
  room = two_stands([stop("large", 570, 640), stop("large", 1000, 2010)])
  expect suggested(room, period(600, 2000), minute(511))
    == [pair(stop("large", 645, 705), stop("large", 2015, 2075))]
  expect suggested(two_stands([stop("large", 0, 841)]), period(600, 2000), minute(0)).is_empty()
}

test "a short stay is shown both sides of what's in the way, and a pair around it" {
  expect suggested(two_stands([stop("large", 600, 720)]), period(660, 720), minute(0)) == [
    Plan.full_stay(stop("large", 720, 780)),
    pair(stop("large", 540, 600), stop("large", 720, 780)),
    Plan.full_stay(stop("large", 540, 600)),
  ]
}

// The first suggestion for 600 to 900, if just these plans are on offer.
fn first_of(plans: [Plan]) -> Plan? {
  offers(period(600, 900), stay => copy plans.first_where(it => it.stay() == stay)).first()
}

test "ties go to a full stay, the smaller move of the arrival, and then the earlier times" {
  in_order = [
    pair(stop("1", 600, 640), stop("1", 875, 915)),
    Plan.full_stay(stop("1", 600, 870)),
    Plan.full_stay(stop("1", 600, 930)),
    Plan.full_stay(stop("1", 585, 885)),
    Plan.full_stay(stop("1", 585, 915)),
    Plan.full_stay(stop("1", 615, 885)),
    Plan.full_stay(stop("1", 570, 900)),
    pair(stop("1", 615, 655), stop("1", 875, 915)),
  ]

  for i, plan in in_order { expect first_of(in_order[i..]) == plan }
}
