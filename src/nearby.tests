import ../share/plan { minute, pair, period, stop }
import ./apron { heavy_jet, two_stands }

test "a blocked arrival is moved to just before or just after what's in the way" {
  room = two_stands([stop("large", 570, 640)])
  expect offers(room, heavy_jet, period(600, 2000), minute(0)) == [
    Plan.full_stay(stop("large", 645, 2000)),
    pair(stop("large", 510, 570), stop("large", 1940, 2000)),
  ]
}

test "both ends can be moved, but never into the past or by over four hours" {
  room = two_stands([stop("large", 570, 640), stop("large", 1000, 2010)])
  expect offers(room, heavy_jet, period(600, 2000), minute(511))
    == [pair(stop("large", 645, 705), stop("large", 2015, 2075))]
  expect offers(two_stands([stop("large", 0, 841)]), heavy_jet, period(600, 2000), minute(0))
    .is_empty()
}
