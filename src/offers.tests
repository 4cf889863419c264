import server/scenarios
import ../share/airport_time { wall }
import ./airport { Airport, book, offered, open_airport, request }
import ./apron { light_jet }
import ./main { play }

test "a full stay is offered until it's taken, and then two short stops" with scenarios {
  play(() => {
    Airport { ann, bo, .. } = open_airport()
    wanted = request("SX-ANN", "02T10:00", "04T18:00")
    expect offered(ann, wanted) == ["2: Tue 2 Mar, 10:00 – Thu 4 Mar, 18:00"]
    _ = book(bo, request("SX-BO", "02T11:00", "04T17:00"))
    expect offered(ann, wanted) == ["2: Tue 2 Mar, 10:00 – 11:00", "2: Thu 4 Mar, 17:00 – 18:00"]

    smaller = request("SX-ANN", "02T10:00", "04T18:00", size: light_jet)
    expect offered(ann, smaller) == ["1: Tue 2 Mar, 10:00 – Thu 4 Mar, 18:00"]
  })
}

test "when there's no offer, the agent is told why" with scenarios {
  play(() => {
    Airport { ann, bo, .. } = open_airport()
    _ = book(bo, request("SX-BO", "02T11:00", "02T12:00"))
    airliner = Dimensions { wingspan: 35.8, length: 30.0 }
    next_year = Visit {
      size: light_jet,
      arrival: wall("2028-03-03T10:00"),
      departure: wall("2028-03-04T10:00"),
    }

    cases: List<(Visit, Text)> = [
      (request("SX-A", "02T11:30", "03T10:00").visit, "No stand is free at the arrival"),
      (request("SX-A", "01T14:00", "02T12:30").visit, "No stand is free at the departure"),
      (request("SX-A", "02T10:00", "02T13:29").visit, "too short to fly away"),
      (
        request("SX-A", "05T10:00", "05T10:59").visit,
        "The shortest stop for this aircraft is 1 h.",
      ),
      (request("SX-A", "05T10:00", "06T10:00", size: airliner).visit, "large enough"),
      (request("SX-A", "01T10:59", "01T18:00").visit, "already passed"),
      (request("SX-A", "05T10:00", "05T10:00").visit, "has to be after the arrival"),
      (request("SX-A", "28T03:30", "29T10:00").visit, "The clocks go forward"),
      (request("SX-A", "01T12:00", "31T13:01").visit, "up to 30 days"),
      (next_year, "a year ahead"),
    ]

    for (visit, reason) in cases {
      quote = ann.send(Server.offers.quote(visit))
      expect quote.offer is none and quote.refusal.contains(reason)
    }
  })
}
