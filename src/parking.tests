import tasks
import server/scenarios { anonymous, kill, start, wait }
import ./account { joined }
import ./airport { Airport, accepting, book, offered, open_airport, request }
import ./apron { light_jet }
import ./main { play }

test "an agent who was shown a full stay is never given short stops instead" with scenarios {
  play(() => {
    Airport { ann, bo, .. } = open_airport()
    late = accepting(ann, request("SX-ANN", "02T10:00", "04T18:00"))
    _ = book(bo, request("SX-BO", "03T10:00", "03T12:00"))
    expect ann.send(late) fails e and e.message.contains("Someone has just taken that full stay")
  })
}

test "another stand will do, if it's free at the times that were offered" with scenarios {
  play(() => {
    Airport { ann, bo, .. } = open_airport()
    late = accepting(ann, request("SX-ANN", "02T10:00", "02T18:00", size: light_jet))
    _ = book(bo, request("SX-BO", "02T10:00", "02T18:00", size: light_jet))
    _ = ann.send(late)
    expect offered(bo, request("SX-BO2", "02T10:00", "02T18:00", size: light_jet)).is_empty()
  })
}

test "if either short stop has gone, the other isn't reserved" with scenarios {
  play(() => {
    Airport { ann, bo, .. } = open_airport()
    _ = book(bo, request("SX-BO", "03T10:00", "03T12:00"))
    late = accepting(ann, request("SX-ANN", "02T10:00", "04T18:00"))
    (drop_off, pick_up) =
      (request("SX-B1", "02T10:00", "02T11:00"), request("SX-B2", "04T17:00", "04T18:00"))
    (taken, other) = each((drop_off, pick_up), (pick_up, drop_off))
    _ = book(bo, taken)
    expect ann.send(late) fails e and e.message.contains("No stand is free at the")
    expect offered(bo, other).size == 1
  })
}

test "five requests race for two stands, and exactly two get one" with scenarios {
  play(() => {
    simulate(only: [], () => {
      Airport { ann, bo, .. } = open_airport()
      agents = [copy ann, copy bo, copy ann, copy bo, copy ann]
      calls_made = List.filled_by(
        5,
        i => accepting(agents[i], request("SX-{i}", "02T10:00", "03T10:00", size: light_jet)),
      )
      replies = tasks.map_index(5, i => agents[i].post_call(calls_made[i]))
      expect replies.count(reply => reply.status() == 200) == 2
    })
  })
}

test "a booking outlasts a restart, and isn't made twice if it's sent again" with scenarios {
  play(() => {
    Airport { ann, bo, .. } = open_airport()
    booking = accepting(ann, request("SX-ANN", "02T10:00", "02T18:00", size: light_jet))
    same_call = ann.with_header("idempotency-key", "k1")
    id = same_call.send(booking)
    kill()
    start([])
    expect same_call.send(booking) == id
    expect offered(bo, request("SX-BO", "02T10:00", "02T18:00", size: light_jet))
      == ["2: Tue 2 Mar, 10:00 – 18:00"]
  })
}

test "an offer can't be accepted once its arrival has passed" with scenarios {
  play(() => {
    ann = open_airport().ann
    late = accepting(ann, request("SX-ANN", "01T12:00", "02T18:00"))
    wait(1h)
    expect ann.send(late) fails e and e.message == "That arrival has already passed."
  })
}

test "nobody books for an agency that isn't theirs" with scenarios {
  play(() => {
    Airport { ann, bo, .. } = open_airport()
    anns = accepting(ann, request("SX-ANN", "02T10:00", "02T18:00"))
    expect bo.send(anns) fails e and e.kind is :not_found
    expect joined("mal").send(anns) fails e and e.kind is :forbidden
    expect anonymous().send(anns) fails e and e.kind is :signed_out
  })
}

test "an agency can't book one aircraft twice at once, however it's spelled" with scenarios {
  play(() => {
    Airport { ann, bo, .. } = open_airport()
    _ = book(ann, request("SX-ANN", "02T10:00", "02T18:00", size: light_jet))
    again = request(" sxann", "02T17:00", "02T20:00", size: light_jet)
    expect book(ann, again) fails e and e.message.contains("already has a booking")
    _ = book(bo, again)
    _ = book(ann, request("SX-ANN", "02T18:00", "02T20:00", size: light_jet))
  })
}
