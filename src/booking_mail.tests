import server/scenarios {
  Checkpoint, becomes_true, checkpoint, consistently, kill, last_as_reply, set_peer, start, wait,
}
import ../share/sizes { Dimensions }
import ./agencies { agent }
import ./airport {
  Airport, book, cancel, edit_stand, long_stay_airport, request, three_stand_airport, wait_until,
}
import ./changes { change }
import ./clearing {
  book_movable_stay, book_pair_with_pick_up_in_way, book_trapped_and_movable_stays, confirming,
  two_due_on_tuesday, visit,
}
import ./main { play, play_beside }
import ./people { id_of }
import ./relay { Mailboxes, Refusal, Relay }
import ./waiting { booking_of, got, join }

fn mails_to(name: Str, since: Checkpoint) -> Int {
  since.outgoing_calls("MAIL {name}@example.com").size
}

// The subject and the text of their newest mail.
fn last_mail(name: Str, since: Checkpoint) -> (Text, List<Text>) {
  sent = last_as_reply(since.outgoing_calls("MAIL {name}@example.com"))
  (sent.header("subject"), sent.body.lines().map(line => Text(line)))
}

test "each of a served entry's agents gets one mail, and nobody else does" with scenarios {
  play(() => {
    (Airport { office, ann, bo }, long) = long_stay_airport()
    id = join(agent("left", "Meltemi"), request("SX-A", "03T10:00", "04T18:00"))
    for name in ["new", "moved", "disabled", "promoted"] { _ = agent(name, "Meltemi") }
    office.send(Server.agencies.assign(id_of(office, "left"), none))
    office.send(
      Server.agencies.assign(id_of(office, "moved"), bo.send(Server.agencies.list())[0].id)
    )
    office.send(Server.people.set_disabled(id_of(office, "disabled"), true))
    office.send(Server.people.set_role(id_of(office, "promoted"), :coordinator))
    office.send(Server.people.invite("Eve", "eve@example.com", :agent))
    office.send(
      Server.agencies.assign(id_of(office, "eve"), ann.send(Server.agencies.list())[0].id)
    )
    wait(20s)

    since = checkpoint()
    cancel(bo, long)
    wait(1m)
    expect (mails_to("ann", since), mails_to("new", since)) == (1, 1)
    expect since.outgoing_calls("MAIL").size == 2
    (subject, lines) = last_mail("ann", since)
    expect subject == "SX-A has its full stay"
    expect lines == [
      "The waiting list has given SX-A its full stay.",
      "",
      "Full stay on stand 2: Wed 3 Mar, 10:00 – Thu 4 Mar, 18:00",
      "",
      "Times are Greek time.",
      "",
      "https://app.example/bookings/{booking_of(ann, id)}",
    ]
  })
}

test "a pair and then its full stay each get a mail" with scenarios {
  play(() => {
    (Airport { ann, bo, .. }, long) = long_stay_airport()
    _ = join(ann, request("SX-A", "03T10:00", "05T18:00"), "Athens")
    since = checkpoint()
    change(bo, long, request("SX-LONG", "04T10:00", "04T12:00"))
    expect becomes_true(20s, () => mails_to("ann", since) == 1)
    expect last_mail("ann", since).1[..4] == [
      "The waiting list has given SX-A two short stops. It's still waiting for the full stay.",
      "",
      "Drop-off on stand 2: Wed 3 Mar, 10:00 – 11:00",
      "Pick-up on stand 2: Fri 5 Mar, 17:00 – 18:00",
    ]

    cancel(bo, long)
    expect becomes_true(20s, () => mails_to("ann", since) == 2)
    expect last_mail("ann", since).0 == "SX-A has its full stay"
  })
}

test "mail that fails undoes nothing, and is sent later to those who were and are there"
    with scenarios {
  play(() => {
    (Airport { office, ann, bo }, long) = long_stay_airport()
    _ = agent("leaver", "Meltemi")
    id = join(ann, request("SX-A", "03T10:00", "04T18:00"))
    set_peer("smtp", :down)
    cancel(bo, long)
    wait(10s)
    kill()
    start([])
    expect got(ann, id) == ["2: Wed 3 Mar, 10:00 – Thu 4 Mar, 18:00"]

    office.send(Server.agencies.assign(id_of(office, "leaver"), none))
    office.send(Server.agencies.assign(id_of(office, "bo"), ann.send(Server.agencies.list())[0].id))
    since = checkpoint()
    set_peer("smtp", :ok)
    expect becomes_true(5m, () => mails_to("ann", since) == 1)
    expect consistently(2m, () => since.outgoing_calls("MAIL").size == 1)
  })
}

test "nobody is mailed about an entry that has lapsed" with scenarios {
  play(() => {
    (Airport { ann, bo, .. }, long) = long_stay_airport()
    _ = join(ann, request("SX-A", "03T10:00", "03T14:00"))
    since = checkpoint()
    wait_until("03T08:00")
    change(bo, long, request("SX-LONG", "02T08:00", "03T09:00"))
    expect consistently(1m, () => since.outgoing_calls("MAIL").is_empty())
  })
}

// ## Closing a stand

test "each agent of a booking that a closure cancels gets one mail, and nobody else does"
    with scenarios {
  play(() => {
    office = three_stand_airport().office
    id = book_trapped_and_movable_stays()
    for name in ["mate", "disabled", "promoted"] { _ = agent(name, "Agency A") }
    office.send(Server.people.set_disabled(id_of(office, "disabled"), true))
    office.send(Server.people.set_role(id_of(office, "promoted"), :coordinator))
    wait(20s)

    since = checkpoint()
    office.send(confirming(office))
    wait(1m)
    expect (mails_to("a", since), mails_to("mate", since)) == (1, 1)
    expect since.outgoing_calls("MAIL").size == 2
    (subject, lines) = last_mail("a", since)
    expect subject == "SX-A's booking is canceled"
    expect lines == [
      "SX-A's booking is canceled, because a stand is closed.",
      "",
      "Reason: Resurfacing",
      "",
      "It had:",
      "Full stay on stand 2: Wed 3 Mar, 10:00 – 14:00",
      "",
      "Times are Greek time.",
      "",
      "https://app.example/bookings/{id}",
    ]
  })
}

test "a canceled pair's mail has both of its stops" with scenarios {
  play(() => {
    office = three_stand_airport().office
    _ = book_pair_with_pick_up_in_way()
    edit_stand(office, "3", it => it.shortest_stop = 90)
    since = checkpoint()
    office.send(confirming(office))
    expect becomes_true(20s, () => mails_to("a", since) == 1)
    expect last_mail("a", since).1[5..7] == [
      "Drop-off on stand 2: Tue 2 Mar, 10:00 – 11:00",
      "Pick-up on stand 2: Wed 3 Mar, 17:00 – 18:00",
    ]
  })
}

test "a closure that only moves a booking mails nobody" with scenarios {
  play(() => {
    office = three_stand_airport().office
    _ = book_movable_stay()
    since = checkpoint()
    office.send(confirming(office))
    expect consistently(1m, () => since.outgoing_calls("MAIL").is_empty())
  })
}

test "an entry for the closed hours is never mailed" with scenarios {
  play(() => {
    office = three_stand_airport().office
    _ = (visit("A", "03T10:00", "05T18:00"), visit("C", "02T08:00", "05T20:00"))
    _ = join(agent("d", "Agency D"), request("SX-D", "03T12:00", "03T14:00"))
    _ = join(agent("e", "Agency E"), request("SX-E", "04T12:00", "04T14:00"))
    since = checkpoint()
    office.send(confirming(office))
    wait(1m)
    expect ["a", "c", "d", "e"].map(name => mails_to(name, since)) == [1, 0, 0, 1]
  })
}

test "a closure that's refused at its second booking mails nobody about its first" with scenarios {
  play(() => {
    office = three_stand_airport().office
    _ = two_due_on_tuesday(office)
    wait_until("02T10:00")
    since = checkpoint()
    expect office.send(confirming(office, ["2"])) fails e and e.message.starts_with("SX-B is due")
    expect consistently(1m, () => since.outgoing_calls("MAIL").is_empty())
  })
}

// ## Mail that the relay refuses

// Ann and Eva's agency is sent one mail, about a closure or else from the waiting list, through a
// relay that refuses Ann's.
fn mail_ann_and_eva(is_closure: Bool, stage: relay.Stage, reply: Str) {
  Airport { office, ann, bo } = three_stand_airport()
  _ = agent("eva", "Meltemi")
  wanted = request("SX-A", "03T10:00", "03T18:00")
  if is_closure {
    _ = book(ann, wanted)
  } else {
    _ = book(bo, request("SX-B", "03T10:00", "03T18:00"))
  }

  in_the_way = book(bo, request("SX-C", "03T10:00", "03T18:00"))
  if not is_closure { _ = join(ann, wanted) }

  Relay.set_refusal(Refusal { name: "ann", stage, reply })
  start([relay.setting])
  if is_closure { office.send(confirming(office)) } else { cancel(bo, in_the_way) }
  expect becomes_true(2s, () => Relay.arrived("eva") == 1 and not Relay.refused().is_empty())
}

test "mail that's refused for 20 seconds arrives within the hour"
    with scenarios, Relay = Mailboxes {} {
  play_beside(relay.serve, () => {
    reply = each(
      "552 5.2.2 Mailbox full",
      "550 Sender rate limit exceeded, try later",
      "550 relay not permitted",
    )
    mail_ann_and_eva(each(true, false), :address, reply)
    wait(20s)
    Relay.set_refusal(none)
    wait(59m)
    expect (Relay.arrived("ann"), Relay.arrived("eva")) == (1, 1)
  })
}

test "mail that's refused for two days still arrives, but the tries stop after three"
    with scenarios, Relay = Mailboxes {} {
  set_time_limit(2m)
  play_beside(relay.serve, () => {
    mail_ann_and_eva(each(true, false), :address, "552 5.2.2 Mailbox full")
    is_always = each(false, true)
    wait(if is_always { 96h } else { 48h })
    Relay.set_refusal(none)
    wait(1h)
    expect Relay.arrived("ann") == if is_always { 0 } else { 1 }
    [first, .., last] = Relay.refused() else never
    expect not is_always or 71h < last - first < 73h
  })
}

// One of each kind of refusal, then nonsense, and then silence.
const replies: List<Text> = [
  "421 4.3.2 Closing", "450 4.2.1 Later", "452 4.2.2 Full", "500 What?", "530 5.7.0 Sign in",
  "550 5.1.1 No such user", "550 5.4.5 Over quota", "552 5.3.4 Too big", "553 Bad name",
  "554 5.7.1 Spam", "556 5.1.10 No mail here", "Hello", "",
]

test "whatever the relay answers one agent, theirs is tried for three days, and holds up no other"
    with scenarios, Relay = Mailboxes {} {
  set_time_limit(3m)
  play_beside(relay.serve, () => {
    Airport { office, ann, bo } = three_stand_airport()
    _ = agent("eva", "Meltemi")
    airliner = Dimensions { wingspan: 36.0, length: 40.0 }

    // Ann then has more refused mail than the queue tries at once.
    _ = book(bo, request("SX-B", "03T08:00", "04T08:00", airliner))
    for hour in 10..22 {
      _ = book(ann, request("SX-{hour}", "03T{hour}:00", "03T{hour + 1}:00"))
    }

    in_the_way = book(ann, request("SX-C", "05T10:00", "05T18:00", airliner))
    _ = join(bo, request("SX-D", "05T10:00", "05T18:00", airliner))
    Relay.set_refusal(Refusal { name: "ann", stage: each(relay.Stage.all), reply: each(replies) })
    start([relay.setting])
    office.send(confirming(office))
    expect becomes_true(2s, () => Relay.arrived("eva") == 12)

    wait(5m)
    cancel(ann, in_the_way)
    expect becomes_true(2s, () => Relay.arrived("bo") == 1)

    // Each mail's three days begin at its first try, which may wait for her others that hang.
    (refused_for, arriving) = each((70h, 12), (96h, 0))
    wait(refused_for)
    Relay.set_refusal(none)
    wait(1h)
    expect ["ann", "eva", "bo"].map(name => Relay.arrived(name)) == [arriving, 12, 1]
  })
}
