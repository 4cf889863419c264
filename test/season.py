#!/usr/bin/env python3
"""Books a whole busy summer through the built server, and then checks what the screens load."""
import datetime, http.client, json, os, random, subprocess, time, uuid

PORT = int(os.environ["PORT"])
STANDS, DAYS, REQUESTS = 20, 150, 2500
SLOWEST_SCREEN = 2.0  # seconds
SLOWEST_ANSWER = 0.5  # seconds, since it comes as the agent types
SLOWEST_SERVING = 0.5  # seconds, for a cancellation that serves the waiting list
SLOWEST_CHAIN = 1.0  # seconds, if that moves hundreds of bookings
ENTRIES = 500
LONGEST_TEXT = 1_900_000  # bytes, of the 2 MB that the server accepts
LOGIN = {"email": "admin@example.com", "password": "a-long-password"}


class Client:
    def __init__(self):
        self.connection = http.client.HTTPConnection("127.0.0.1", PORT, timeout=30)
        self.cookie = ""

    def call(self, export, **arguments):
        status, reply = self.post(export, arguments)
        assert status < 300, (export, status, reply)
        return reply

    def post(self, export, arguments):
        self.connection.request("POST", f"/_calls/{export}", json.dumps(arguments), {
            "content-type": "application/json",
            "origin": f"http://127.0.0.1:{PORT}",
            "idempotency-key": str(uuid.uuid4()),
            "cookie": self.cookie,
        })
        reply = self.connection.getresponse()
        body = reply.read()
        if reply.getheader("set-cookie"):
            self.cookie = reply.getheader("set-cookie").split(";")[0]
        return reply.status, json.loads(body or "null")


def signed_in():
    for _ in range(100):
        try:
            client = Client()
            client.call("account/sign_in", **LOGIN)
            return client
        except ConnectionRefusedError:
            time.sleep(0.1)
    raise SystemExit("the server didn't start")


def book_summer(client, first_day):
    for number in range(STANDS):
        largest = {"wingspan": 18 + number, "length": 18 + number}
        client.call("stands/add", details={"name": str(number + 1), "largest": largest, "shortest_stop": 40})
    agency_id = client.call("agencies/add", name="Meltemi")

    rng, booked = random.Random(1), 0
    for number in range(REQUESTS):
        arrival = first_day + datetime.timedelta(days=rng.randrange(DAYS), minutes=15 * rng.randrange(28, 70))
        departure = arrival + datetime.timedelta(days=rng.randrange(4), hours=rng.randrange(2, 6))
        span = rng.randrange(15, 33)
        visit = {"size": {"wingspan": span, "length": span}, "arrival": arrival.isoformat(), "departure": departure.isoformat()}
        offer = client.call("offers/quote", asked=visit).get("offer")
        if offer:
            flight = {"registration": f"N{number}", "model": "Jet", "waits_at": "Athens", "note": ""}
            client.call("parking/book", offered=offer, request={"visit": visit, "flight": flight}, agency_id=agency_id)
            booked += 1
    return booked


def load(client, export, **arguments):
    started = time.monotonic()
    result = client.call(export, **arguments)
    seconds = time.monotonic() - started
    print(f"{export}: {seconds * 1000:.0f} ms")
    assert seconds < SLOWEST_SCREEN, f"{export} is too slow"
    return result


def ask_for_other_times(client, first_day):
    """Asks for stays from the shortest to the longest. One that's refused needs the whole search."""
    slowest, suggested = 0, 0
    agency_id = client.call("agencies/list")[0]["id"]
    for day in range(0, DAYS - 30, 4):
        for hours in (0.25, 3, 50, 24 * 29):
            arrival = first_day + datetime.timedelta(days=day, hours=12)
            departure = arrival + datetime.timedelta(hours=hours)
            visit = {"size": {"wingspan": 30, "length": 30}, "arrival": arrival.isoformat(), "departure": departure.isoformat()}
            started = time.monotonic()
            suggested += bool(client.call("offers/quote", asked=visit, registration="N10", agency_id=agency_id)["nearby"])
            slowest = max(slowest, time.monotonic() - started)
    print(f"offers/quote: {slowest * 1000:.0f} ms at most, and {suggested} had suggestions")
    assert slowest < SLOWEST_ANSWER and suggested > 10


def lengthened(value):
    """Gives copies of a call's arguments, each with one text made about as long as a call can be."""
    if isinstance(value, str):
        yield " " * LONGEST_TEXT + value
        yield "a- " * (LONGEST_TEXT // 3)
    elif isinstance(value, dict):
        for name, part in value.items():
            for longer in lengthened(part):
                yield value | {name: longer}


def time_long_texts(client, export, undo=lambda reply: None, **arguments):
    slowest = 0
    undo(client.call(export, **arguments))
    for longer in lengthened(arguments):
        started = time.monotonic()
        status, reply = client.post(export, longer)
        slowest = max(slowest, time.monotonic() - started)
        assert status in (200, 400, 404, 409), (export, status, reply)
        if status == 200:
            undo(reply)
    print(f"{export}: {slowest * 1000:.0f} ms at most, with a long text")
    assert slowest < SLOWEST_ANSWER, f"{export} is too slow"


def send_long_texts(client, first_day):
    """No text may cost its length for each booking. These calls read a month of bookings."""
    agency_id = client.call("agencies/list")[0]["id"]
    arrival = first_day + datetime.timedelta(days=30, hours=2)
    times = {"arrival": arrival.isoformat(), "departure": (arrival + datetime.timedelta(days=29)).isoformat()}
    visit, too_large = (times | {"size": {"wingspan": span, "length": span}} for span in (15, 50))
    request = {"visit": visit, "flight": {"registration": "SX-ANN", "model": "Jet", "waits_at": "Athens", "note": ""}}
    offer = client.call("offers/quote", asked=visit)["offer"]

    def cancel(id):
        client.call("parking/cancel", seen=client.call("bookings/one", id=id)["summary"]["reservation"], reason="", not_on_stand=" " * LONGEST_TEXT)

    time_long_texts(client, "listing/page", shelf="current", query={"search": "jet", "sort": "arrival"})
    time_long_texts(client, "parking/book", cancel, offered=offer, request=request, agency_id=agency_id)
    time_long_texts(client, "offers/quote", asked=too_large, registration="SX-ANN", agency_id=agency_id)
    id = client.call("parking/book", offered=offer, request=request, agency_id=agency_id)
    time_long_texts(client, "changes/quote", id=id, asked=too_large, registration="SX-ANN")
    time_long_texts(client, "changes/save", id=id, offered=offer, change={"was": request, "now": request}, not_on_stand="1")

    def withdraw(entry_id):
        client.call("waiting/withdraw", seen=client.call("entries/one", id=entry_id)["terms"])

    # These times are in the busy hours, so the entries stay waiting.
    busy = request_for("SX-BO", 15, arrival + datetime.timedelta(days=30, hours=10), 24 * 29)
    time_long_texts(client, "waiting/for_request", withdraw, request=busy, agency_id=agency_id, waits_at="")
    time_long_texts(client, "waiting/for_other_times", withdraw, id=id, visit=busy["visit"], waits_at="")


def request_for(registration, span, arrival, hours):
    departure = arrival + datetime.timedelta(hours=hours)
    visit = {"size": {"wingspan": span, "length": span}, "arrival": arrival.isoformat(), "departure": departure.isoformat()}
    return {"visit": visit, "flight": {"registration": registration, "model": "Jet", "waits_at": "Athens", "note": ""}}


def waiting(client):
    return client.call("entries/page", shelf="waiting", query={"page_size": 1000})["rows"]


def seconds_to_cancel(client, id):
    seen = client.call("bookings/one", id=id)["summary"]["reservation"]
    started = time.monotonic()
    client.call("parking/cancel", seen=seen, reason="")
    return time.monotonic() - started


def join_until(client, count, some_request):
    """Adds requests that get no full stay. Every other one takes a pair, and goes on waiting."""
    agency_id, joined = client.call("agencies/list")[0]["id"], 0
    while joined < count:
        request = some_request(f"W{count}-{joined}")
        quote = client.call("offers/quote", asked=request["visit"])
        if "full_stay" not in (quote.get("offer") or {}) and "The clocks go forward" not in quote["refusal"]:
            client.call("waiting/for_request", request=request, agency_id=agency_id, waits_at="Paros" * (joined % 2))
            joined += 1


def serve_summer(client, first_day):
    """Cancels bookings from all over the summer, and then adds a stand, with the list full."""
    rng = random.Random(2)
    def some_request(registration):
        arrival = first_day + datetime.timedelta(days=rng.randrange(DAYS), minutes=15 * rng.randrange(28, 70))
        return request_for(registration, rng.randrange(25, 38), arrival, rng.randrange(2, 80))

    join_until(client, ENTRIES, some_request)
    assert len(load(client, "entries/page", shelf="waiting", query={"page_size": 1000})["rows"]) == ENTRIES
    current = client.call("listing/page", shelf="current", query={"search": "N1", "page_size": 1000})["rows"]
    slowest = max(seconds_to_cancel(client, row["reservation"]["id"]) for row in rng.sample(current, 40))
    left = len(waiting(client))
    print(f"parking/cancel: {slowest * 1000:.0f} ms at most, and {ENTRIES - left} entries got full stays")
    assert slowest < SLOWEST_SERVING and left < ENTRIES

    load(client, "stands/add", details={"name": "New", "largest": {"wingspan": 37, "length": 37}, "shortest_stop": 40})
    assert len(waiting(client)) < left - 20
    for entry in waiting(client):
        client.call("waiting/withdraw", seen=entry["terms"])


def serve_chain(client, first_day):
    """The worst order. Half of the entries are for the whole month, and can't be served. Each of the
    rest is a booking that waits for the hours of a younger one, so one cancellation moves them all."""
    rng, start, half = random.Random(3), first_day + datetime.timedelta(days=30), ENTRIES // 2
    agency_id = client.call("agencies/list")[0]["id"]
    client.call("stands/add", details={"name": "Huge", "largest": {"wingspan": 60, "length": 60}, "shortest_stop": 40})
    slots = [request_for(f"C{number}", 60, start + datetime.timedelta(hours=2 * number), 2) for number in range(half + 1)]
    ids = [
        client.call("parking/book", offered=client.call("offers/quote", asked=slot["visit"])["offer"], request=slot, agency_id=agency_id)
        for slot in slots
    ]
    join_until(client, half, lambda name: request_for(name, rng.randrange(25, 38), start - datetime.timedelta(hours=rng.randrange(48)), 24 * 29))
    for number in range(half):
        client.call("waiting/for_other_times", id=ids[number], visit=slots[number + 1]["visit"])
    assert len(waiting(client)) == ENTRIES

    seconds = seconds_to_cancel(client, ids[half])
    print(f"parking/cancel: {seconds * 1000:.0f} ms to move {half} bookings")
    assert seconds < SLOWEST_CHAIN and len(waiting(client)) == half


def close_stands(client, first_day):
    """Closes stands for the whole summer, with the list half full. The chain's bookings have nowhere to go."""
    times = {"start": first_day.isoformat(), "end": (first_day + datetime.timedelta(days=DAYS + 30)).isoformat()}

    def close(name):
        id = next(stand["id"] for stand in client.call("stands/list") if stand["details"]["name"] == name)
        shown = load(client, "stands/preview_closure", id=id, **times)
        load(client, "stands/close", id=id, reason="Resurfacing", shown=shown, **times)
        moved = sum("moved" in effect["fate"] for effect in shown)
        print(f"closing stand {name} moved {moved} bookings and canceled {len(shown) - moved}")
        assert client.call("stands/preview_closure", id=id, **times) == []
        return moved, len(shown) - moved

    assert min(close("10")) > 0
    assert close("Huge")[1] >= ENTRIES // 2
    time_long_texts(client, "stands/preview_closure", id=client.call("stands/list")[0]["id"], **times)


def main():
    settings = {"ADMIN_EMAIL": LOGIN["email"], "ADMIN_PASSWORD": LOGIN["password"]}
    server = subprocess.Popen([os.environ["PROGRAM"]], env=os.environ | settings, stderr=subprocess.DEVNULL)
    try:
        client = signed_in()
        first_day = datetime.datetime.combine(datetime.date.today(), datetime.time()) + datetime.timedelta(days=2)
        booked = book_summer(client, first_day)
        overview = load(client, "listing/overview")
        print(f"{overview['full_stays']} full stays and {overview['pairs']} pairs")
        assert overview["full_stays"] + overview["pairs"] == booked and overview["pairs"] > 100
        assert load(client, "listing/page", shelf="current", query={})["total"] == booked
        assert len(load(client, "schedule/days", first_day=str(first_day.date()), count=32)["lanes"]) == STANDS
        ask_for_other_times(client, first_day)
        send_long_texts(client, first_day)
        serve_summer(client, first_day)
        serve_chain(client, first_day)
        close_stands(client, first_day)
    finally:
        server.terminate()
        server.wait()


main()
