#!/usr/bin/env python3
# Times the built server's list of visits, with 500 faulty gates of five padlocks each, and then with
# the chains of 20 whose plans take longest to find. Each list has to come within two seconds,
# and so do the list and the register once 500 more gates have been put off.
import datetime, http.cookiejar, json, os, random, subprocess, tempfile, time, urllib.request, uuid

URL = os.environ["URL"]
client = urllib.request.build_opener(
    urllib.request.ProxyHandler({}), urllib.request.HTTPCookieProcessor(http.cookiejar.CookieJar()))


def call(name, **arguments):
    headers = {"Content-Type": "application/json", "Origin": URL, "Idempotency-Key": uuid.uuid4().hex}
    request = urllib.request.Request(f"{URL}/_calls/{name}", json.dumps(arguments).encode(), headers)
    with client.open(request, timeout=60) as reply:
        return json.loads(reply.read() or "null")


def sign_in():
    for _ in range(300):
        try:
            return call("account/sign_in", email="admin@example.com", password="a-password")
        except urllib.error.HTTPError:
            raise
        except OSError:
            time.sleep(0.1)
    raise SystemExit("The server didn't start.")


def add_gate(hung, companies):
    """`hung` has each padlock's owner and its two points, where 0 is the post and 41 the gate."""
    point = lambda number: {0: "post_end", 41: "gate_end"}.get(number, {"link": number})
    gate = call("gates/add", details={"name": "Gate", "milepost": 1, "companies": companies})
    chain = [{"owner": owner, "from": point(a), "to": point(b)} for owner, a, b in hung]
    call("records/save", id=gate, follows=0, chain=chain, note="")
    return gate


def timed(name):
    start = time.monotonic()
    gates = call(name)
    seconds = time.monotonic() - start
    print(f"{name} gave {len(gates)} gates in {seconds:.3f} s")
    assert seconds < 2
    return gates


def timed_list():
    return {stop["gate"]["id"]: stop["supplies"] for stop in timed("visits/list")}


def check():
    sign_in()
    companies = [call("companies/add", company={"name": f"Utility {i}", "paint": "blue"}) for i in range(19)]
    owners = ["landowner"] + [{"company": company} for company in companies]

    # The first padlock joins the two ends, so each of these gates locks someone out.
    dice = random.Random(1)
    for _ in range(500):
        tangle = [(owner, *dice.choices([0, 1, 2, 3, 4, 41], k=2)) for owner in owners[1:5]]
        add_gate([(owners[0], 0, 41)] + tangle, companies[:4])
    supplies = timed_list()
    assert len(supplies) == 500 and all(it["keys"] for it in supplies.values())

    side_by_side = add_gate([(owner, 0, 41) for owner in owners], companies)
    scattered = add_gate([(owner, 2 * i + 1, 2 * i + 2) for i, owner in enumerate(owners)], companies)
    late_surprise = add_gate([(owners[1], i + 1, i + 2) for i in range(19)] + [(owners[0], 1, 1)], [])
    supplies = timed_list()
    assert [len(supplies[gate]["keys"]) for gate in (side_by_side, scattered, late_surprise)] == [20, 11, 2]
    assert supplies[side_by_side]["spare_links"] == 19

    until = datetime.datetime.now(datetime.timezone.utc).date() + datetime.timedelta(days=180)
    for _ in range(500):
        gate = add_gate([(owner, i, i + 1) for i, owner in enumerate(owners)], companies)
        known = {"reports": [], "stands_open": True}
        call("deferrals/put_off", id=gate, seen=None, known=known, until=str(until), reason="é" * 200)
    assert timed_list() == supplies
    assert sum(gate["is_put_off"] for gate in timed("register/list")) == 500


if __name__ == "__main__":
    with tempfile.TemporaryDirectory() as folder:
        settings = {"DATA": f"{folder}/data", "ADMIN_EMAIL": "admin@example.com", "ADMIN_PASSWORD": "a-password"}
        with open(f"{folder}/log", "w") as log:
            server = subprocess.Popen([os.environ["PROGRAM"]], env=os.environ | settings, stdout=log, stderr=log)
        try:
            check()
        finally:
            server.terminate()
            server.wait()
