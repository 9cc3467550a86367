#!/usr/bin/env python3
"""Runs two copies of the built server on one database, with a busy airport's backlog.

It checks that owners' bags come first among thousands, that few wrong ones are called strong,
that a search finds every bag with an item, that the largest requests, the fullest page of the queue
and the largest glossary work, and that the copies share one glossary and can't release one bag twice
between them.
"""
import http.client
import itertools
import json
import os
import random
import subprocess
import threading
import time
from concurrent.futures import ThreadPoolExecutor
from urllib.parse import quote

BAGS = int(os.environ.get("BAGS", 10_000))
REPORTS = BAGS // 2
OWNERS = 100  # The first reports are about bags that are on the shelf. The rest aren't.
ADMIN = "an admin token for this script"
PORTS = [int(os.environ["PORT"]), int(os.environ["PORT"]) + 1]

rng = random.Random(1)
local = threading.local()


def call(token, method, path, body=None, port=PORTS[0]):
    connections = local.__dict__.setdefault("connections", {})
    if port not in connections:
        connections[port] = http.client.HTTPConnection("127.0.0.1", port, timeout=60)
    headers = {"authorization": f"Bearer {token}", "content-type": "application/json"}
    connections[port].request(method, path, body and json.dumps(body), headers)
    reply = connections[port].getresponse()
    return reply.status, json.loads(reply.read() or "null")


def must(token, method, path, body=None, port=PORTS[0]):
    status, reply = call(token, method, path, body, port)
    assert status < 300, (method, path, status, reply)
    return reply


def timed(token, path):
    start = time.monotonic()
    reply = must(token, "GET", path)
    print(f"GET {path}: {time.monotonic() - start:.2f} s")
    return reply


def search(token, path, item):
    """Returns the ids on all of a search's pages, which the two copies take turns to give."""
    ids, after = [], ""
    for port in itertools.cycle(PORTS):
        page = must(token, "GET", f"{path}?item={quote(item)}&after={after}", port=port)
        ids += [row["id"] for row in page["items"]]
        after = page["next"]
        if after is None:
            return ids


def wait_until_up(port):
    for _ in range(300):
        try:
            probe = http.client.HTTPConnection("127.0.0.1", port, timeout=5)
            probe.request("GET", "/healthz")
            if probe.getresponse().status == 200:
                return
        except OSError:
            pass
        time.sleep(0.1)
    raise SystemExit("the server didn't start")


EVERYDAY = "shirts socks jeans shoes jacket toothbrush underwear charger perfume towel".split()
THINGS = [f"thing{n}" for n in range(5_000)]
POPULARITY = list(itertools.accumulate(1 / (n + 5) for n in range(len(THINGS))))
MISTAKEN_FOR = {"black": "navy", "navy": "blue", "gray": "silver", "red": "maroon"}


def some_luggage():
    return {
        "color": rng.choice(["black"] * 3 + list(MISTAKEN_FOR)),
        "shape": rng.choice(["hard_suitcase", "hard_suitcase", "soft_suitcase", "duffel"]),
        "tag": f"0176{rng.randrange(10**6):06}",
        "contents": rng.sample(EVERYDAY, 6) + rng.choices(THINGS, cum_weights=POPULARITY, k=8),
    }


def bag_of(luggage):
    kept = rng.choice([0, 0, 0, 2, 3])
    description = {**luggage, "tag": "?" * (10 - kept) + luggage["tag"][10 - kept:]}
    return {"found_at": "2024-03-01T20:00:00Z", "place": "Belt 4", "description": description}


def report_of(luggage):
    """The passenger remembers half of the contents, and may get the shade wrong."""
    color = MISTAKEN_FOR[luggage["color"]] if rng.random() < 0.3 else luggage["color"]
    return {
        "passenger": "Priya Nair",
        "contact": "priya@example.com",
        "checked_in_at": "2024-03-01T08:00:00Z",
        "flights": [{"number": "EK2", "from": "LHR", "to": "DXB",
                     "departs_at": "2024-03-01T10:00:00Z", "arrives_at": "2024-03-01T18:00:00Z"}],
        "description": {**luggage, "color": color, "contents": luggage["contents"][3:10]},
    }


def check_backlog(pool, handler, agent, supervisor):
    shelf = [some_luggage() for _ in range(BAGS)]
    lost = shelf[:OWNERS] + [some_luggage() for _ in range(REPORTS - OWNERS)]
    bags, reports = [bag_of(each) for each in shelf], [report_of(each) for each in lost]
    bag_ids = list(pool.map(lambda bag: must(handler, "POST", "/bags", bag)["id"], bags))
    owners = [must(agent, "POST", "/reports", report)["id"] for report in reports[:OWNERS]]
    last_report = max(pool.map(lambda r: must(agent, "POST", "/reports", r)["id"], reports[OWNERS:]))

    timed(supervisor, f"/reports/{owners[0]}/matches")
    timed(supervisor, f"/bags/{bag_ids[0]}/matches")
    queue = timed(supervisor, "/matches?limit=100")["items"]
    best = {item["report_id"]: item["bags"][0]["id"] for item in queue}
    right = sum(best.get(report) == bag for report, bag in zip(owners, bag_ids))
    print(f"{right} of {OWNERS} owners' bags are strong and ranked first")
    assert right >= 0.9 * OWNERS

    page = timed(supervisor, f"/matches?limit=100&after={owners[-1]}")
    tried = (page["next"] or last_report) - owners[-1]
    print(f"{len(page['items'])} of {tried} reports whose bags aren't here have a strong match")
    assert len(page["items"]) <= 0.06 * tried

    timed(supervisor, "/bags?item=stethoscope")
    for thing in ["socks", "thing100", "thing4000"]:
        holders = [bag_id for bag_id, each in zip(bag_ids, shelf) if thing in each["contents"]]
        assert search(handler, "/bags", thing) == sorted(holders)

    # Several supervisors can look at once.
    list(pool.map(lambda _: must(supervisor, "GET", "/matches"), range(8)))
    assert not any(pool.map(lambda _: search(supervisor, "/bags", "stethoscope"), range(8)))
    return dict(zip(owners, reports))


def check_glossary(pool, agent, supervisor, owners):
    """Once there are entries, owners who use Arabic words get the points that they had before."""
    def points():
        queue = timed(supervisor, "/matches?limit=100")["items"]
        return {item["report_id"]: [(bag["id"], bag["points"]) for bag in item["bags"]]
                for item in queue if item["report_id"] in owners}

    before = points()
    arabic = {thing: f"شيء{n}" for n, thing in enumerate(THINGS[:1_000])}
    for report_id, report in owners.items():
        items = [arabic.get(item, item) for item in report["description"]["contents"]]
        description = {**report["description"], "contents": items}
        must(agent, "PUT", f"/reports/{report_id}", {**report, "description": description})
    assert points() != before
    assert timed(supervisor, "/unmatched-words")["items"][0]["word"] in arabic.values()

    # The entries go to the other copy.
    entries = [{"kind": "same", "terms": [thing, word, f"x{thing}", f"big {thing}", f"an old {word}"]}
               for thing, word in arabic.items()]
    ids = list(pool.map(lambda e: must(supervisor, "POST", "/glossary", e, PORTS[1])["id"], entries))
    print("With 1,000 entries of five terms:")
    assert points() == before
    timed(supervisor, f"/reports/{min(owners)}/matches")
    unmatched = timed(supervisor, "/unmatched-words")["items"]
    assert not any(each["word"] in arabic.values() for each in unmatched)
    return ids


def check_fullest_queue(pool, handler, agent, supervisor):
    """Each of a page's 100 reports ties ten bags of its own with a later report."""
    groups = [{**some_luggage(), "tag": "?" * 10, "contents": [f"lot{n}x{k}" for k in range(50)]}
              for n in range(100)]
    list(pool.map(lambda bag: must(handler, "POST", "/bags", bag), list(map(bag_of, groups)) * 10))
    first, later = ([must(agent, "POST", "/reports", {**report_of(each), "description": each})["id"]
                     for each in groups] for _ in range(2))

    print("With 1,000 bags on a page, each with a rival:")
    queue = timed(supervisor, f"/matches?limit=100&after={first[0] - 1}")["items"]
    rivals = [[bag["rival"]["report_id"] for bag in item["bags"]] for item in queue]
    assert rivals == [[report_id] * 10 for report_id in later]


def text(size):
    """Each character here takes 12 bytes of JSON, and 4 of UTF-8."""
    return "".join(chr(0x20000 + rng.randrange(1000)) for _ in range(size))


def check_largest_glossary(pool, supervisor, ids):
    def largest():
        return {"kind": "same", "terms": [" ".join(map(text, [20, 19, 19, 19])) for _ in range(20)]}

    def race(entries):
        def add(n):
            return call(supervisor, "POST", "/glossary", entries[n], PORTS[n % 2])[0]

        return sorted(pool.map(add, range(len(entries))))

    assert race([{"kind": "same", "terms": [f"lute{n}", "oud"]} for n in range(8)]) == [201] + [409] * 7
    list(pool.map(lambda each: must(supervisor, "PUT", f"/glossary/{each}", largest()), ids))
    room = 2_000 - len(ids) - 1
    assert race([largest() for _ in range(room + 7)]) == [201] * room + [409] * 7

    print("With 2,000 entries of the largest size:")
    assert len(timed(supervisor, "/glossary?limit=100")["items"]) == 100
    timed(supervisor, "/matches?limit=100")
    timed(supervisor, "/unmatched-words")
    timed(supervisor, "/bags?item=stethoscope")


def check_largest(handler, agent, supervisor):
    luggage = some_luggage()
    description = {**luggage, "contents": [text(80) for _ in range(50)]}
    flights = [{"number": "EK123456", "from": "DXB", "to": "DXB",
                "departs_at": f"2024-03-{day:02}T10:00:00Z",
                "arrives_at": f"2024-03-{day:02}T18:00:00Z"} for day in range(1, 13)]
    bag = {**bag_of(luggage), "place": text(200), "description": description}
    report = {**report_of(luggage), "passenger": text(200), "contact": text(200),
              "flights": flights, "description": description}

    bag_id = must(handler, "POST", "/bags", bag)["id"]
    report_id = must(agent, "POST", "/reports", report)["id"]
    must(handler, "PUT", f"/bags/{bag_id}", bag)
    must(agent, "PUT", f"/reports/{report_id}", report)
    assert timed(supervisor, f"/reports/{report_id}/matches")["bags"][0]["id"] == bag_id
    assert search(supervisor, "/bags", description["contents"][-1]) == [bag_id]
    assert search(supervisor, "/reports", description["contents"][-1]) == [report_id]


def check_race(pool, supervisor):
    for bag_id in range(1, 6):
        def release(n):
            body = {"bag_id": bag_id, "report_id": bag_id * 8 + n}
            return call(supervisor, "POST", "/releases", body, PORTS[n % 2])[0]

        assert sorted(pool.map(release, range(8))) == [201] + [409] * 7


def main():
    servers = [
        subprocess.Popen(
            [os.environ["PROGRAM"]],
            env={**os.environ, "PORT": str(port), "ADMIN_TOKEN": ADMIN},
            stderr=open(f"server-{port}.log", "w"),
        )
        for port in PORTS
    ]
    try:
        for port in PORTS:
            wait_until_up(port)
        handler, agent, supervisor = (
            must(ADMIN, "POST", "/accounts", {"name": role, "role": role})["token"]
            for role in ["handler", "agent", "supervisor"]
        )
        with ThreadPoolExecutor(8) as pool:
            # These have no tag digits, so any of the bags could go to any of the reports.
            untagged = {**some_luggage(), "tag": "?" * 10, "contents": []}
            for _ in range(48):
                must(handler, "POST", "/bags", bag_of(untagged))
                must(agent, "POST", "/reports", report_of(untagged))
            check_race(pool, supervisor)
            owners = check_backlog(pool, handler, agent, supervisor)
            entry_ids = check_glossary(pool, agent, supervisor, owners)
            check_fullest_queue(pool, handler, agent, supervisor)
            check_largest_glossary(pool, supervisor, entry_ids)
        check_largest(handler, agent, supervisor)
    finally:
        for server in servers:
            server.terminate()
        for server in servers:
            server.wait()


main()
