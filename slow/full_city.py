#!/usr/bin/env python3
"""Runs the built server, whose path is in PROGRAM, on the largest city that its limits allow.

Every request is as large as it can be. The slowest changes are tried: a line that has to be
compared with every room and fits none, a correction that frees beds with that line, an offer to
everyone, a start that holds every reservation, and a noon at which every stay is renewed. A second
city has a later opening, a change of zone, and a noon at which every move has to wait for the line.
"""
import http.client, json, os, subprocess, sys, tempfile, threading, time
from concurrent.futures import ThreadPoolExecutor

SHELTERS, ROOMS, REQUESTS, PARTY = 100, 50, 10_000, 20
SECONDS_TO_NOON = 240
EVERYTHING = ["sober", "photo_id", "local_resident", "veteran"]
PORT = int(os.environ.get("PORT", 8099))
local = threading.local()


def call(token, method, path, body=None, expect=(200, 201, 204)):
    if not hasattr(local, "connection") or time.time() - local.used > 20:
        local.connection = http.client.HTTPConnection("127.0.0.1", PORT, timeout=60)
    headers = {"content-type": "application/json"}
    if token:
        headers["authorization"] = "Bearer " + token
    local.connection.request(method, path, body and json.dumps(body), headers)
    reply = local.connection.getresponse()
    text, local.used = reply.read(), time.time()
    assert reply.status in expect, (method, path, reply.status, text[:300])
    return json.loads(text) if text else None


def timed(what, action):
    began = time.time()
    result = action()
    print(f"{time.time() - began:7.2f} s  {what}", flush=True)
    return result


def each(items, action):
    with ThreadPoolExecutor(8) as pool:
        return list(pool.map(action, items))


def join(cora, name, role):
    member = call(None, "POST", "/join", {"name": name, "password": "a long password"})
    call(cora, "PUT", f"/people/{member['id']}/role", role)
    return member["token"]


def profile_with(hours):
    return {"name": "n" * 200, "address": "a" * 200, "hours": hours}


def open_city(hours):
    """Returns the tokens of a coordinator, a worker and, by its id, each shelter's staff."""
    cora = call(None, "POST", "/login", {"name": "cora", "password": "a long password"})["token"]
    ann = join(cora, "ann", {"outreach": "e" * 200})
    ids = [call(cora, "POST", "/shelters", profile_with(hours))["id"] for _ in range(SHELTERS)]
    call(cora, "POST", "/shelters", profile_with(hours), expect=[409])
    return cora, ann, dict(zip(ids, each(ids, lambda id: join(cora, id, {"shelter": id}))))


def put_rooms(staff, standard, accessible, **conditions):
    plan = {
        "beds": {"standard": standard, "accessible": accessible},
        "use": "overflow",
        "conditions": {"requires": EVERYTHING, **conditions},
    }
    rooms = [(id, str(number).rjust(200, "r")) for id in staff for number in range(ROOMS)]
    each(rooms, lambda r: call(staff[r[0]], "PUT", f"/shelters/{r[0]}/rooms/{r[1]}", plan))


def largest_request(shelters, people, has_pet=False):
    return {
        "name": "n" * 200,
        "note": "n" * 1000,
        "party": {"people": people, "has_pet": has_pet, "meets": EVERYTHING},
        "trip": {"minutes_to": {id: 0 for id in shelters}},
    }


def check_in(ann, staff, id):
    shelter = call(ann, "GET", f"/requests/{id}")["place"]["shelter"]
    call(staff[shelter], "POST", f"/shelters/{shelter}/guests/{id}/check-in")


def time_renewal(what, ann, id, noon):
    assert time.time() < noon, "this machine needs longer before noon"
    time.sleep(noon - time.time())

    # Only reads are sent, so that it's the server's own job that has to do the work.
    def wait_for_renewal():
        while call(ann, "GET", f"/requests/{id}")["status"] != "reserved":
            assert time.time() < noon + 30, "the stays weren't renewed"
            time.sleep(0.05)

    timed(what, wait_for_renewal)


def full_line(start):
    noon = int(time.time()) + SECONDS_TO_NOON
    restart = lambda: start(noon)
    restart()
    hours = {"opens": "12:00", "return_by": "11:59:59", "closes": "11:59:59", "grace_minutes": 720}
    cora, ann, staff = open_city(hours)
    ids = list(staff)
    timed("enter the rooms", lambda: put_rooms(staff, 30, 30, max_age=60))

    # Only the last of each party is too old for the rooms.
    people = [{"age": 40, "gender": "other"}] * (PARTY - 1) + [{"age": 70, "gender": "other"}]
    wanted = largest_request(ids, people)
    ask = lambda _: call(ann, "POST", "/requests", wanted)["id"]
    requests = timed("fill the line", lambda: each(range(REQUESTS), ask))
    call(ann, "POST", "/requests", wanted, expect=[409])

    city = lambda: call(ann, "GET", "/shelters")
    cold = "/cold-nights/" + city()["night"]
    timed("declare a cold night that suits nobody", lambda: call(cora, "PUT", cold))
    timed("start with that line", restart)
    assert timed("list the city", city)["requests_waiting"] == REQUESTS
    timed("list requests", lambda: call(ann, "GET", "/requests?limit=200"))

    def correct(id, people):
        return call(ann, "PUT", f"/requests/{id}/party", {"people": people, "meets": EVERYTHING})

    last, younger = max(requests), people[:1] * PARTY
    assert timed("correct the last in line", lambda: correct(last, younger))["status"] == "offered"
    smaller = timed("free a bed by a correction", lambda: correct(last, younger[1:]))
    assert smaller["place"]["beds"] == {"standard": PARTY - 1, "accessible": 0}
    call(ann, "POST", f"/requests/{last}/pause")
    correct(last, people)
    assert call(ann, "POST", f"/requests/{last}/rejoin", wanted["trip"])["status"] == "waiting"

    call(cora, "DELETE", cold)
    put_rooms(staff, 30, 30, max_age=130)
    timed("declare a cold night that suits everyone", lambda: call(cora, "PUT", cold))
    assert city()["requests_waiting"] == 0
    timed("start with every offer open", restart)

    def listed(status):
        found, cursor = [], ""
        while cursor is not None:
            page = call(ann, "GET", f"/requests?status={status}&limit=200&from={cursor}")
            found += [request["id"] for request in page["requests"]]
            cursor = page.get("next")
        return found

    assert timed("list every offer", lambda: listed("offered")) == sorted(requests, reverse=True)
    assert timed("list a status that nobody has", lambda: listed("paused")) == []

    answer = lambda id, action, body=None: call(ann, "POST", f"/requests/{id}/{action}", body)
    timed("pause an offer", lambda: answer(requests[0], "pause"))
    assert answer(requests[0], "rejoin", wanted["trip"])["status"] == "reserved"
    assert timed("decline an offer", lambda: answer(requests[1], "decline"))["status"] == "reserved"
    accept = lambda id: answer(id, "accept", {"minutes": 0})
    timed("accept every other offer", lambda: each(requests[2:], accept))
    older = [{"age": 41, "gender": "other"}] * PARTY
    timed("correct every party", lambda: each(requests, lambda id: correct(id, older)))
    held_until = time.strftime("%FT%T", time.gmtime(time.time() + 30 * 60))
    timed("start, and hold every reservation", restart)
    times = each(requests, lambda id: call(ann, "GET", f"/requests/{id}")["arrive_by"])
    assert min(times) >= held_until, min(times)
    timed("list guests", lambda: call(staff[ids[0]], "GET", f"/shelters/{ids[0]}/guests?limit=200"))
    timed("check everyone in", lambda: each(requests, lambda id: check_in(ann, staff, id)))
    tomorrow = time.strftime("%F", time.gmtime(noon))
    call(cora, "PUT", "/cold-nights/" + tomorrow)

    time_renewal("renew every stay", ann, requests[0], noon)
    statuses = each(requests, lambda id: call(ann, "GET", f"/requests/{id}")["status"])
    assert set(statuses) == {"reserved"}, set(statuses)


def crowded_noon(start):
    start(int(time.time()) + 6 * 3600)
    hours = {"opens": "12:00", "return_by": "20:00", "closes": "11:59:59"}
    cora, ann, staff = open_city(hours)
    put_rooms(staff, 0, 60, max_age=60, allows_pets=False)
    cold = "/cold-nights/" + call(ann, "GET", "/shelters")["night"]
    call(cora, "PUT", cold)

    # No room will admit the first half. After them, each guest is behind a party with a pet.
    def ask(number):
        last = {"age": 70 if number < REQUESTS // 2 else 40, "gender": "other"}
        people = [{"age": 40, "gender": "other"}] * (PARTY - 1) + [last]
        return call(ann, "POST", "/requests", largest_request(staff, people, has_pet=number % 2 == 0))

    requests = timed("fill the second city", lambda: each(range(REQUESTS), ask))
    guests = [request for request in requests if request["status"] == "reserved"]
    assert len(guests) == REQUESTS // 4
    show = lambda request: call(ann, "GET", f"/requests/{request['id']}")

    first = guests[0]
    timed("pause a reservation", lambda: call(ann, "POST", f"/requests/{first['id']}/pause"))
    due = call(ann, "POST", f"/requests/{first['id']}/rejoin", first["trip"])["arrive_by"]
    shelter = show(first)["place"]["shelter"]
    put_hours = lambda hours: call(staff[shelter], "PUT", f"/shelters/{shelter}", profile_with(hours))
    timed("put off an opening", lambda: put_hours({**hours, "opens": "10:00", "return_by": "11:00"}))
    assert show(first)["arrive_by"] > due
    put_hours(hours)

    each(guests, lambda guest: check_in(ann, staff, guest["id"]))
    call(cora, "DELETE", cold)
    put_rooms(staff, 1000, 60, max_age=60)  # enough that the line leaves some for every guest
    noon = int(time.time()) + 30
    timed("start in another zone", lambda: start(noon))
    assert {shown["status"] for shown in each(guests, show)} == {"checked_in"}
    call(cora, "PUT", "/cold-nights/" + time.strftime("%F", time.gmtime(noon)))

    time_renewal("move every guest in turn with the line", ann, first["id"], noon)
    assert {shown["place"]["beds"]["accessible"] for shown in each(guests, show)} == {0}
    assert call(ann, "GET", "/shelters")["requests_waiting"] == REQUESTS // 2


def run(city):
    with tempfile.TemporaryDirectory() as data:
        server = None

        def stop():
            if server:
                server.terminate()
                server.wait()

        def start(noon):
            """Starts the server afresh, in a zone whose noon is at this moment."""
            nonlocal server
            stop()
            vars(local).clear()
            behind = noon % 86400 - 43200
            offset = ("-" if behind < 0 else "") + time.strftime("%T", time.gmtime(abs(behind)))
            settings = {
                "PORT": str(PORT),
                "DATA": data,
                "TIME_ZONE": "CITY" + offset,
                "COORDINATOR_NAME": "cora",
                "COORDINATOR_PASSWORD": "a long password",
            }
            server = subprocess.Popen(
                [os.environ["PROGRAM"]], env=settings, stdout=subprocess.PIPE, stderr=sys.stderr
            )
            assert server.stdout.readline(), "the server didn't start"

        try:
            city(start)
        finally:
            stop()


run(full_line)
run(crowded_noon)
