#!/usr/bin/env python3
"""Runs the built server at its limits, and checks that what it confirmed outlasts a kill."""
import time
from concurrent.futures import ThreadPoolExecutor

from harness import DAY, HOUR, Server, at, period

DISHES, PERIODS, CONTACTS = 100, 1000, 10_000
slowest = {}


def timed(label, method, path, body=None, status=200):
    """Makes a call, and keeps the longest time that any with this label has taken."""
    began = time.monotonic()
    reply = server.call(method, path, body, status)
    slowest[label] = max(slowest.get(label, 0), time.monotonic() - began)
    return reply


def add_spacecraft(name, round_trips):
    server.add_mission(name)
    timed("round trips", "PUT", f"/spacecraft/{name}/round-trips", {"round_trips": round_trips})


def put_visibility(name, dish, periods, status=200, station="array"):
    path = f"/spacecraft/{name}/visibility/{station}/{dish}"
    return timed("visibility", "PUT", path, {"periods": periods}, status)


def refit(label, name, round_trips):
    body = {"round_trips": round_trips, "refit": True}
    return timed(label, "PUT", f"/spacecraft/{name}/round-trips", body)["refitted"]


def book(label, name, first, last, seconds, status=201):
    body = {"earliest_start": at(first), "latest_start": at(last), "sending_seconds": seconds}
    body["overlap_seconds"] = 1
    return timed(label, "POST", f"/spacecraft/{name}/contacts", body, status)


def count_bookings():
    count, cursor = 0, ""
    while cursor is not None:
        page = timed("schedule", "GET", f"/stations/array/schedule?limit=1000&cursor={cursor}")
        count, cursor = count + len(page["bookings"]), page["next"]
    return count


def search_every_period():
    """Every pass is inside the search, and each round trip misses the passes by a little."""
    trips = [period(i * 2600, (i + 1) * 2600) | {"seconds": 1300 + i % 2} for i in range(PERIODS)]
    add_spacecraft("flicker", trips)
    for dish in range(DISHES):
        starts = [i * 2600 + dish * 10 for i in range(PERIODS)]
        put_visibility("flicker", dish, [period(start, start + 9) for start in starts])
    assert book("search", "flicker", 0, 31 * DAY, 5, 409)["error"] == "no_antenna_time"


def hand_over_all_day():
    """A day's reply goes from dish to dish every second."""
    first = 40 * DAY
    add_spacecraft("relay", [period(first, first + DAY) | {"seconds": 30 * DAY}])
    for dish in range(DISHES):
        starts = [first + 30 * DAY + i * DISHES + dish - 1 for i in range(PERIODS - 1)]
        passes = [period(start, start + 2) for start in starts]
        put_visibility("relay", dish, passes + [period(first, first + DAY)])
    contact = book("handovers", "relay", first, first, DAY)
    assert len(contact["listening"]) == DAY - 1
    assert count_bookings() == DAY
    nearer = [period(first, first + DAY) | {"seconds": 30 * DAY - 1}]
    assert len(refit("refit handovers", "relay", nearer)) == 1
    assert count_bookings() == DAY
    timed("release", "POST", f"/spacecraft/relay/contacts/{contact['id']}/release")


def book_beside_other_missions():
    """A short contact fits before five missions' handovers, and its reply comes after them."""
    first, station = 120 * DAY, "s" * 64
    dishes = [str(number).rjust(64, "d") for number in range(DISHES)]
    add_spacecraft("late", [period(first, first + DAY) | {"seconds": 30 * DAY}])
    for dish in dishes:
        timed("dish", "PUT", f"/stations/{station}/dishes/{dish}", {"turning_seconds": 0})
        put_visibility("late", dish, [period(first, first + 31 * DAY)], station=station)
    for _ in range(1000):  # These are for refit_too_much, and are quicker to book now.
        book("booking", "late", first + HOUR, first + DAY, 10)

    for mission in range(5):
        name, start = str(mission).rjust(64, "m"), first + (2 * mission + 1) * DAY
        add_spacecraft(name, [period(start, start + DAY) | {"seconds": DAY}])
        for number, dish in enumerate(dishes):
            rises = range(start + DAY + number, start + 2 * DAY, DISHES)
            passes = [period(rise, rise + 2) for rise in rises]
            put_visibility(name, dish, passes + [period(start, start + DAY - 1)], station=station)
        assert len(book("handovers", name, start, start, DAY - 1)["listening"]) == DAY - 2

    contact = book("beside others", "late", first, first, 10)
    assert contact["listening"][0]["start"] == at(first + 30 * DAY)


def refit_too_much():
    """Moving 1,000 contacts would read those handovers for minutes, so the refit is stopped."""
    first, path = 120 * DAY, "/spacecraft/late/round-trips"

    def stored():
        paths = [path, "/spacecraft/late/contacts?limit=1000"]
        return [timed("contacts", "GET", it) for it in paths]

    before = stored()
    kept = [period(first, first + 10), period(first + 12 * HOUR, first + DAY)]
    body = {"round_trips": [it | {"seconds": 30 * DAY} for it in kept], "refit": True}
    assert timed("too much", "PUT", path, body, 422)["error"] == "over_cpu"
    assert stored() == before
    book("beside others", "late", first + HOUR, first + DAY, 10)


def shorten_handovers():
    """A contact with a handover every second and the longest names loses a second, then the rest."""
    path = f"/spacecraft/{'0'.rjust(64, 'm')}/contacts"
    [booked] = timed("contacts", "GET", path)["contacts"]
    for seconds in [DAY - 2, 2]:
        body = {"sending_seconds": seconds}
        contact = timed("shorten", "POST", f"{path}/{booked['id']}/shorten", body)
        assert contact["listening"] == booked["listening"][: seconds - 1]


def fill_one_dish():
    """Eight clients at once ask for the first free time, and each gets a different one."""
    first, span = 80 * DAY, 31 * DAY
    add_spacecraft("busy", [period(first, first + span) | {"seconds": 100}])
    put_visibility("busy", 0, [period(first, first + span)])

    def book_one(number):
        return book("booking", "busy", first + number // 50 * 3 * HOUR, first + span, 100)

    with ThreadPoolExecutor(8) as clients:
        contacts = list(clients.map(book_one, range(CONTACTS)))
    assert len({contact["sending"]["start"] for contact in contacts}) == CONTACTS
    assert book("booking", "busy", first, first + span, 100, 409)["error"] == "too_many_contacts"

    assert len(put_visibility("busy", 0, [], 409)["contacts"]) == CONTACTS
    trips = [period(i, i + 1) | {"seconds": 1 + i} for i in range(PERIODS - 1)]
    trips.append(period(first, first + span) | {"seconds": 100})
    timed("round trips", "PUT", "/spacecraft/busy/round-trips", {"round_trips": trips})
    trips[-1]["seconds"] = 99
    assert len(refit("refit all", "busy", trips)) == CONTACTS
    timed("dish", "PUT", "/stations/array/dishes/0", {"turning_seconds": DAY})
    page = timed("contacts", "GET", "/spacecraft/busy/contacts?limit=1000")
    assert len(page["contacts"]) == 1000


with Server() as server:
    server.act_as_scheduler()
    for number in range(DISHES):
        timed("dish", "PUT", f"/stations/array/dishes/{number}", {"turning_seconds": 60})
    search_every_period()
    hand_over_all_day()
    fill_one_dish()

    server.kill()
    server.start()
    assert count_bookings() == 2 * CONTACTS
    book_beside_other_missions()
    refit_too_much()
    shorten_handovers()
    server.process.terminate()
    assert server.process.wait(20) == 0, "the server didn't stop cleanly"

print({label: f"{seconds * 1000:.0f} ms" for label, seconds in slowest.items()})
