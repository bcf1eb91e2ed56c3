#!/usr/bin/env python3
"""Times refits on the built server, under two kinds of load."""
from harness import DAY, HOUR, SCHEDULER, Server, at, period


def round_trips(seconds, first_day=0):
    return {"round_trips": [period(first_day * DAY, 90 * DAY) | {"seconds": seconds}]}


def time_refit(server, spacecraft, path, figures):
    """Returns the contacts that were refitted, how many moved, and the CPU time that it took."""
    began = server.cpu_seconds()
    reply = server.call("PUT", f"/spacecraft/{spacecraft}/{path}", figures | {"refit": True})
    taken = server.cpu_seconds() - began
    refitted = reply["refitted"]
    moved = sum(contact["moved"] for contact in refitted)
    print(f"{spacecraft}/{path}: {len(refitted)} refitted and {moved} moved in {taken:.2f} s")
    return refitted, moved, taken


def add_busy_mission(server, name, dishes, contacts):
    """Its contacts are spread over a fortnight, and each may start up to 31 days late."""
    mission = f"/spacecraft/{name}"
    server.add_mission(name)
    server.call("PUT", f"{mission}/round-trips", round_trips(54_000))
    for dish in range(dishes):
        rises = [day * DAY + dish % 3 * 8 * HOUR for day in range(90)]
        passes = [period(rise, rise + 9 * HOUR) for rise in rises]
        server.call("PUT", f"{mission}/visibility/array/{dish}", {"periods": passes})
    for number in range(contacts):
        first = number * 14 * DAY // contacts
        window = {"earliest_start": at(first), "latest_start": at(first + 31 * DAY)}
        server.call("POST", f"{mission}/contacts", window | {"sending_seconds": 300}, 201)


def refit_on_busy_dishes(server):
    """1,000 contacts are on a dozen dishes, which five other missions also use."""
    dishes, contacts = 12, 1000
    for number in range(dishes):
        server.call("PUT", f"/stations/array/dishes/{number}", {"turning_seconds": 60})
    for number in range(6):
        add_busy_mission(server, f"m{number}", dishes, 300 if number else contacts)

    refitted, _, taken = time_refit(server, "m0", "round-trips", round_trips(54_001))
    assert len(refitted) == contacts and taken < 2
    refitted, _, taken = time_refit(server, "m0", "visibility/array/0", {"periods": []})
    assert len(refitted) > contacts // 4 and taken < 2

    # With no round trip for the first 25 days, every contact has to search its whole window.
    late = round_trips(54_001, first_day=25)
    refitted, moved, taken = time_refit(server, "m0", "round-trips", late)
    assert len(refitted) == moved == contacts and taken < 2


def refit_on_own_dish(server, name, sendings):
    """Books each (start, seconds) on a new dish, and times adding a second to the round trip."""
    mission = f"/spacecraft/{name}"
    server.add_mission(name)
    server.call("PUT", f"/stations/{name}/dishes/main", {"turning_seconds": 600})
    server.call("PUT", f"{mission}/visibility/{name}/main", {"periods": [period(0, 40 * DAY)]})
    server.call("PUT", f"{mission}/round-trips", round_trips(54_010))
    for start, seconds in sendings:
        body = {"earliest_start": at(start), "sending_seconds": seconds}
        server.call("POST", f"{mission}/contacts", body, 201)

    refitted, moved, taken = time_refit(server, name, "round-trips", round_trips(54_011))
    assert len(refitted) == len(sendings) and moved == 0
    [leg] = server.call("GET", f"{mission}/contacts/{refitted[0]['id']}")["listening"]
    assert (leg["start"], leg["end"]) == (at(54_011), at(54_011 + sendings[0][1]))
    return taken


def refit_close_together(server):
    """10,000 contacts that keep their sending take about as long however close they are."""

    def spaced(apart):
        return [(number * apart, 9) for number in range(10_000)]

    sparse = refit_on_own_dish(server, "every-4-minutes", spaced(240))
    crowded = {
        "every-20-seconds": spaced(20),
        "beside-a-long-one": spaced(20)[:-1] + [(4 * DAY, DAY)],
    }
    for name, sendings in crowded.items():
        assert refit_on_own_dish(server, name, sendings) < 3 * sparse, name


for load in [refit_on_busy_dishes, refit_close_together]:
    with Server(SCHEDULER | {"DATA": load.__name__}) as server:  # Each has a store of its own.
        server.act_as_scheduler()
        load(server)
