import tasks
import server/scenarios { TestClient }
import ./scenes {
  at_hour, book, book_hour_at, Example, Network, put_passes, put_round_trips, release,
  request_contact, reread, shorten, slot_at, slots_in, wait_until, window_of, with_example,
  with_network,
}

test "a command from Madrid is answered at Goldstone" with scenarios {
  with_network((Network { ann, .. }) => {
    body = `{"earliest_start":"2027-03-02T06:00:00+01:00","sending_seconds":3601}`
    booked = ann.post("/spacecraft/juno/contacts", body)
    expect booked.status() == 201 and booked.text_at("status") == "confirmed"
    expect slot_at(booked, "sending") == "madrid/main 05:00:00-06:00:01"
    expect booked.json_at("listening")
      == `[{"station":"goldstone","dish":"main","start":"2027-03-02T11:00:00Z","end":"2027-03-02T12:00:01Z"}]`
    expect ann.get("/spacecraft/juno/contacts/{booked.text_at("id")}").body == booked.body
  })
}

test "a contact shows the starts that were asked for, and begins at revision 0" with scenarios {
  with_network((Network { ann, .. }) => {
    exact = ann.post(
      "/spacecraft/juno/contacts",
      `{"earliest_start":"2027-03-02T01:00:00Z","sending_seconds":60}`,
    )
    expect window_of(exact) == "01:00:00-01:00:00" and exact.int_at("revision") == 0

    later = book(ann, "juno", 1, 4, 1)
    expect slot_at(later, "sending") == "madrid/main 01:01:00-02:01:00"
    expect window_of(later) == "01:00:00-04:00:00"
    released = release(ann, later)
    expect window_of(released) == "01:00:00-04:00:00" and released.int_at("revision") == 0
  })
}

// A leap second can only end June or December, so this moves the example's figures to 2035.
test "a leap second is read as the midnight after it" with scenarios {
  with_example((Example { scheduler, ann, booked }) => {
    (craft, new_year) = ("new-horizons", 2_862 * 24)
    expect at_hour(new_year) == "2035-01-01T00:00:00Z" and release(ann, booked).status() == 200
    expect put_round_trips(scheduler, craft, [(new_year, new_year + 24, 54_000)]).status() == 200
    for (dish, rise) in [("madrid/main", new_year), ("goldstone/main", new_year + 8)] {
      expect put_passes(scheduler, craft, dish, [(rise, rise + 9)]).status() == 200
    }

    leap = request_contact(ann, craft, "2034-12-31T23:59:60Z", 3_600)
    expect leap.status() == 201 and leap.text_at("earliest_start") == "2035-01-01T00:00:00Z"
    expect slots_in(leap) == ["madrid/main 00:00:00-01:00:00", "goldstone/main 15:00:00-16:00:00"]
  })
}

test "reception is handed over with the overlap that was asked for" with scenarios {
  with_network((Network { ann, .. }) => {
    body =
      `{"earliest_start":"2027-03-02T01:00:00Z","sending_seconds":10800,"overlap_seconds":3601}`
    expect ann.post("/spacecraft/juno/contacts", body).text_at("error") == "no_antenna_time"

    booked = ann.post("/spacecraft/juno/contacts", body.replace("3601", "300"))
    expect slot_at(booked, "listening.0") == "madrid/main 07:00:00-09:00:00"
    expect slot_at(booked, "listening.1") == "goldstone/main 08:55:00-10:00:00"
  })
}

test "dishes overlap by a minute if the request doesn't say" with scenarios {
  with_network((Network { ann, .. }) => {
    expect slot_at(book(ann, "juno", 1, 1, 3), "listening.1") == "goldstone/main 08:59:00-10:00:00"
  })
}

test "another mission can use the time between, once the dish has turned" with scenarios {
  with_network((Network { ann, bo, .. }) => {
    expect slot_at(book(ann, "juno", 0, 0, 1), "listening.0") == "madrid/main 06:00:00-07:00:00"
    expect book(bo, "lucy", 1, 1, 1).text_at("error") == "no_antenna_time"

    between = book(bo, "lucy", 0, 5, 1)
    expect slot_at(between, "sending") == "madrid/main 01:10:00-02:10:00"
    expect slot_at(between, "listening.0") == "madrid/main 02:10:00-03:10:00"
  })
}

test "a request that can't be met says why" with scenarios {
  with_network((Network { scheduler, ann, .. }) => {
    expect book(ann, "lucy", 0, 0, 1).status() == 404
    expect book(scheduler, "juno", 0, 0, 1).status() == 403
    expect book(ann, "juno", 1, 0, 1).status() == 400
    expect book(ann, "juno", 0, 31 * 24 + 1, 1).status() == 400
    expect book(ann, "juno", 0, 0, each(0, 25)).status() == 400
    expect book(ann, "juno", 48, 50, 1).text_at("error") == "no_round_trip"
    expect book(ann, "juno", 19, 30, 1).text_at("error") == "no_antenna_time"

    wait_until(1, 0)
    expect book(ann, "juno", 0, 1, 1).text_at("error") == "too_late"
    expect slot_at(book(ann, "juno", 0, 31 * 24, 1), "sending") == "madrid/main 01:10:01-02:10:01"
  })
}

test "when two missions ask for the same dish at once, only one gets it" with scenarios {
  with_network((Network { ann, bo, .. }) => {
    statuses = simulate(only: [], () => {
      tasks.map(
        [(ann, "juno"), (bo, "lucy")],
        ((planner, name)) => book(planner, name, 2, 2, 1).status(),
      )
    })

    expect statuses.sorted() == [201, 409]
  })
}

test "a release frees both the sending and the listening" with scenarios {
  with_network((Network { scheduler, ann, bo }) => {
    booked = book(ann, "juno", 5, 5, 1)
    expect release(bo, booked).status() == 404
    for start in [5, 11] { expect book(bo, "lucy", start, start, 1).status() == 409 }

    expect release(each(ann, scheduler), booked).text_at("status") == "released"
    for start in [5, 11] { expect book(bo, "lucy", start, start, 1).status() == 201 }
  })
}

test "releasing a contact again doesn't free the time of the one that replaced it" with scenarios {
  with_network((Network { ann, bo, .. }) => {
    first = book(ann, "juno", 5, 5, 1)
    _ = release(ann, first)
    second = book(ann, "juno", 5, 5, 1)
    expect release(ann, first).status() == 200
    expect book(bo, "lucy", 5, 5, 1).status() == 409

    listed = ann.get("/spacecraft/juno/contacts")
    expect listed.json_at("contacts.0") == second.body
    expect listed.text_at("contacts.1.status") == "released" and listed.int_at("contacts.size") == 2
  })
}

test "a contact can be released while its reply is on the way, but not afterward" with scenarios {
  with_network((Network { ann, .. }) => {
    (early, late) = (book(ann, "juno", 0, 0, 1), book(ann, "juno", 4, 4, 1))
    wait_until(7, 0)
    expect release(ann, early).text_at("error") == "finished"
    expect release(ann, late).status() == 200
  })
}

test "a retry gets the first reply, though its contact has been shortened and released"
    with scenarios {
  with_example((Example { ann, .. }) => {
    retrying = ann.with_header("idempotency-key", "early")
    first = book_hour_at(retrying, 4)
    expect shorten(ann, first, 1_800).status() == 200 and release(ann, first).status() == 200

    again = book_hour_at(retrying, 4)
    expect again.status() == 201 and again.body == first.body
    shown = reread(ann, first)
    expect shown.text_at("status") == "released" and shown.int_at("revision") == 1
    expect ann.get("/spacecraft/new-horizons/contacts").int_at("contacts.size") == 2
  })
}

// Returns how many bookings of this contact are in the stations' schedules.
fn count_bookings(client: TestClient, id: Str) -> Int {
  ["madrid", "goldstone", "canberra"].sum(station => {
    client.get("/stations/{station}/schedule").body.count(id)
  })
}

test "whatever fails, a contact is whole or absent, and a retry doesn't book twice" with scenarios {
  set_time_limit(120s)
  with_network((Network { ann, .. }) => {
    earlier = book(ann, "juno", 12, 12, 1)
    retrying = ann.with_header("idempotency-key", "handover")
    (booked, released) = simulate(() => (book(retrying, "juno", 1, 4, 3), release(ann, earlier)))

    listed = ann.get("/spacecraft/juno/contacts")
    for i in 0..listed.int_at("contacts.size") {
      is_confirmed = listed.text_at("contacts.{i}.status") == "confirmed"
      expected = if is_confirmed { 1 + listed.int_at("contacts.{i}.listening.size") } else { 0 }
      expect count_bookings(ann, listed.text_at("contacts.{i}.id")) == expected
    }

    if booked.end is :status(201) { expect count_bookings(ann, booked.text_at("id")) == 3 }
    if released.end is :status(200) { expect count_bookings(ann, earlier.text_at("id")) == 0 }

    expect slot_at(book(retrying, "juno", 1, 4, 3), "sending") == "madrid/main 01:00:00-04:00:00"
    expect ann.get("/spacecraft/juno/contacts").int_at("contacts.size") == 2
  })
}
