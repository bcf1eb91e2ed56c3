import json
import tasks
import server/scenarios { kill, Reply, start, TestClient }
import ./scenes {
  book, book_hour_at, Example, example_as_seen_by, is_refused_for, Network, put_dish, put_passes,
  put_round_trips, release, reread, scheduled, slots_of, wait_until, window_of, with_example,
  with_network,
}

const craft = "new-horizons"

fn refit_round_trip(client: TestClient, seconds: Int) -> Reply {
  put_round_trips(client, craft, [(0, 24, seconds)], refit: true)
}

fn refit_passes(scheduler: TestClient, dish: Str, passes: [(Int, Int)]) -> Reply {
  put_passes(scheduler, craft, dish, passes, refit: true)
}

fn add_spare(scheduler: TestClient, station: Str, rise: Int, set: Int) {
  expect put_dish(scheduler, station, "spare", 600).status() == 200
  expect refit_passes(scheduler, "{station}/spare", [(rise, set)]).json_at("refitted") == "[]"
}

// Each contact is given with whether it has moved.
fn lists_refitted(reply: Reply, contacts: [(Reply, Bool)]) -> Bool {
  rows = contacts.map(((booked, moved)) => {
    json.object()
      .put("spacecraft", booked.text_at("spacecraft"))
      .put("id", booked.text_at("id"))
      .put("moved", moved)
      .finish()
  })

  reply.status() == 200 and reply.json_at("refitted") == "[{rows.join(",")}]"
}

test "only the scheduler can have contacts refitted, and only by asking" with scenarios {
  with_example((Example { scheduler, ann, booked }) => {
    expect window_of(booked) == "00:00:00-06:00:00" and booked.int_at("revision") == 0
    before = example_as_seen_by(ann)
    refit: Bool? = each(none, false)
    expect is_refused_for(put_round_trips(scheduler, craft, [(0, 24, 54_001)], refit), [booked])
    expect is_refused_for(put_passes(scheduler, craft, "madrid/main", [(1, 9)], refit), [booked])
    expect not put_round_trips(scheduler, craft, [(0, 24, 54_000)], refit).contains("refit")
    expect not put_passes(scheduler, craft, "madrid/main", [(0, 9)], refit).contains("refit")

    body = `{"refit":"yes","round_trips":[{"start":"2027-03-02T00:00:00Z","end":"2027-03-03T00:00:00Z","seconds":54001}]}`
    expect scheduler.put("/spacecraft/{craft}/round-trips", body).status() == 400
    expect refit_round_trip(ann, 54_001).status() == 403
    expect example_as_seen_by(ann) == before
  })
}

test "a longer round trip shifts the listening, once" with scenarios {
  with_example((Example { scheduler, ann, booked }) => {
    reply = refit_round_trip(scheduler, 54_001)
    expect lists_refitted(reply, [(booked, false)])
      and reply.int_at("round_trips.0.seconds") == 54_001
    expect slots_of(ann, booked) == [
      "madrid/main 00:00:00-03:00:00",
      "goldstone/main 15:00:01-17:00:00",
      "canberra/main 16:55:00-18:00:01",
    ]
    shown = reread(ann, booked)
    expect shown.int_at("round_trip_seconds") == 54_001 and shown.int_at("revision") == 1

    kill()
    start([])
    expect lists_refitted(refit_round_trip(scheduler, 54_001), [])
    expect reread(ann, booked).body == shown.body
  })
}

test "a sending keeps its dish until that loses sight, though another stays free longer"
    with scenarios {
  with_example((Example { scheduler, ann, booked }) => {
    add_spare(scheduler, "madrid", 0, 12)
    expect refit_round_trip(scheduler, 54_001).status() == 200
    expect slots_of(ann, booked)[0] == "madrid/main 00:00:00-03:00:00"

    expect lists_refitted(refit_passes(scheduler, "madrid/main", []), [(booked, false)])
    expect slots_of(ann, booked) == [
      "madrid/spare 00:00:00-03:00:00",
      "goldstone/main 15:00:01-17:00:00",
      "canberra/main 16:55:00-18:00:01",
    ]
    expect reread(ann, booked).int_at("revision") == 2
  })
}

test "a contact moves inside its window, and its release frees the new time" with scenarios {
  with_example((Example { scheduler, ann, booked }) => {
    expect lists_refitted(refit_passes(scheduler, "madrid/main", [(1, 9)]), [(booked, true)])
    expect slots_of(ann, booked)
      == ["madrid/main 01:00:00-04:00:00", "canberra/main 16:00:00-19:00:00"]
    expect window_of(reread(ann, booked)) == "00:00:00-06:00:00"
    expect scheduled(ann) == slots_of(ann, booked)

    expect release(ann, booked).status() == 200
    expect scheduled(ann).is_empty()
  })
}

test "a reply can shift into time that another spoiled contact had" with scenarios {
  with_example((Example { scheduler, ann, booked }) => {
    second = book_hour_at(ann, 3)
    expect slots_of(ann, second)[1] == "canberra/main 18:00:00-19:00:00"
    expect lists_refitted(refit_round_trip(scheduler, 54_060), [(booked, false), (second, false)])
    expect slots_of(ann, booked) == [
      "madrid/main 00:00:00-03:00:00",
      "goldstone/main 15:01:00-17:00:00",
      "canberra/main 16:55:00-18:01:00",
    ]
    expect slots_of(ann, second)
      == ["madrid/main 03:00:00-04:00:00", "canberra/main 18:01:00-19:01:00"]
  })
}

test "a contact that isn't spoiled stays as it is, and the other goes round it" with scenarios {
  with_example((Example { scheduler, ann, booked }) => {
    second = book_hour_at(ann, 4)
    expect lists_refitted(refit_passes(scheduler, "madrid/main", [(2, 9)]), [(booked, true)])
    expect slots_of(ann, booked)
      == ["madrid/main 05:00:00-08:00:00", "canberra/main 20:00:00-23:00:00"]
    expect ann.get("/spacecraft/{craft}/contacts").json_at("contacts.0") == second.body
  })
}

test "if one contact finds no place, only it is named, and nothing changes" with scenarios {
  with_example((Example { scheduler, ann, booked }) => {
    second = book_hour_at(ann, 4)
    before = example_as_seen_by(ann)
    expect is_refused_for(refit_madrid_from_half_past_four(scheduler), [second])
    expect example_as_seen_by(ann) == before

    expect release(scheduler, second).status() == 200
    expect lists_refitted(refit_madrid_from_half_past_four(scheduler), [(booked, true)])
    expect slots_of(ann, booked)
      == ["madrid/main 04:30:00-07:30:00", "canberra/main 19:30:00-22:30:00"]
  })
}

fn refit_madrid_from_half_past_four(scheduler: TestClient) -> Reply {
  body = `{"periods":[{"start":"2027-03-02T04:30:00Z","end":"2027-03-02T09:00:00Z"}],"refit":true}`
  scheduler.put("/spacecraft/{craft}/visibility/madrid/main", body)
}

test "a contact that can keep its start goes before an older one that has to move" with scenarios {
  with_example((Example { scheduler, ann, booked }) => {
    second = book_hour_at(ann, 4)
    add_spare(scheduler, "madrid", 3, 9)
    expect lists_refitted(refit_passes(scheduler, "madrid/main", []), [
      (booked, true),
      (second, false),
    ])
    expect slots_of(ann, second)
      == ["madrid/spare 04:00:00-05:00:00", "canberra/main 19:00:00-20:00:00"]
    expect slots_of(ann, booked)
      == ["madrid/spare 05:00:00-08:00:00", "canberra/main 20:00:00-23:00:00"]
  })
}

test "a contact can move back to an earlier start" with scenarios {
  with_example((Example { scheduler, ann, booked }) => {
    expect refit_passes(scheduler, "madrid/main", [(5, 9)]).status() == 200
    expect lists_refitted(refit_passes(scheduler, "madrid/main", [(1, 7)]), [(booked, true)])
    expect slots_of(ann, booked)[0] == "madrid/main 01:00:00-04:00:00"
  })
}

test "a sending that would span two round trips moves, and takes the one at its new time"
    with scenarios {
  with_example((Example { scheduler, ann, booked }) => {
    reply = put_round_trips(scheduler, craft, [(0, 2, 54_000), (2, 24, 54_007)], refit: true)
    expect lists_refitted(reply, [(booked, true)])
    expect slots_of(ann, booked)
      == ["madrid/main 02:00:00-05:00:00", "canberra/main 17:00:07-20:00:07"]
  })
}

test "a dish can go on sending and listening at once" with scenarios {
  with_example((Example { scheduler, ann, booked }) => {
    add_spare(scheduler, "madrid", 0, 8)
    expect lists_refitted(refit_round_trip(scheduler, 60), [(booked, false)])
    expect slots_of(ann, booked)
      == ["madrid/main 00:00:00-03:00:00", "madrid/main 00:01:00-03:01:00"]
  })
}

test "a refit leaves time to turn from another mission, which can have the old time"
    with scenarios {
  with_network((Network { scheduler, ann, bo }) => {
    (booked, other) = (book(ann, "juno", 0, 6, 1), book(bo, "lucy", 2, 2, 1))
    expect book(bo, "lucy", 0, 0, 1).status() == 409
    reply = put_passes(scheduler, "juno", "madrid/main", [(2, 9)], refit: true)
    expect lists_refitted(reply, [(booked, true)]) and reread(bo, other).body == other.body
    expect slots_of(ann, booked)[0] == "madrid/main 04:10:00-05:10:00"
    expect book(bo, "lucy", 0, 0, 1).status() == 201
  })
}

// ## What has begun

test "a reply that's on its way is saved, if a dish has time to turn before it arrives"
    with scenarios {
  (hour, minute, is_saved) = each((10, 0, true), (14, 49, true), (14, 50, false), (15, 30, false))
  with_example((Example { scheduler, ann, booked }) => {
    wait_until(10, 0)
    expect is_refused_for(refit_passes(scheduler, "goldstone/main", []), [booked])
    add_spare(scheduler, "goldstone", 14, 20)

    wait_until(hour, minute)
    reply = refit_passes(scheduler, "goldstone/main", [])
    if is_saved {
      expect lists_refitted(reply, [(booked, false)])
      expect slots_of(ann, booked)
        == ["madrid/main 00:00:00-03:00:00", "goldstone/spare 15:00:00-18:00:00"]
    } else {
      expect is_refused_for(reply, [booked]) and reread(ann, booked).body == booked.body
    }
  })
}

test "a sending that's under way isn't moved, and needs its sight and one round trip"
    with scenarios {
  with_example((Example { scheduler, booked, .. }) => {
    add_spare(scheduler, "madrid", 0, 12)
    wait_until(each(0, 1), 0)
    expect is_refused_for(refit_passes(scheduler, "madrid/main", [(1, 9)]), [booked])
    split = put_round_trips(scheduler, craft, [(0, 2, 54_000), (2, 24, 54_001)], refit: true)
    expect is_refused_for(split, [booked])
    expect lists_refitted(refit_round_trip(scheduler, 54_001), [(booked, false)])
  })
}

test "a sending that's over needn't fit today's visibility or turning time" with scenarios {
  with_network((Network { scheduler, ann, bo }) => {
    (_, booked) = (book(bo, "lucy", 2, 2, 1), book(ann, "juno", 5, 5, 1))
    wait_until(6, 0)
    expect put_passes(scheduler, "juno", "madrid/main", []).status() == 200
    expect put_dish(scheduler, "madrid", "main", 86_400).status() == 200
    reply = put_round_trips(scheduler, "juno", [(0, 48, 21_601)], refit: true)
    expect lists_refitted(reply, [(booked, false)])
  })
}

// ## Races and faults

test "of a refit, a release and a booking at once, each sees the others whole or not at all"
    with scenarios {
  with_example((Example { scheduler, ann, booked }) => {
    replies = simulate(only: [], () => tasks.map_index(3, i => match i {
      0 => refit_round_trip(scheduler, 54_060)
      1 => release(ann, booked)
      else => book_hour_at(ann, 3)
    }))

    expect replies.map(reply => reply.status()) == [200, 200, 201]
    expect slots_of(ann, replies[2])
      == ["madrid/main 03:00:00-04:00:00", "canberra/main 18:01:00-19:01:00"]
    expect scheduled(ann) == slots_of(ann, replies[2])
    for contact in replies[1..] {
      expect reread(ann, contact).int_at("revision") == replies[0].body.count(contact.text_at("id"))
    }
  })
}

test "whatever fails, the figures and all of their refits are saved together or not at all"
    with scenarios {
  set_time_limit(120s)
  with_example((Example { scheduler, ann, booked }) => {
    second = book_hour_at(ann, 4)
    add_spare(scheduler, "madrid", 3, 9)
    before = example_as_seen_by(ann)
    reply = simulate(() => refit_passes(scheduler, "madrid/main", []))
    if example_as_seen_by(ann) == before {
      expect reply.end is not :status(200)
      return
    }

    expect ann.get("/spacecraft/{craft}/visibility/madrid/main").body == `{"periods":[]}`
    expect slots_of(ann, second)
      == ["madrid/spare 04:00:00-05:00:00", "canberra/main 19:00:00-20:00:00"]
    expect slots_of(ann, booked)
      == ["madrid/spare 05:00:00-08:00:00", "canberra/main 20:00:00-23:00:00"]
    expect scheduled(ann).sorted() == (slots_of(ann, second) + slots_of(ann, booked)).sorted()
  })
}
