import tasks
import server/scenarios { anonymous, kill, Reply, start }
import ./scenes {
  add_mission, at_hour, book, book_hour_at, Example, example_as_seen_by, is_refused_for, Network,
  put_dish, put_passes, put_round_trips, release, request_contact, reread, scheduled, set_clock,
  shorten, sign_up, slots_in, slots_of, wait_until, window_of, with_example, with_network,
}

const craft = "new-horizons"

fn is_refused(reply: Reply, why: Str) -> Bool {
  reply.status() == 409
    and reply.text_at("error") == "cannot_shorten"
    and reply.text_at("message").contains(why)
}

const two_and_a_half_hours: List<Text> = [
  "madrid/main 00:00:00-02:30:00",
  "goldstone/main 15:00:00-17:00:00",
  "canberra/main 16:55:00-17:30:00",
]

const one_hour: List<Text> = ["madrid/main 00:00:00-01:00:00", "goldstone/main 15:00:00-16:00:00"]

test "sending and listening end sooner by the same amount, once" with scenarios {
  with_example((Example { ann, booked, .. }) => {
    reply = shorten(ann, booked, 9_000)
    expect reply.status() == 200 and reply.body == reread(ann, booked).body
    expect slots_of(ann, booked) == two_and_a_half_hours
    expect reply.int_at("revision") == 1 and window_of(reply) == "00:00:00-06:00:00"
    expect reply.int_at("overlap_seconds") == 300 and reply.int_at("round_trip_seconds") == 54_000

    kill()
    start([])
    again = shorten(ann, booked, 9_000)
    expect again.status() == 200 and again.body == reply.body
    expect scheduled(ann) == two_and_a_half_hours
  })
}

test "the time that's given up is free at once, and a release doesn't take it back" with scenarios {
  with_example((Example { ann, booked, .. }) => {
    expect book_hour_at(ann, 1).text_at("error") == "no_antenna_time"
    expect shorten(ann, booked, 3_600).status() == 200
    expect slots_of(ann, booked) == one_hour and scheduled(ann) == one_hour

    second = book_hour_at(ann, 1)
    expect second.status() == 201 and release(ann, booked).status() == 200
    expect scheduled(ann) == ["madrid/main 01:00:00-02:00:00", "canberra/main 16:00:00-17:00:00"]
    expect scheduled(ann) == slots_of(ann, second)
    expect reread(ann, second).body == second.body and second.int_at("revision") == 0
  })
}

test "a contact can be shortened twice, and no dish is chosen again" with scenarios {
  with_example((Example { scheduler, ann, booked }) => {
    expect put_dish(scheduler, "goldstone", "spare", 600).status() == 200
    expect put_passes(scheduler, craft, "goldstone/spare", [(14, 20)]).status() == 200
    expect shorten(ann, booked, 9_000).status() == 200
    expect slots_of(ann, booked) == two_and_a_half_hours

    expect shorten(ann, booked, 1_800).int_at("revision") == 2
    expect slots_of(ann, booked)
      == ["madrid/main 00:00:00-00:30:00", "goldstone/main 15:00:00-15:30:00"]
  })
}

test "a dismissed planner's contact stays, and the next can shorten it to the edge of a handover"
    with scenarios {
  with_example((Example { scheduler, ann, booked }) => {
    bo = sign_up("bo")
    add_mission(scheduler, craft, ["bo"])
    expect scheduler.delete("/spacecraft/{craft}/planners/ann").status() == 204
    expect release(ann, booked).status() == 404 and reread(bo, booked).body == booked.body

    expect slots_in(shorten(bo, booked, 7_201)) == [
      "madrid/main 00:00:00-02:00:01",
      "goldstone/main 15:00:00-17:00:00",
      "canberra/main 16:55:00-17:00:01",
    ]
    shorter = shorten(bo, booked, 7_200)
    expect slots_in(shorter)
      == ["madrid/main 00:00:00-02:00:00", "goldstone/main 15:00:00-17:00:00"]
    expect shorter.int_at("revision") == 2
  })
}

test "a shortened contact keeps its place in the list" with scenarios {
  with_example((Example { ann, booked, .. }) => {
    (second, first) = (book_hour_at(ann, 4), shorten(ann, booked, 3_600))
    listed = ann.get("/spacecraft/{craft}/contacts")
    expect listed.json_at("contacts") == "[{second.body},{first.body}]"
  })
}

test "a later refit uses the new length" with scenarios {
  with_example((Example { scheduler, ann, booked }) => {
    expect shorten(ann, booked, 3_600).status() == 200
    expect put_passes(scheduler, craft, "madrid/main", [(1, 9)], refit: true).status() == 200
    expect slots_of(ann, booked)
      == ["madrid/main 01:00:00-02:00:00", "canberra/main 16:00:00-17:00:00"]
    expect reread(ann, booked).int_at("revision") == 2
  })
}

test "a shortening that's refused says why, and changes nothing" with scenarios {
  with_example((Example { scheduler, ann, booked }) => {
    (before, contacts) = (example_as_seen_by(ann), "/spacecraft/{craft}/contacts")
    expect is_refused(shorten(ann, booked, 10_801), "already shorter")
    for seconds in [0, 86_401] { expect shorten(ann, booked, seconds).status() == 400 }
    expect ann.post("{contacts}/{booked.text_at("id")}/shorten", `{}`).status() == 400
    expect shorten(scheduler, booked, 3_600).status() == 403
    expect shorten(sign_up("cy"), booked, 3_600).status() == 404
    expect shorten(anonymous(), booked, 3_600).status() == 401
    expect ann.post("{contacts}/unknown/shorten", `{"sending_seconds":3600}`).status() == 404

    same = shorten(ann, booked, 10_800)
    expect same.status() == 200 and same.body == booked.body and same.int_at("revision") == 0
    expect example_as_seen_by(ann) == before

    released = release(ann, booked)
    for seconds in [3_600, 10_800] { expect is_refused(shorten(ann, booked, seconds), "released") }
    expect reread(ann, booked).body == released.body and scheduled(ann).is_empty()
  })
}

test "another mission can have the time that's given up, once the dish has turned" with scenarios {
  with_network((Network { ann, bo, .. }) => {
    booked = book(ann, "juno", 0, 0, 3)
    expect book(bo, "lucy", 0, 2, 1).status() == 409 and shorten(bo, booked, 3_600).status() == 404
    expect shorten(ann, booked, 3_600).status() == 200
    expect slots_of(bo, book(bo, "lucy", 0, 2, 1))[0] == "madrid/main 01:10:00-02:10:00"
  })
}

// ## What has begun

test "a sending that's under way can be shortened" with scenarios {
  with_example((Example { ann, booked, .. }) => {
    wait_until(0, 30)
    expect shorten(ann, booked, 3_600).status() == 200
    expect slots_of(ann, booked) == one_hour and scheduled(ann) == one_hour
  })
}

test "no second that has been sent can be taken back" with scenarios {
  with_example((Example { ann, booked, .. }) => {
    wait_until(0, 30)
    for seconds in [1, 1_800] {
      expect is_refused(shorten(ann, booked, seconds), "already sent")
    }

    expect shorten(ann, booked, 1_801).int_at("revision") == 1
    expect scheduled(ann) == ["madrid/main 00:00:00-00:30:01", "goldstone/main 15:00:00-15:30:01"]
  })
}

test "once the sending has ended, only a retry is accepted" with scenarios {
  (hours, why) = each((1, "already sent"), (15, "already sent"), (16, "over"))
  with_example((Example { ann, booked, .. }) => {
    first = shorten(ann, booked, 3_600)
    wait_until(hours, 0)
    expect is_refused(shorten(ann, booked, 3_599), why)
    retry = shorten(ann, booked, 3_600)
    expect retry.status() == 200 and retry.body == first.body and scheduled(ann) == one_hour
  })
}

test "a dish that's dropped in the middle of its overlap still has to turn from there"
    with scenarios {
  with_network((Network { scheduler, ann, bo }) => {
    expect put_round_trips(scheduler, "juno", [(0, 48, 60)]).status() == 200
    booked = request_contact(ann, "juno", at_hour(7), 7_200, overlap: 1_800)
    expect slots_of(ann, booked)[2] == "goldstone/main 08:30:00-09:01:00"

    wait_until(8, 40)
    expect shorten(ann, booked, 6_300).status() == 200
    expect scheduled(ann) == ["madrid/main 07:00:00-08:45:00", "madrid/main 07:01:00-08:46:00"]

    next = book(bo, "lucy", 10, 10, 1)
    expect is_refused_for(put_dish(scheduler, "goldstone", "main", 4_800), [next])
    expect put_dish(scheduler, "goldstone", "main", 4_799).status() == 200
  })
}

test "a sending that's under way can be shortened after its dish has become slower" with scenarios {
  with_network((Network { scheduler, ann, bo }) => {
    (_, booked) = (book(bo, "lucy", 2, 2, 1), book(ann, "juno", 5, 5, 1))
    wait_until(5, 10)
    expect put_dish(scheduler, "madrid", "main", 86_400).status() == 200
    expect shorten(ann, booked, 1_800).status() == 200
  })
}

test "a contact that today's figures don't allow can be shortened, once the clock is set back"
    with scenarios {
  with_example((Example { scheduler, ann, booked }) => {
    set_clock(25, 0)
    expect put_round_trips(scheduler, craft, []).status() == 200
    expect put_passes(scheduler, craft, "goldstone/main", []).status() == 200

    set_clock(-15, 0)
    expect shorten(ann, booked, 3_600).status() == 200 and scheduled(ann) == one_hour
  })
}

// ## Races and faults

test "of two shortenings, a refit and a booking at once, each sees the others whole or not at all"
    with scenarios {
  with_example((Example { scheduler, ann, booked }) => {
    [longer, shorter, refit, second] = simulate(only: [], () => tasks.map_index(4, i => match i {
      0 => shorten(ann, booked, 9_000)
      1 => shorten(ann, booked, 3_600)
      2 => put_round_trips(scheduler, craft, [(0, 24, 54_060)], refit: true)
      else => book_hour_at(ann, 1)
    })) else panic("there are four")

    expect shorter.status() == 200 and refit.status() == 200
    expect longer.status() == 200 or is_refused(longer, "already shorter")
    expect reread(ann, booked).int_at("revision") == if longer.status() == 200 { 3 } else { 2 }

    var expected: List<Text> = ["madrid/main 00:00:00-01:00:00", "goldstone/main 15:01:00-16:01:00"]
    expect slots_of(ann, booked) == expected
    if second.status() == 201 {
      expected.append(["madrid/main 01:00:00-02:00:00", "canberra/main 16:01:00-17:01:00"])
    } else {
      expect second.text_at("error") == "no_antenna_time"
    }

    expect scheduled(ann).sorted() == expected.sorted()
  })
}

test "a shortening that races with a release leaves nothing booked" with scenarios {
  with_example((Example { scheduler, ann, booked }) => {
    replies = simulate(only: [], () => tasks.map_index(2, i => {
      if i == 0 { shorten(ann, booked, 3_600) } else { release(scheduler, booked) }
    }))

    expect replies[0].status() == if replies[1].int_at("revision") == 1 { 200 } else { 409 }
    expect reread(ann, booked).body == replies[1].body and scheduled(ann).is_empty()
  })
}

test "whatever fails, sending and listening are shortened together or not at all" with scenarios {
  set_time_limit(120s)
  with_example((Example { ann, booked, .. }) => {
    before = example_as_seen_by(ann)
    reply = simulate(() => shorten(ann, booked, 3_600))
    if example_as_seen_by(ann) == before {
      expect reply.end is not :status(200)
    } else {
      expect slots_of(ann, booked) == one_hour and scheduled(ann) == one_hour
    }

    expect shorten(ann, booked, 3_600).int_at("revision") == 1 and scheduled(ann) == one_hour
  })
}
