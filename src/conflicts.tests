import tasks
import server/scenarios { Reply }
import ./scenes {
  add_mission, at_hour, book, Example, is_refused_for, log_in, Network, put_dish, put_passes,
  put_round_trips, release, request_contact, shorten, slots_in, wait_until, with_example,
  with_network, with_server,
}

test "visibility can't be taken from a contact until it's released" with scenarios {
  with_network((Network { scheduler, ann, bo }) => {
    booked = book(ann, "juno", 5, 5, 1)
    _ = book(bo, "lucy", 1, 1, 1)
    expect is_refused_for(put_passes(scheduler, "juno", "madrid/main", [(0, 5), (6, 9)]), [booked])
    expect is_refused_for(put_passes(scheduler, "juno", "goldstone/main", []), [booked])
    expect ann.get("/spacecraft/juno/visibility/goldstone/main").int_at("periods.size") == 1
    expect put_passes(scheduler, "juno", "madrid/main", [(5, 6)]).status() == 200

    _ = release(scheduler, booked)
    expect put_passes(scheduler, "juno", "goldstone/main", []).status() == 200
  })
}

test "the round trip of a contact can't be changed or withdrawn" with scenarios {
  with_network((Network { scheduler, ann, .. }) => {
    booked = book(ann, "juno", 5, 5, 1)
    expect is_refused_for(put_round_trips(scheduler, "juno", [(0, 48, 21_601)]), [booked])
    expect is_refused_for(put_round_trips(scheduler, "juno", [(6, 48, 21_600)]), [booked])
    expect put_round_trips(scheduler, "juno", [(5, 6, 21_600), (6, 48, 21_601)]).status() == 200
  })
}

test "a round trip that changes every hour allows no sending of over an hour" with scenarios {
  with_example((Example { scheduler, ann, booked }) => {
    (craft, hourly) = ("new-horizons", List.filled_by(24, hour => (hour, hour + 1, 54_000 + hour)))
    expect is_refused_for(put_round_trips(scheduler, craft, hourly, refit: true), [booked])
    expect shorten(ann, booked, 3_600).status() == 200
    expect put_round_trips(scheduler, craft, hourly).status() == 200

    longer = request_contact(ann, craft, at_hour(4), 3_601)
    expect longer.status() == 409 and longer.text_at("error") == "no_round_trip"
    second = request_contact(ann, craft, at_hour(4), 3_600)
    expect second.status() == 201
    expect slots_in(second) == ["madrid/main 04:00:00-05:00:00", "canberra/main 19:00:04-20:00:04"]
  })
}

test "a turning time can only grow into the gaps between spacecraft" with scenarios {
  with_network((Network { scheduler, ann, bo }) => {
    for start in [0, 1] { expect book(ann, "juno", start, start, 1).status() == 201 }
    between = book(bo, "lucy", 3, 3, 1)
    expect put_dish(scheduler, "madrid", "main", 3_600).status() == 200
    expect is_refused_for(put_dish(scheduler, "madrid", "main", 3_601), [between])
    expect ann.get("/dishes").int_at("dishes.2.turning_seconds") == 3_600
  })
}

test "a refused turning time may name more contacts than need releasing" with scenarios {
  with_server(() => {
    scheduler = log_in("scheduler")
    expect put_dish(scheduler, "madrid", "main", 600).status() == 200
    var booked = List<Reply>()
    for (craft, round_trip_hours, start) in [("a", 10, 0), ("b", 20, 1), ("c", 30, 9)] {
      add_mission(scheduler, craft, ["scheduler"])
      expect put_passes(scheduler, craft, "madrid/main", [(0, 48)]).status() == 200
      expect put_round_trips(scheduler, craft, [(0, 48, round_trip_hours * 3_600)]).status() == 200
      booked.push(request_contact(scheduler, craft, at_hour(start), 3_000))
    }

    expect booked.all(contact => contact.status() == 201)
    expect is_refused_for(put_dish(scheduler, "madrid", "main", 900), [booked[1], booked[0]])
    expect release(scheduler, booked[0]).status() == 200
    expect put_dish(scheduler, "madrid", "main", 900).status() == 200
  })
}

test "a dish still has to turn from a contact that was released after it began" with scenarios {
  // By 02:00, Madrid has either finished sending to Juno, or has an hour of it left.
  (juno_hours, longest_turn) = each((1, 10_800), (3, 7_140))
  with_network((Network { scheduler, ann, bo }) => {
    expect put_dish(scheduler, "madrid", "main", 0).status() == 200
    (begun, next) = (book(ann, "juno", 0, 0, juno_hours), book(bo, "lucy", 4, 4, 1))

    wait_until(2, 0)
    expect release(ann, begun).status() == 200
    expect is_refused_for(put_dish(scheduler, "madrid", "main", longest_turn + 60), [next])
    expect put_dish(scheduler, "madrid", "main", longest_turn).status() == 200
  })
}

test "a dish needn't turn again when the contact that it turned for is released" with scenarios {
  with_network((Network { scheduler, ann, bo }) => {
    expect book(bo, "lucy", 0, 0, 1).status() == 201
    (begun, _) = (book(ann, "juno", 3, 3, 1), book(ann, "juno", 4, 4, 1))

    wait_until(3, 0)  // Madrid has already turned to Juno.
    expect put_dish(scheduler, "madrid", "main", 10_800).status() == 200
    expect release(ann, begun).status() == 200
    expect put_dish(scheduler, "madrid", "main", 10_800).status() == 200
  })
}

test "what's over doesn't hold the scheduler back, but a reply on its way does" with scenarios {
  with_network((Network { scheduler, ann, bo }) => {
    booked = book(ann, "juno", 5, 5, 1)
    _ = book(bo, "lucy", 2, 2, 1)

    wait_until(7, 0)
    expect put_passes(scheduler, "juno", "madrid/main", []).status() == 200
    expect put_dish(scheduler, "madrid", "main", 86_400).status() == 200
    expect is_refused_for(put_round_trips(scheduler, "juno", []), [booked])

    wait_until(12, 0)
    expect put_round_trips(scheduler, "juno", []).status() == 200
  })
}

test "of a booking and a forecast that rules it out, just one is accepted" with scenarios {
  with_network((Network { scheduler, ann, .. }) => {
    statuses = simulate(only: [], () => tasks.map_index(2, i => {
      if i == 0 { return book(ann, "juno", 5, 5, 1).status() }
      put_passes(scheduler, "juno", "goldstone/main", []).status()
    }))

    expect statuses == [201, 409] or statuses == [409, 200]
  })
}
