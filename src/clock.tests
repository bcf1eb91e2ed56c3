// The scheduler's figures needn't fit what's past, so the store may hold bookings that today's
// figures wouldn't allow. None of those may stand in the way of a request that fits.
import server/scenarios
import ./scenes {
  add_mission, at_hour, book, Example, is_refused_for, log_in, Network, put_dish, put_passes,
  put_round_trips, release, request_contact, set_clock, sign_up, slot_at, slots_of, wait_until,
  with_example, with_network,
}

test "a booking is accepted around one that's out of sight, once the clock is set back"
    with scenarios {
  with_network((Network { scheduler, ann, .. }) => {
    expect slot_at(book(ann, "juno", 5, 5, 1), "listening.0") == "goldstone/main 11:00:00-12:00:00"
    set_clock(15, 0)
    expect put_passes(scheduler, "juno", "goldstone/main", [(12, 17)]).status() == 200

    set_clock(-15, 0)
    expect slot_at(book(ann, "juno", 7, 7, 1), "listening.0") == "goldstone/main 13:00:00-14:00:00"
  })
}

test "a booking is accepted around a turn that's too short, once the clock is set back"
    with scenarios {
  with_network((Network { scheduler, ann, bo }) => {
    expect slot_at(book(ann, "juno", 2, 2, 1), "listening.0") == "goldstone/main 08:00:00-09:00:00"
    expect slot_at(book(bo, "lucy", 10, 10, 1), "sending") == "goldstone/main 10:00:00-11:00:00"
    set_clock(15, 0)
    expect put_dish(scheduler, "goldstone", "main", 7_200).status() == 200

    set_clock(-15, 0)
    expect book(ann, "juno", 7, 7, 1).text_at("error") == "no_antenna_time"
    expect slot_at(book(ann, "juno", 8, 8, 1), "listening.0") == "goldstone/main 14:00:00-15:00:00"
  })
}

test "a booking is accepted after a release has left an old turn looking too short" with scenarios {
  with_network((Network { scheduler, ann, bo }) => {
    expect put_passes(scheduler, "juno", "madrid/main", [(0, 13)]).status() == 200
    expect slot_at(book(bo, "lucy", 8, 8, 1), "listening.0") == "goldstone/main 09:00:00-10:00:00"
    under_way = book(ann, "juno", 5, 5, 1)
    expect slot_at(book(ann, "juno", 6, 6, 1), "listening.0") == "goldstone/main 12:00:00-13:00:00"

    wait_until(11, 0)  // Goldstone has already turned to Juno.
    expect put_dish(scheduler, "goldstone", "main", 10_800).status() == 200
    expect release(ann, under_way).status() == 200
    expect put_passes(scheduler, "juno", "goldstone/main", [(8, 30)]).status() == 200
    expect slot_at(book(ann, "juno", 12, 12, 1), "listening.0")
      == "goldstone/main 18:00:00-19:00:00"
  })
}

test "a contact that was over counts again once the clock is set back" with scenarios {
  with_network((Network { ann, .. }) => {
    booked = book(ann, "juno", 5, 5, 1)
    set_clock(15, 0)
    expect release(ann, booked).text_at("error") == "finished"

    // A token that was issued years from now isn't honored, so everyone logs in again.
    set_clock(each(-15, -24 * 3_650), 0)
    (scheduler, bo) = (log_in("scheduler"), log_in("bo"))
    expect book(bo, "lucy", 5, 5, 1).text_at("error") == "no_antenna_time"
    expect put_round_trips(scheduler, "juno", []).text_at("contacts.0.id") == booked.text_at("id")
    expect release(scheduler, booked).status() == 200
    expect book(bo, "lucy", 5, 5, 1).status() == 201
  })
}

// ## Setting the clock back into a released contact's use

// Madrid has sent for the example's contact from 00:00 until its release at 01:05. Bo plans for
// Lucy, which only Madrid sees.
fn with_released_use(scene: fn(Network)) {
  with_example((Example { scheduler, ann, booked }) => {
    bo = sign_up("bo")
    add_mission(scheduler, "lucy", ["bo"])
    expect put_round_trips(scheduler, "lucy", [(0, 24, 3_600)]).status() == 200
    expect put_passes(scheduler, "lucy", "madrid/main", [(0, 9)]).status() == 200

    wait_until(1, 5)
    expect release(ann, booked).status() == 200
    scene(Network { scheduler, ann, bo })
  })
}

test "a dish turns from a released use that the clock is set back into" with scenarios {
  with_released_use((Network { scheduler, bo, .. }) => {
    set_clock(0, 45)
    for minutes in [0, 15] {
      expect request_contact(bo, "lucy", at_hour(1, minutes), 3_600).contains("no_antenna_time")
    }

    booked = book(bo, "lucy", 1, 2, 1)
    expect slot_at(booked, "sending") == "madrid/main 01:15:01-02:15:01"
    expect put_dish(scheduler, "madrid", "main", 600).status() == 200
    expect is_refused_for(put_dish(scheduler, "madrid", "main", 601), [booked])
  })
}

test "a released use doesn't hold a dish from its own spacecraft" with scenarios {
  with_released_use((Network { ann, .. }) => {
    set_clock(0, 45)
    expect request_contact(ann, "new-horizons", at_hour(1), 3_600).status() == 201
  })
}

test "a refit leaves time to turn from a released use" with scenarios {
  with_released_use((Network { scheduler, bo, .. }) => {
    wait_until(4, 0)
    booked = book(bo, "lucy", 1, 5, 1)
    set_clock(0, 45)
    expect put_passes(scheduler, "lucy", "madrid/main", [(0, 4)], refit: true).status() == 200
    expect slots_of(bo, booked)[0] == "madrid/main 01:15:01-02:15:01"
  })
}

test "a turning time stays acceptable when the clock runs on into a released use" with scenarios {
  minutes_past = each(0, 10)
  with_released_use((Network { scheduler, bo, .. }) => {
    set_clock(-1, 0)
    booked = request_contact(bo, "lucy", at_hour(1, minutes_past), 3_600)
    expect booked.status() == 201 and put_dish(scheduler, "madrid", "main", 600).status() == 200
    for minutes in [45, 59 + minutes_past] {
      wait_until(0, minutes)
      expect put_dish(scheduler, "madrid", "main", 600).status() == 200
    }

    expect is_refused_for(put_dish(scheduler, "madrid", "main", 601), [booked])
    expect put_dish(scheduler, "madrid", "main", 599).status() == 200
  })
}

test "a released use still counts after a later one on its dish" with scenarios {
  with_released_use((Network { bo, .. }) => {
    later = request_contact(bo, "lucy", at_hour(3), 3_600)
    wait_until(3, 30)
    expect release(bo, later).status() == 200

    set_clock(0, 45)
    expect slot_at(book(bo, "lucy", 1, 2, 1), "sending") == "madrid/main 01:15:01-02:15:01"
  })
}

test "a released use doesn't hide the turn from a contact that's under way" with scenarios {
  with_released_use((Network { scheduler, ann, bo }) => {
    set_clock(-1, 0)
    expect put_round_trips(scheduler, "lucy", [(0, 24, 18_000)]).status() == 200
    expect request_contact(bo, "lucy", at_hour(0), 3_600).status() == 201
    next = request_contact(ann, "new-horizons", at_hour(1, 10), 3_600)

    wait_until(0, 45)
    expect is_refused_for(put_dish(scheduler, "madrid", "main", 601), [next])
  })
}
