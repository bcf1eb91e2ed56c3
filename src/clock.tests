// The scheduler's figures needn't fit what's past, so the store may hold bookings that today's
// figures wouldn't allow. None of those may stand in the way of a request that fits.
import server/scenarios { hour, move_clock, wait }
import ./scenes {
  book, log_in, Network, put_dish, put_passes, put_round_trips, release, slot_at, with_network,
}

test "a booking is accepted around one that's out of sight, once the clock is set back"
    with scenarios {
  with_network((Network { scheduler, ann, .. }) => {
    expect slot_at(book(ann, "juno", 5, 5, 1), "listening.0") == "goldstone 11:00:00-12:00:00"
    move_clock(30 * hour)
    expect put_passes(scheduler, "juno", "goldstone/main", [(12, 17)]).status() == 200

    move_clock(-30 * hour)
    expect slot_at(book(ann, "juno", 7, 7, 1), "listening.0") == "goldstone 13:00:00-14:00:00"
  })
}

test "a booking is accepted around a turn that's too short, once the clock is set back"
    with scenarios {
  with_network((Network { scheduler, ann, bo }) => {
    expect slot_at(book(ann, "juno", 2, 2, 1), "listening.0") == "goldstone 08:00:00-09:00:00"
    expect slot_at(book(bo, "lucy", 10, 10, 1), "sending") == "goldstone 10:00:00-11:00:00"
    move_clock(30 * hour)
    expect put_dish(scheduler, "goldstone", "main", 7_200).status() == 200

    move_clock(-30 * hour)
    expect book(ann, "juno", 7, 7, 1).text_at("error") == "no_antenna_time"
    expect slot_at(book(ann, "juno", 8, 8, 1), "listening.0") == "goldstone 14:00:00-15:00:00"
  })
}

test "a booking is accepted after a release has left an old turn looking too short" with scenarios {
  with_network((Network { scheduler, ann, bo }) => {
    expect put_passes(scheduler, "juno", "madrid/main", [(0, 13)]).status() == 200
    expect slot_at(book(bo, "lucy", 8, 8, 1), "listening.0") == "goldstone 09:00:00-10:00:00"
    under_way = book(ann, "juno", 5, 5, 1)
    expect slot_at(book(ann, "juno", 6, 6, 1), "listening.0") == "goldstone 12:00:00-13:00:00"

    wait(26 * hour)  // It's just after 11:00, and Goldstone has already turned to Juno.
    expect put_dish(scheduler, "goldstone", "main", 10_800).status() == 200
    expect release(ann, under_way).status() == 200
    expect put_passes(scheduler, "juno", "goldstone/main", [(8, 30)]).status() == 200
    expect slot_at(book(ann, "juno", 12, 12, 1), "listening.0") == "goldstone 18:00:00-19:00:00"
  })
}

test "a contact that was over counts again once the clock is set back" with scenarios {
  with_network((Network { ann, .. }) => {
    booked = book(ann, "juno", 5, 5, 1)
    move_clock(30 * hour)
    expect release(ann, booked).text_at("error") == "finished"

    // A token that was issued years from now isn't honored, so everyone logs in again.
    move_clock(-each(30, 24 * 3_650) * hour)
    (scheduler, bo) = (log_in("scheduler"), log_in("bo"))
    expect book(bo, "lucy", 5, 5, 1).text_at("error") == "no_antenna_time"
    expect put_round_trips(scheduler, "juno", []).text_at("contacts.0.id") == booked.text_at("id")
    expect release(scheduler, booked).status() == 200
    expect book(bo, "lucy", 5, 5, 1).status() == 201
  })
}
