// Bookings and turns as long as the limits allow, which the store has to look furthest back for.
import server/scenarios { TestClient }
import ./scenes {
  add_mission, at_second, book, log_in, put_dish, put_passes, put_round_trips, request_contact,
  set_clock, with_server,
}

const day = 86_400

// Juno sends for all of day 2, and listens for all of day 12. Its only dish sees Lucy too, whose
// round trip is a second. The client is the scheduler, and plans for both.
fn with_long_contact(turning_seconds: Int, scene: fn(TestClient, Text)) {
  with_server(() => {
    client = log_in("scheduler")
    expect put_dish(client, "madrid", "main", turning_seconds).status() == 200
    for (spacecraft, seconds) in [("juno", 10 * day), ("lucy", 1)] {
      add_mission(client, spacecraft, ["scheduler"])
      expect put_round_trips(client, spacecraft, [(0, 1_000, seconds)]).status() == 200
      expect put_passes(client, spacecraft, "madrid/main", [(0, 1_000)]).status() == 200
    }

    scene(client, book(client, "juno", 48, 48, 24).text_at("id"))
  })
}

test "a day's booking, and a day's turn after it, hold the dish to the end" with scenarios {
  (turn, end) = (each(0, day), each(3 * day, 13 * day))
  with_long_contact(turn, (client, _) => {
    (first, last) = (at_second(end + turn - 1), at_second(end + turn + 3 * day))
    booked = request_contact(client, "lucy", first, 1, latest: last)
    expect booked.text_at("sending.start") == at_second(end + turn)
  })
}

test "a day's booking is on the schedule to its last second" with scenarios {
  end = each(3 * day, 13 * day)
  with_long_contact(0, (client, id) => {
    path = "/stations/madrid/schedule?until={at_second(end + 1)}&from="
    expect client.get("{path}{at_second(end - 1)}").text_at("bookings.0.contact") == id
    expect client.get("{path}{at_second(end)}").int_at("bookings.size") == 0
  })
}

test "a day's booking in its last hour still holds the scheduler back" with scenarios {
  with_long_contact(0, (client, id) => {
    lucy = request_contact(client, "lucy", at_second(14 * day - 1), 1).text_at("id")
    set_clock(13 * 24 - 1, 0)
    scheduler = log_in("scheduler")
    expect put_passes(scheduler, "juno", "madrid/main", []).text_at("contacts.0.id") == id

    // Juno's listening is over by now, but the turn after it isn't.
    set_clock(14 * 24 - 1, 0)
    expect put_dish(scheduler, "madrid", "main", day).text_at("contacts.0.id") == lucy
    expect put_dish(scheduler, "madrid", "main", day - 1).status() == 200
  })
}

test "a contact can end in the last second that a time can name" with scenarios {
  with_long_contact(day, (client, _) => {
    always = `"start":"0001-01-01T00:00:00Z","end":"9999-12-31T23:59:59Z"`
    trips = "\{\"round_trips\":[\{{always},\"seconds\":{30 * day}}]}"
    expect client.put("/spacecraft/lucy/round-trips", trips).status() == 200
    passes = "\{\"periods\":[\{{always}}]}"
    expect client.put("/spacecraft/lucy/visibility/madrid/main", passes).status() == 200

    body = `{"earliest_start":"9999-12-01T00:00:00Z","sending_seconds":86400}`
    expect client.post("/spacecraft/lucy/contacts", body).text_at("error") == "no_antenna_time"
    booked = client.post("/spacecraft/lucy/contacts", body.replace("86400", "86399"))
    expect booked.text_at("listening.0.end") == "9999-12-31T23:59:59Z"
  })
}
