// Which dish a contact gets, where several could serve. A time such as "05T09:30" is in January
// 2035.
import json
import server/scenarios { TestClient }
import ./scenes {
  add_mission, book_hour_at, Example, list_body, log_in, put_dish, put_passes, release,
  request_contact, reread, slots_in, with_example, with_server,
}

fn january(time: Str) -> Text { "2035-01-{time}:00Z" }

fn pass(start: Str, end: Str) -> Text {
  json.object().put("start", january(start)).put("end", january(end)).finish()
}

// Adds a dish that turns in 600 seconds, and sees the spacecraft for one pass.
fn add_pass(client: TestClient, spacecraft: Str, dish: Str, start: Str, end: Str) {
  (station, name) = dish.cut('/')
  expect put_dish(client, station, name else panic("it has a slash"), 600).status() == 200
  body = list_body("periods", [pass(start, end)])
  expect client.put("/spacecraft/{spacecraft}/visibility/{dish}", body).status() == 200
}

// The client is the scheduler, and plans for Juno and Lucy, whose round trips are both 2 hours.
fn with_missions(scene: fn(TestClient)) {
  with_server(() => {
    client = log_in("scheduler")
    month = `{"start":"2035-01-01T00:00:00Z","end":"2035-02-01T00:00:00Z","seconds":7200}`
    for spacecraft in ["juno", "lucy"] {
      add_mission(client, spacecraft, ["scheduler"])
      saved = client.put("/spacecraft/{spacecraft}/round-trips", list_body("round_trips", [month]))
      expect saved.status() == 200
    }

    scene(client)
  })
}

// Only madrid/a sees Lucy.
fn book_lucy(client: TestClient, start: Str) {
  add_pass(client, "lucy", "madrid/a", "01T00:00", "31T23:59")
  expect request_contact(client, "lucy", january(start), 1_800).status() == 201
}

// Juno asks to send for an hour at exactly 01:00, and then again with a window. Both requests have
// to get these slots, of which the first is the sending.
fn expect_slots(client: TestClient, slots: List<Text>) {
  for latest in [none, some(january("01T06:00"))] {
    booked = request_contact(client, "juno", january("01T01:00"), 3_600, latest, overlap: 300)
    expect slots_in(booked) == slots
    expect release(client, booked).status() == 200
  }
}

test "the dish that sees the spacecraft longest is booked" with scenarios {
  with_missions(client => {
    add_pass(client, "juno", "madrid/a", "01T00:00", "01T05:00")
    add_pass(client, "juno", "madrid/b", "01T00:00", "01T09:00")
    expect_slots(client, ["madrid/b 01:00:00-02:00:00", "madrid/b 03:00:00-04:00:00"])
  })
}

test "a dish is free only until it must turn for another spacecraft" with scenarios {
  (lucy_sends, dish) = each(("01T09:05", "madrid/b"), ("01T09:15", "madrid/a"))
  with_missions(client => {
    add_pass(client, "juno", "madrid/a", "01T00:00", "01T12:00")
    add_pass(client, "juno", "madrid/b", "01T00:00", "01T09:00")
    book_lucy(client, lucy_sends)
    expect_slots(client, ["{dish} 01:00:00-02:00:00", "{dish} 03:00:00-04:00:00"])
  })
}

test "a booking that's days ahead still counts against a dish" with scenarios {
  with_missions(client => {
    add_pass(client, "juno", "madrid/a", "01T00:00", "20T00:00")
    add_pass(client, "juno", "madrid/b", "01T00:00", "10T00:00")
    book_lucy(client, "05T00:00")
    expect_slots(client, ["madrid/b 01:00:00-02:00:00", "madrid/b 03:00:00-04:00:00"])
  })
}

test "a dish is free right up to its own spacecraft's next booking" with scenarios {
  (juno_sends, dish) = each(("01T08:59", "madrid/b"), ("01T09:01", "madrid/a"))
  with_missions(client => {
    add_pass(client, "juno", "madrid/a", "01T00:00", "01T12:00")
    add_pass(client, "juno", "madrid/b", "01T00:00", "01T09:00")
    expect request_contact(client, "juno", january(juno_sends), 1_800).status() == 201
    expect_slots(client, ["{dish} 01:00:00-02:00:00", "{dish} 03:00:00-04:00:00"])
  })
}

test "a pass that was supplied in two parts counts as one" with scenarios {
  with_missions(client => {
    add_pass(client, "juno", "madrid/a", "01T00:00", "01T09:00")
    expect put_dish(client, "madrid", "b", 600).status() == 200
    parts = list_body("periods", [pass("01T00:00", "01T05:00"), pass("01T05:00", "01T10:00")])
    expect client.put("/spacecraft/juno/visibility/madrid/b", parts).status() == 200
    expect_slots(client, ["madrid/b 01:00:00-02:00:00", "madrid/b 03:00:00-04:00:00"])
  })
}

test "a reply is handed to the dish that stays free longest" with scenarios {
  with_missions(client => {
    add_pass(client, "juno", "madrid/a", "01T00:00", "01T03:30")
    add_pass(client, "juno", "goldstone/a", "01T03:15", "01T08:00")
    add_pass(client, "juno", "goldstone/b", "01T03:20", "01T11:00")
    expect_slots(client, [
      "madrid/a 01:00:00-02:00:00",
      "madrid/a 03:00:00-03:30:00",
      "goldstone/b 03:25:00-04:00:00",
    ])
  })
}

test "dishes that stay free equally long go by station, and then by name" with scenarios {
  with_missions(client => {
    add_pass(client, "juno", "madrid/a", "01T00:00", "01T09:00")
    add_pass(client, "juno", "madrid/b", "01T00:00", "01T09:00")
    add_pass(client, "juno", "goldstone/b", "01T02:30", "01T09:00")
    expect_slots(client, ["madrid/a 01:00:00-02:00:00", "goldstone/b 03:00:00-04:00:00"])
  })
}

test "names are compared byte by byte, and another dish may send while the first is sending"
    with scenarios {
  with_example((Example { scheduler, ann, booked }) => {
    added = [("madrid", "dss-9", 0, 9), ("madrid", "dss-10", 0, 9), ("goldstone", "spare", 14, 20)]
    for (station, dish, rise, set) in added {
      expect put_dish(scheduler, station, dish, 600).status() == 200
      expect put_passes(scheduler, "new-horizons", "{station}/{dish}", [(rise, set)]).status()
        == 200
    }

    second = book_hour_at(ann, 1)
    expect second.status() == 201 and reread(ann, booked).body == booked.body
    expect slots_in(second)
      == ["madrid/dss-10 01:00:00-02:00:00", "goldstone/spare 16:00:00-17:00:00"]
  })
}
