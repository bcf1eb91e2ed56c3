// Tests that find every route by themselves.
import server/access_test { Customer }
import server/request_search
import server/scenarios { as_user, TestClient }
import server/two_worlds
import ./scenes {
  add_mission, book, log_in, post_password, put_dish, put_passes, put_round_trips, shorten, sign_up,
  with_server,
}

fn set_up_mission(name: Str) -> Customer {
  scheduler = log_in("scheduler")
  expect put_dish(scheduler, "madrid", "dss-63", 600).status() == 200

  // The password stays the same, so that this request still works when the search replays it.
  changed = post_password(sign_up(name), "{name} password", "{name} password")
  (planner, spare) = (as_user(name).with_login(changed), sign_up("{name}-spare"))
  add_mission(scheduler, name, [name, "{name}-spare"])
  expect put_passes(scheduler, name, "madrid/dss-63", [(0, 9_000)]).status() == 200
  expect put_round_trips(scheduler, name, [(0, 9_000, 7_200)]).status() == 200
  booked = book(planner, name, 0, 700, 1)
  expect booked.status() == 201 and shorten(planner, booked, 3_000).status() == 200
  range = "from={scenes.at_hour(0)}&until={scenes.at_hour(700)}"
  expect planner.get("/stations/madrid/schedule?{range}").status() == 200

  dismissal = scheduler.new_request("DELETE", "/spacecraft/{name}/planners/{name}-spare", "")
  Customer {
    people: [planner],
    staff: [scheduler],
    staff_only: ["PUT DELETE /*", "GET /spacecraft"],
    leavers: [(spare, dismissal)],
  }
}

test "each route keeps missions apart" with scenarios {
  set_time_limit(5m)
  access_test.run(with_server, set_up_mission, [:shared_reply("GET /stations/:station/schedule")])
}

test "no sequence of requests breaks a rule" (seed: request_search.Seed) with scenarios {
  request_search.run(with_server, seed, set_up_mission)
}

// Bookings are on the stations' schedules for every mission to see, but nothing else is.
test "a planner can't tell that another mission exists until it books" with scenarios {
  set_time_limit(5m)

  // The first test here shows that these refuse a planner, which they do before reading any row.
  staff_only = [
    "PUT /stations/:station/dishes/:dish",
    "GET /spacecraft",
    "PUT /spacecraft/:spacecraft",
    "PUT /spacecraft/:spacecraft/planners/:name",
    "DELETE /spacecraft/:spacecraft/planners/:name",
    "PUT /spacecraft/:spacecraft/visibility/:station/:dish",
    "PUT /spacecraft/:spacecraft/round-trips",
  ]

  two_worlds.run(with_server, except: staff_only, worlds => {
    (scheduler, bo, _) = (log_in("scheduler"), sign_up("bo"), sign_up("ann"))
    expect put_dish(scheduler, "madrid", "dss-63", 600).status() == 200
    add_forecast_mission(scheduler, "lucy", "bo")
    expect book(bo, "lucy", 0, 5, 1).status() == 201
    _ = worlds.secretly(owner: scheduler, outsiders: [bo], () => {
      add_forecast_mission(scheduler, "juno", "ann")
      scheduler.get("/spacecraft/juno")
    })

    _ = book(bo, "juno", 0, 5, 1)
    _ = shorten(bo, book(bo, "lucy", 0, 5, 1), 1_800)
    _ = post_password(bo, "bo password", "a fresh password")
  })
}

fn add_forecast_mission(scheduler: TestClient, spacecraft: Str, planner: Str) {
  add_mission(scheduler, spacecraft, [planner])
  expect put_passes(scheduler, spacecraft, "madrid/dss-63", [(0, 24)]).status() == 200
  expect put_round_trips(scheduler, spacecraft, [(0, 24, 7_200)]).status() == 200
}
