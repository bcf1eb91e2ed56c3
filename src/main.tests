// Tests that find every route by themselves.
import server/access_test { Customer }
import server/request_search
import server/scenarios
import ./scenes {
  add_mission, book, log_in, put_dish, put_passes, put_round_trips, sign_up, with_server,
}

fn set_up_mission(name: Str) -> Customer {
  scheduler = log_in("scheduler")
  expect put_dish(scheduler, "madrid", "dss-63", 600).status() == 200
  (planner, spare) = (sign_up(name), sign_up("{name}-spare"))
  add_mission(scheduler, name, [name, "{name}-spare"])
  expect put_passes(scheduler, name, "madrid/dss-63", [(0, 9_000)]).status() == 200
  expect put_round_trips(scheduler, name, [(0, 9_000, 7_200)]).status() == 200
  expect book(planner, name, 0, 700, 1).status() == 201
  range = "from={scenes.at_hour(0)}&until={scenes.at_hour(700)}"
  expect planner.get("/stations/madrid/schedule?{range}").status() == 200

  dismissal = scheduler.new_request("DELETE", "/spacecraft/{name}/planners/{name}-spare", "")
  Customer {
    people: [planner],
    staff: [scheduler],
    staff_only: ["PUT DELETE /*"],
    leavers: [(spare, dismissal)],
  }
}

test "each route keeps missions apart" with scenarios {
  set_time_limit(5m)
  access_test.run(with_server, set_up_mission, [:shared_reply("GET /stations/:station/schedule")])
}

test "no sequence of requests breaks a rule" (seed: request_search.Seed) with scenarios {
  request_search.run(with_server, seed, set_up_mission)
}
