import server/scenarios { anonymous }
import ./scenes { add_mission, log_in, put_dish, sign_up, with_server }

test "only the scheduler can add a dish" with scenarios {
  with_server(() => {
    expect put_dish(anonymous(), "madrid", "dss-63", 600).status() == 401
    expect put_dish(sign_up("ann"), "madrid", "dss-63", 600).status() == 403
    expect put_dish(log_in("scheduler"), "madrid", "dss-63", 600).body
      == `{"station":"madrid","dish":"dss-63","turning_seconds":600}`
  })
}

test "a dish needs a plain name, and a turning time of up to a day" with scenarios {
  with_server(() => {
    scheduler = log_in("scheduler")
    expect put_dish(scheduler, "madrid", "DSS-63", 600).status() == 404
    for seconds in [-1, 86_401] {
      expect put_dish(scheduler, "madrid", "dss-63", seconds).status() == 400
    }

    for seconds in [0, 86_400] {
      expect put_dish(scheduler, "madrid", "dss-63", seconds).status() == 200
    }
  })
}

test "planners can list the dishes, a page at a time, and a newcomer can't" with scenarios {
  with_server(() => {
    (scheduler, ann) = (log_in("scheduler"), sign_up("ann"))
    for dish in ["dss-65", "dss-63"] { _ = put_dish(scheduler, "madrid", dish, 600) }
    expect ann.get("/dishes").status() == 403

    add_mission(scheduler, "juno", ["ann"])
    first = ann.get("/dishes?limit=1")
    second = ann.get("/dishes?limit=1&cursor={first.text_at("next")}")
    expect first.text_at("dishes.0.dish") == "dss-63"
    expect second.text_at("dishes.0.dish") == "dss-65" and second.json_at("next") == "null"
  })
}
