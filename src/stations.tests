import server/scenarios { anonymous }
import ./scenes { log_in, put_dish, sign_up, with_server }

test "only the scheduler can add a dish" with scenarios {
  with_server(() => {
    expect put_dish(anonymous(), "madrid", "dss-63", 600).status() == 401
    expect put_dish(sign_up("ann"), "madrid", "dss-63", 600).status() == 403
    expect put_dish(log_in("scheduler"), "madrid", "dss-63", 600).body
      == `{"station":"madrid","dish":"dss-63","turning_seconds":600}`
  })
}

test "a dish needs a plain name, and a turning time of up to a day" with scenarios {
  with_server(() => {
    scheduler = log_in("scheduler")
    expect put_dish(scheduler, "madrid", "DSS-63", 600).status() == 404
    for seconds in [-1, 86_401] {
      expect put_dish(scheduler, "madrid", "dss-63", seconds).status() == 400
    }

    for seconds in [0, 86_400] {
      expect put_dish(scheduler, "madrid", "dss-63", seconds).status() == 200
    }
  })
}
