import server/scenarios
import ./scenes { add_mission, log_in, sign_up, with_server }

test "a spacecraft is shown to its current planners and the scheduler" with scenarios {
  with_server(() => {
    (scheduler, ann, bo) = (log_in("scheduler"), sign_up("ann"), sign_up("bo"))
    expect scheduler.get("/spacecraft/juno").status() == 404

    add_mission(scheduler, "juno", ["ann", "ann"])
    expect ann.get("/spacecraft/juno").body == `{"spacecraft":"juno","planners":["ann"]}`
    expect scheduler.get("/spacecraft/juno").status() == 200
    expect bo.get("/spacecraft/juno").status() == 404
    expect bo.put("/spacecraft/juno/planners/bo", "").status() == 403

    expect scheduler.delete("/spacecraft/juno/planners/ann").status() == 204
    expect ann.get("/spacecraft/juno").status() == 404
  })
}

test "a planner needs an account and a spacecraft" with scenarios {
  with_server(() => {
    (scheduler, _) = (log_in("scheduler"), sign_up("ann"))
    add_mission(scheduler, "juno", [])
    expect scheduler.put("/spacecraft/juno/planners/bo", "").status() == 404
    expect scheduler.put("/spacecraft/lucy/planners/ann", "").status() == 404
    expect scheduler.delete("/spacecraft/juno/planners/ann").status() == 404
  })
}
