// Helpers for the tests that run the whole server on a simulated network, disk and clock.
import json
import server/scenarios { Reply, TestClient, anonymous, as_user }
import ./main

pub fn with_server(scene: fn()) {
  settings = ["SCHEDULER_NAME=scheduler", "SCHEDULER_PASSWORD=scheduler password"]
  scenarios.run(main.main, settings: settings, scene)
}

pub fn sign_up(name: Str) -> TestClient {
  as_user(name).with_login(anonymous().post("/join", "name={name}&password={name}+password", :form))
}

pub fn log_in(name: Str) -> TestClient {
  as_user(name)
    .with_login(anonymous().post("/login", "name={name}&password={name}+password", :form))
}

pub fn put_dish(client: TestClient, station: Str, dish: Str, turning_seconds: Int) -> Reply {
  body = json.object().put("turning_seconds", turning_seconds).finish()
  client.put("/stations/{station}/dishes/{dish}", body)
}

pub fn add_mission(scheduler: TestClient, spacecraft: Str, planners: [Str]) {
  expect scheduler.put("/spacecraft/{spacecraft}", "").status() == 204
  for name in planners {
    expect scheduler.put("/spacecraft/{spacecraft}/planners/{name}", "").status() == 204
  }
}
