// Helpers for the tests that run the whole server on a simulated network, disk and clock.
import json
import time
import server/scenarios { Reply, TestClient, anonymous, as_user }
import ./main

pub fn with_server(scene: fn()) {
  settings = ["SCHEDULER_NAME=scheduler", "SCHEDULER_PASSWORD=scheduler password"]
  scenarios.run(main.main, settings: settings, scene)
}

pub fn sign_up(name: Str) -> TestClient {
  as_user(name).with_login(anonymous().post("/join", "name={name}&password={name}+password", :form))
}

pub fn log_in(name: Str) -> TestClient {
  as_user(name)
    .with_login(anonymous().post("/login", "name={name}&password={name}+password", :form))
}

pub fn put_dish(client: TestClient, station: Str, dish: Str, turning_seconds: Int) -> Reply {
  body = json.object().put("turning_seconds", turning_seconds).finish()
  client.put("/stations/{station}/dishes/{dish}", body)
}

pub fn add_mission(scheduler: TestClient, spacecraft: Str, planners: [Str]) {
  expect scheduler.put("/spacecraft/{spacecraft}", "").status() == 204
  for name in planners {
    expect scheduler.put("/spacecraft/{spacecraft}/planners/{name}", "").status() == 204
  }
}

// The server starts on 1 March 2027, and the scenes count their hours from the midnight after it.
pub const midnight = 1_803_945_600

pub fn at_second(second: Int) -> Text {
  "{time.Timestamp.of(Moment.from_seconds(midnight + second))}"
}

pub fn at_hour(hour: Int) -> Text { at_second(hour * 3_600) }

// Each pass is the hours at which it starts and ends.
pub fn put_passes(client: TestClient, spacecraft: Str, dish: Str, passes: [(Int, Int)]) -> Reply {
  periods = passes.map(((start, end)) => {
    json.object().put("start", at_hour(start)).put("end", at_hour(end)).finish()
  })

  client.put("/spacecraft/{spacecraft}/visibility/{dish}", list_body("periods", periods))
}

// Each round trip is the hours at which it starts and stops applying, and its seconds.
pub fn put_round_trips(client: TestClient, spacecraft: Str, rows: [(Int, Int, Int)]) -> Reply {
  round_trips = rows.map(((start, end, seconds)) => {
    json.object()
      .put("start", at_hour(start))
      .put("end", at_hour(end))
      .put("seconds", seconds)
      .finish()
  })

  client.put("/spacecraft/{spacecraft}/round-trips", list_body("round_trips", round_trips))
}

pub fn list_body(name: Str, items: [Text]) -> Text { "\{\"{name}\":[{items.join(",")}]}" }
