// Helpers for the tests that run the whole server on a simulated network, disk and clock.
import json
import time
import server/scenarios { anonymous, as_user, move_clock, Reply, TestClient, wait }
import ./conflicts { ContactId }
import ./main

pub fn with_server(scene: fn()) {
  settings = ["SCHEDULER_NAME=scheduler", "SCHEDULER_PASSWORD=scheduler password"]
  scenarios.run(main.main, settings: settings, scene)
}

// ## Accounts

pub fn sign_up(name: Str) -> TestClient {
  as_user(name).with_login(anonymous().post("/join", "name={name}&password={name}+password", :form))
}

pub fn try_joining(name: Str, password: Str) -> Reply {
  anonymous().post("/join", json.object().put("name", name).put("password", password).finish())
}

pub fn log_in(name: Str) -> TestClient {
  as_user(name)
    .with_login(anonymous().post("/login", "name={name}&password={name}+password", :form))
}

pub fn try_password(name: Str, password: Str) -> Reply {
  anonymous().post("/login", json.object().put("name", name).put("password", password).finish())
}

pub fn post_password(client: TestClient, old_password: Str, new_password: Str) -> Reply {
  body = json.object().put("old_password", old_password).put("new_password", new_password)
  client.post("/password", body.finish())
}

// ## The clock

// The server starts at 09:00 on 1 March 2027. The scenes count their hours from the midnight after
// it, so it starts at the hour -15.
pub const midnight = 1_803_945_600

pub fn at_second(second: Int) -> Text {
  "{time.Timestamp.of(Moment.from_seconds(midnight + second))}"
}

pub fn at_hour(hour: Int, minute: Int = 0) -> Text { at_second(hour * 3_600 + minute * 60) }

// A wait drops any fraction of a millisecond, so this aims for the middle of the second.
fn time_until(hour: Int, minute: Int) -> Duration {
  Moment.from_seconds(midnight + hour * 3_600 + minute * 60) + 500ms - Clock.now()
}

pub fn wait_until(hour: Int, minute: Int) { wait(time_until(hour, minute)) }

// Sets the server's clock forward or back, without letting any time pass.
pub fn set_clock(hour: Int, minute: Int) { move_clock(time_until(hour, minute)) }

// ## The scheduler's figures

pub fn put_dish(client: TestClient, station: Str, dish: Str, turning_seconds: Int) -> Reply {
  body = json.object().put("turning_seconds", turning_seconds).finish()
  client.put("/stations/{station}/dishes/{dish}", body)
}

pub fn add_mission(scheduler: TestClient, spacecraft: Str, planners: [Str]) {
  expect scheduler.put("/spacecraft/{spacecraft}", "").status() == 204
  for name in planners {
    expect scheduler.put("/spacecraft/{spacecraft}/planners/{name}", "").status() == 204
  }
}

// Each pass is the hours at which it starts and ends.
pub fn put_passes(
  client: TestClient,
  spacecraft: Str,
  dish: Str,
  passes: [(Int, Int)],
  refit: Bool? = none,
) -> Reply {
  periods = passes.map(((start, end)) => {
    json.object().put("start", at_hour(start)).put("end", at_hour(end)).finish()
  })

  client.put("/spacecraft/{spacecraft}/visibility/{dish}", list_body("periods", periods, refit))
}

// Each round trip is the hours at which it starts and stops applying, and its seconds.
pub fn put_round_trips(
  client: TestClient,
  spacecraft: Str,
  rows: [(Int, Int, Int)],
  refit: Bool? = none,
) -> Reply {
  round_trips = rows.map(((start, end, seconds)) => {
    json.object()
      .put("start", at_hour(start))
      .put("end", at_hour(end))
      .put("seconds", seconds)
      .finish()
  })

  client.put("/spacecraft/{spacecraft}/round-trips", list_body("round_trips", round_trips, refit))
}

pub fn list_body(name: Str, items: [Text], refit: Bool? = none) -> Text {
  option = if refit is some(given) { ",\"refit\":{given}" } else { "" }
  "\{\"{name}\":[{items.join(",")}]{option}}"
}

pub fn is_refused_for(reply: Reply, booked: [Reply]) -> Bool {
  ids = booked.map(contact => {
    ContactId { spacecraft: contact.text_at("spacecraft"), id: contact.text_at("id") }
  })

  reply.status() == 409
    and reply.text_at("error") == "contacts_affected"
    and reply.json_at("contacts") == json.encode(ids)
}

// ## Contacts

// Asks to send for `seconds`, at exactly `start` unless there's a `latest` start too.
pub fn request_contact(
  client: TestClient,
  spacecraft: Str,
  start: Str,
  seconds: Int,
  latest: Text? = none,
  overlap: Int? = none,
) -> Reply {
  var body = json.object().put("earliest_start", start).put("sending_seconds", seconds)
  if latest is some(given) { body = body.put("latest_start", given) }
  if overlap is some(given) { body = body.put("overlap_seconds", given) }
  client.post("/spacecraft/{spacecraft}/contacts", body.finish())
}

// Asks to send for `hours`, starting at any time from the hour `first` to the hour `last`.
pub fn book(client: TestClient, spacecraft: Str, first: Int, last: Int, hours: Int) -> Reply {
  request_contact(client, spacecraft, at_hour(first), hours * 3_600, latest: at_hour(last))
}

pub fn reread(client: TestClient, booked: Reply) -> Reply {
  client.get("/spacecraft/{booked.text_at("spacecraft")}/contacts/{booked.text_at("id")}")
}

// Releases the contact that's shown in `booked`.
pub fn release(client: TestClient, booked: Reply) -> Reply {
  client.post(
    "/spacecraft/{booked.text_at("spacecraft")}/contacts/{booked.text_at("id")}/release",
    "",
  )
}

pub fn shorten(client: TestClient, booked: Reply, sending_seconds: Int) -> Reply {
  client.post(
    "/spacecraft/{booked.text_at("spacecraft")}/contacts/{booked.text_at("id")}/shorten",
    json.object().put("sending_seconds", sending_seconds).finish(),
  )
}

// ## Describing what's booked

// Describes the slot or booking at `path` in a reply, as in "madrid/main 02:00:00-04:00:00".
fn describe(reply: Reply, path: Str, station: Str) -> Text {
  (start, end) = (reply.text_at("{path}.start"), reply.text_at("{path}.end"))
  "{station}/{reply.text_at("{path}.dish")} {start[11..19]}-{end[11..19]}"
}

pub fn slot_at(contact: Reply, path: Str) -> Text {
  describe(contact, path, contact.text_at("{path}.station"))
}

// The contact's sending and then its listening, as this reply shows them.
pub fn slots_in(contact: Reply) -> List<Text> {
  legs = List.filled_by(contact.int_at("listening.size"), i => slot_at(contact, "listening.{i}"))
  [slot_at(contact, "sending")] + legs
}

// The same, as they are now.
pub fn slots_of(client: TestClient, booked: Reply) -> List<Text> {
  slots_in(reread(client, booked))
}

// Every booking on the stations' schedules, including those that are past.
pub fn scheduled(client: TestClient) -> List<Text> {
  ["madrid", "goldstone", "canberra"].flat_map(station => {
    shown = client.get("/stations/{station}/schedule?from={at_hour(-24)}")
    List.filled_by(shown.int_at("bookings.size"), i => describe(shown, "bookings.{i}", station))
  })
}

pub fn window_of(contact: Reply) -> Text {
  "{contact.text_at("earliest_start")[11..19]}-{contact.text_at("latest_start")[11..19]}"
}

// ## Networks to start from

pub data Network { scheduler: TestClient, ann: TestClient, bo: TestClient }

// Ann plans for Juno, whose round trip is 6 hours, and Bo plans for Lucy, whose is 1 hour. Both
// spacecraft are seen from Madrid, then Goldstone, then Canberra. Each dish turns in 10 minutes.
pub fn with_network(scene: fn(Network)) {
  with_server(() => {
    (scheduler, ann, bo) = (log_in("scheduler"), sign_up("ann"), sign_up("bo"))
    for (spacecraft, planner, hours) in [("juno", "ann", 6), ("lucy", "bo", 1)] {
      add_mission(scheduler, spacecraft, [planner])
      expect put_round_trips(scheduler, spacecraft, [(0, 48, hours * 3_600)]).status() == 200
    }

    for (station, start) in [("madrid", 0), ("goldstone", 8), ("canberra", 16)] {
      expect put_dish(scheduler, station, "main", 600).status() == 200
      for spacecraft in ["juno", "lucy"] {
        expect put_passes(scheduler, spacecraft, "{station}/main", [(start, start + 9)]).status()
          == 200
      }
    }

    scene(Network { scheduler, ann, bo })
  })
}

pub data Example { scheduler: TestClient, ann: TestClient, booked: Reply }

// The example in README.md, with its contact booked, on the day that the scenes count from.
pub fn with_example(scene: fn(Example)) {
  settings = ["SCHEDULER_NAME=scheduler", "SCHEDULER_PASSWORD=a long password"]
  scenarios.run(main.main, settings: settings, () => {
    scheduler = as_user("scheduler").with_login(try_password("scheduler", "a long password"))
    ann = as_user("ann").with_login(try_joining("ann", "another password"))
    add_mission(scheduler, "new-horizons", ["ann"])
    expect put_round_trips(scheduler, "new-horizons", [(0, 24, 54_000)]).status() == 200
    for (station, rise, set) in [("madrid", 0, 9), ("goldstone", 8, 17), ("canberra", 16, 23)] {
      expect put_dish(scheduler, station, "main", 600).status() == 200
      expect put_passes(scheduler, "new-horizons", "{station}/main", [(rise, set)]).status() == 200
    }

    booked = request_contact(ann, "new-horizons", at_hour(0), 10_800, at_hour(6), overlap: 300)
    expect booked.status() == 201
    scene(Example { scheduler, ann, booked })
  })
}

// Returns all that the client is shown of the example's figures, planners and contacts.
pub fn example_as_seen_by(client: TestClient) -> List<Text> {
  mission = "/spacecraft/new-horizons"
  var paths: List<Text> = ["/dishes", mission, "{mission}/round-trips", "{mission}/contacts"]
  for station in ["madrid", "goldstone", "canberra"] {
    paths.push("{mission}/visibility/{station}/main")
    paths.push("/stations/{station}/schedule")
  }

  paths.map(path => {
    reply = client.get(path)
    expect reply.status() == 200
    reply.body
  })
}

// Asks for another contact in the example, with the same overlap as its first.
pub fn book_hour_at(ann: TestClient, hour: Int) -> Reply {
  request_contact(ann, "new-horizons", at_hour(hour), 3_600, overlap: 300)
}
