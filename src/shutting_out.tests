import server/scenarios { as_user, checkpoint, kill, power_loss, start, TestClient }
import ./scenes {
  Example, example_as_seen_by, post_password, put_dish, release, try_joining, try_password,
  with_example,
}

fn start_with_relief() {
  start(["SCHEDULER_NAME=relief", "SCHEDULER_PASSWORD=a relief password", "SHUT_OUT=scheduler"])
}

fn log_in_relief() -> TestClient {
  as_user("relief").with_login(try_password("relief", "a relief password"))
}

fn is_shut_out(name: Str, password: Str) -> Bool {
  login = try_password(name, password)
  login.status() == 403 and login.text_at("error") == "shut_out"
}

test "one start shuts the scheduler out and adds another, and nothing else changes" with scenarios {
  with_example((Example { scheduler, ann, booked }) => {
    seen = example_as_seen_by(scheduler)
    start_with_relief()
    expect release(scheduler, booked).status() == 401
    expect is_shut_out("scheduler", "a long password")

    relief = log_in_relief()
    expect example_as_seen_by(relief) == seen and example_as_seen_by(ann) == seen
    expect put_dish(relief, "madrid", "spare", 600).status() == 200
    canberra = ann.get("/stations/canberra/schedule")
    expect canberra.text_at("bookings.0.start") == "2027-03-02T16:55:00Z"
    expect canberra.text_at("bookings.0.end") == "2027-03-02T18:00:00Z"
  })
}

test "shutting out lasts through later starts, whatever they name" with scenarios {
  with_example((Example { scheduler, .. }) => {
    start_with_relief()
    for is_same in [true, false] {
      power_loss()
      if is_same {
        start_with_relief()
      } else {
        start(["SCHEDULER_NAME=scheduler", "SCHEDULER_PASSWORD=a long password", "SHUT_OUT="])
      }

      expect is_shut_out("scheduler", "a long password")
      expect scheduler.get("/dishes").status() == 401
      expect put_dish(log_in_relief(), "madrid", "spare", 600).status() == 200
    }
  })
}

test "a thief who has changed the password is shut out too" with scenarios {
  with_example((Example { scheduler, .. }) => {
    thief =
      as_user("thief").with_login(post_password(scheduler, "a long password", "mine from now"))
    start_with_relief()
    expect is_shut_out("scheduler", "mine from now")
    expect try_password("scheduler", "a long password").status() == 401

    for (method, pattern) in scenarios.served_routes() {
      if ["/join", "/login", "/healthz"].has(pattern) { continue }
      expect thief.call(method, pattern.replace(":", ""), "").status() == 401
    }
  })
}

test "a planner who is shut out keeps her name and her place until she's dismissed" with scenarios {
  with_example((Example { scheduler, ann, .. }) => {
    (seen, taken) = (example_as_seen_by(scheduler), try_joining("ann", "a fresh password"))
    start(["SHUT_OUT={each("ann", "ANN")}"])
    expect ann.get("/dishes").status() == 401
    expect is_shut_out("ann", "another password")
    again = try_joining("ann", "a fresh password")
    expect again.status() == 409 and again.body == taken.body

    expect example_as_seen_by(scheduler) == seen
    mission = "/spacecraft/new-horizons"
    expect scheduler.get("{mission}/contacts").text_at("contacts.0.status") == "confirmed"
    expect scheduler.get(mission).json_at("planners") == `["ann"]`
    expect scheduler.delete("{mission}/planners/ann").status() == 204
    expect scheduler.get(mission).json_at("planners") == "[]"
  })
}

test "any name that can join can be shut out" with scenarios {
  name = each("bo@example.com", "Bo Großé", "bo,ann")
  with_example((Example { ann, .. }) => {
    expect try_joining(name, "a third password").status() == 200
    start(["SHUT_OUT={name}"])
    expect is_shut_out(name, "a third password")
    expect ann.get("/dishes").status() == 200
  })
}

test "a slip in SHUT_OUT stops the start, and changes nothing" with scenarios {
  (scheduler_name, name) = each(
    ("scheduler", "anne"),
    ("scheduler", "scheduler"),
    ("Scheduler", "SCHEDULER"),
    ("scheduler", " "),
    ("relief", "relief"),
    ("relief", "schedular"),
    ("ann", "ann"),
  )

  with_example((Example { scheduler, ann, .. }) => {
    kill()
    since = checkpoint()
    start(["SCHEDULER_NAME={scheduler_name}", "SHUT_OUT={name}"])
    expect since.exit_codes() == [2]
    expect since.log_lines()
      .any(line => line.contains("nobody was shut out") and line.contains(name))

    start(["SCHEDULER_NAME=scheduler", "SHUT_OUT="])
    for client in [ann, scheduler] { expect client.get("/dishes").status() == 200 }
    expect try_password("relief", "a long password").status() == 401
  })
}

test "whatever fails during the start, no request of the account is answered" with scenarios {
  set_time_limit(120s)
  with_example((Example { scheduler, ann, booked }) => {
    kill()
    released = simulate(() => {
      start_with_relief()
      release(scheduler, booked)
    })

    if released.end is :status(status) { expect status == 401 }
    power_loss()
    start(["SHUT_OUT="])
    expect is_shut_out("scheduler", "a long password")
    expect put_dish(log_in_relief(), "madrid", "spare", 600).status() == 200
    expect ann.get("/spacecraft/new-horizons/contacts").text_at("contacts.0.status") == "confirmed"
  })
}
