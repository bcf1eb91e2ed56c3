import server/scenarios { TestClient }
import ./scenes { add_mission, at_hour, log_in, put_dish, put_passes, put_round_trips, with_server }

const visibility_path = "/spacecraft/juno/visibility/madrid/dss-63"

fn with_juno(scene: fn(TestClient)) {
  with_server(() => {
    scheduler = log_in("scheduler")
    _ = put_dish(scheduler, "madrid", "dss-63", 600)
    add_mission(scheduler, "juno", [])
    scene(scheduler)
  })
}

test "visibility is sorted and merged, and a new list replaces the old one" with scenarios {
  with_juno(scheduler => {
    _ = put_passes(scheduler, "juno", "madrid/dss-63", [(24, 30), (4, 8), (0, 4)])
    shown = scheduler.get(visibility_path)
    expect shown.json_at("periods.0")
      == `{"start":"2027-03-02T00:00:00Z","end":"2027-03-02T08:00:00Z"}`
    expect shown.int_at("periods.size") == 2

    _ = put_passes(scheduler, "juno", "madrid/dss-63", [])
    expect scheduler.get(visibility_path).body == `{"periods":[]}`
  })
}

test "visibility needs a known dish and spacecraft, and whole seconds in order" with scenarios {
  with_juno(scheduler => {
    expect put_passes(scheduler, "juno", "madrid/dss-14", [(0, 8)]).status() == 404
    expect put_passes(scheduler, "lucy", "madrid/dss-63", [(0, 8)]).status() == 404
    expect put_passes(scheduler, "juno", "madrid/dss-63", [(8, 8)]).status() == 400

    fraction = `{"periods":[{"start":"2027-03-02T00:00:00.5Z","end":"2027-03-02T08:00:00Z"}]}`
    expect scheduler.put(visibility_path, fraction).status() == 400

    longest = `{"periods":[{"start":"0000-01-01T00:00:00Z","end":"9999-12-31T23:59:59Z"}]}`
    expect scheduler.put(visibility_path, longest).body == longest
  })
}

test "at most 100 dishes can see one spacecraft" with scenarios {
  with_juno(scheduler => {
    for number in 1..=101 {
      _ = put_dish(scheduler, "array", "{number}", 0)
      status = put_passes(scheduler, "juno", "array/{number}", [(0, 8)]).status()
      expect status == if number <= 100 { 200 } else { 409 }
    }

    _ = put_passes(scheduler, "juno", "array/1", [])
    expect put_passes(scheduler, "juno", "array/101", [(0, 8)]).status() == 200
  })
}

test "round trips are sorted, and joined only where they touch and agree" with scenarios {
  with_juno(scheduler => {
    _ = put_round_trips(scheduler, "juno", [(7, 9, 61), (2, 4, 60), (0, 2, 60), (4, 6, 61)])
    add_mission(scheduler, "juno", [])  // Adding it again loses nothing.
    shown = scheduler.get("/spacecraft/juno/round-trips")
    expect shown.int_at("round_trips.size") == 3
    expect shown.text_at("round_trips.0.start") == at_hour(0)
    expect shown.text_at("round_trips.0.end") == at_hour(4)
    expect shown.int_at("round_trips.1.seconds") == 61
  })
}

test "round trips can't overlap, and take from a second to 30 days" with scenarios {
  with_juno(scheduler => {
    expect put_round_trips(scheduler, "juno", [(0, 3, 60), (2, 4, 61)]).status() == 400
    expect put_round_trips(scheduler, "juno", [(0, 3, each(0, 2_592_001))]).status() == 400
    expect put_round_trips(scheduler, "juno", [(0, 3, 1), (3, 4, 2_592_000)]).status() == 200
  })
}
