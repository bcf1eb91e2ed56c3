// test/before_refits is what the last build without refits saved for the example in README.md.
import server/scenarios { kill, start, TestClient }
import ./main
import ./scenes { is_refused_for, log_in, release, slot_at, window_of }

const old_head: [u8] = embed "../test/before_refits/state.0"
const old_journal: [u8] = embed "../test/before_refits/state.1"
const old_end: [u8] = embed "../test/before_refits/state.end"
const old_id = "066480ae9f7448df265f1cc3b26610ef"

// A scene only pretends to hash passwords, so it can't check the saved ones, and adds a scheduler.
fn with_old_data(scene: fn(TestClient)) {
  files = [("data/state.0", old_head), ("data/state.1", old_journal), ("data/state.end", old_end)]
  settings = ["SCHEDULER_NAME=relief", "SCHEDULER_PASSWORD=relief password"]
  scenarios.run(main.main, settings: settings, files: files, () => scene(log_in("relief")))
}

test "a contact from before refits counts as having asked for exactly its start" with scenarios {
  with_old_data(scheduler => {
    shown = scheduler.get("/spacecraft/new-horizons/contacts/{old_id}")
    expect slot_at(shown, "sending") == "madrid/main 00:00:00-03:00:00"
    expect window_of(shown) == "00:00:00-00:00:00" and shown.int_at("revision") == 0

    released = release(scheduler, shown)
    kill()
    start([])
    expect scheduler.get("/spacecraft/new-horizons/contacts/{old_id}").body == released.body
    expect scheduler.get("/stations/madrid/schedule").int_at("bookings.size") == 0
  })
}

test "a contact from before refits can be refitted, but not moved" with scenarios {
  with_old_data(scheduler => {
    shown = scheduler.get("/spacecraft/new-horizons/contacts/{old_id}")
    later =
      `{"refit":true,"periods":[{"start":"2035-01-01T01:00:00Z","end":"2035-01-01T09:00:00Z"}]}`
    expect is_refused_for(scheduler.put("/spacecraft/new-horizons/visibility/madrid/main", later), [
      shown,
    ])

    farther = `{"refit":true,"round_trips":[{"start":"2035-01-01T00:00:00Z","end":"2035-01-02T00:00:00Z","seconds":54001}]}`
    expect scheduler.put("/spacecraft/new-horizons/round-trips", farther).status() == 200
    kill()
    start([])
    refitted = scheduler.get("/spacecraft/new-horizons/contacts/{old_id}")
    expect slot_at(refitted, "listening.0") == "goldstone/main 15:00:01-17:00:00"
    expect window_of(refitted) == "00:00:00-00:00:00" and refitted.int_at("revision") == 1
  })
}
