// Opens the data that earlier builds saved, which is kept in folders under test/.
import time
import server/scenarios { hour, kill, move_clock, start, wait }
import ./main
import ./scenes {
  add_mission, is_refused_for, log_in, release, request_contact, slot_at, window_of,
}

// A scene only pretends to hash passwords, so it can't check the saved ones, and adds a scheduler
// named relief.
fn with_older_data(saved: [(Str, [u8])], scene: fn()) {
  paths = saved.map(((name, _)) => "data/{name}")
  files = List.filled_by(saved.size, i => (paths[i][..], saved[i].1))
  settings = ["SCHEDULER_NAME=relief", "SCHEDULER_PASSWORD=relief password"]
  scenarios.run(main.main, settings: settings, files: files, scene)
}

// ## Before there were refits

// This is the example in README.md, with its contact booked.
const before_refits = embed "../test/before_refits/"
const old_id = "066480ae9f7448df265f1cc3b26610ef"

test "a contact from before refits counts as having asked for exactly its start" with scenarios {
  with_older_data(before_refits, () => {
    scheduler = log_in("relief")
    shown = scheduler.get("/spacecraft/new-horizons/contacts/{old_id}")
    expect slot_at(shown, "sending") == "madrid/main 00:00:00-03:00:00"
    expect window_of(shown) == "00:00:00-00:00:00" and shown.int_at("revision") == 0

    released = release(scheduler, shown)
    kill()
    start([])
    expect scheduler.get("/spacecraft/new-horizons/contacts/{old_id}").body == released.body
    expect scheduler.get("/stations/madrid/schedule").int_at("bookings.size") == 0
  })
}

test "a contact from before refits can be refitted, but not moved" with scenarios {
  with_older_data(before_refits, () => {
    scheduler = log_in("relief")
    shown = scheduler.get("/spacecraft/new-horizons/contacts/{old_id}")
    later =
      `{"refit":true,"periods":[{"start":"2035-01-01T01:00:00Z","end":"2035-01-01T09:00:00Z"}]}`
    expect is_refused_for(scheduler.put("/spacecraft/new-horizons/visibility/madrid/main", later), [
      shown,
    ])

    farther = `{"refit":true,"round_trips":[{"start":"2035-01-01T00:00:00Z","end":"2035-01-02T00:00:00Z","seconds":54001}]}`
    expect scheduler.put("/spacecraft/new-horizons/round-trips", farther).status() == 200
    kill()
    start([])
    refitted = scheduler.get("/spacecraft/new-horizons/contacts/{old_id}")
    expect slot_at(refitted, "listening.0") == "goldstone/main 15:00:01-17:00:00"
    expect window_of(refitted) == "00:00:00-00:00:00" and refitted.int_at("revision") == 1
  })
}

// ## When each dish kept only one released use

// Madrid turns in 600 seconds, and sent to Juno from 23:24:58 to 23:25:08 on 7 January 2027.
const one_use_per_dish = embed "../test/one_use_per_dish/"

test "a released use in older data still counts, even after another" with scenarios {
  with_older_data(one_use_per_dish, () => {
    in_use = time.parse("2027-01-07T23:25:00.5Z") else panic("it's a time")
    move_clock(in_use - Clock.now())
    relief = log_in("relief")
    add_mission(relief, "lucy", ["relief"])
    for _ in 0..2 {
      booked = request_contact(relief, "lucy", "2027-01-07T23:30:00Z", 60, "2027-01-07T23:40:00Z")
      expect slot_at(booked, "sending") == "madrid/main 23:35:08-23:36:08"
      wait(hour)
      expect release(relief, booked).status() == 200
      kill()
      start([])
      move_clock(in_use - Clock.now())
    }
  })
}
