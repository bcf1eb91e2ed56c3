import server/scenarios { Reply }
import ./scenes {
  at_hour, book, Network, put_dish, put_passes, release, sign_up, wait_until, with_network,
}

const madrid = "/stations/madrid/schedule"

fn summary(schedule: Reply) -> List<Text> {
  List.filled_by(schedule.int_at("bookings.size"), i => {
    fields = ["dish", "spacecraft", "activity"].map(name => schedule.text_at("bookings.{i}.{name}"))
    "{schedule.text_at("bookings.{i}.start")[11..16]} {fields.join(" ")}"
  })
}

test "a station's schedule has its own part of each confirmed contact" with scenarios {
  with_network((Network { ann, bo, .. }) => {
    booked = book(ann, "juno", 5, 5, 1)
    expect summary(bo.get(madrid)) == ["05:00 main juno sending"]

    goldstone = bo.get("/stations/goldstone/schedule")
    expect summary(goldstone) == ["11:00 main juno listening"]
    expect goldstone.text_at("bookings.0.end") == at_hour(12)
    expect goldstone.text_at("bookings.0.contact") == booked.text_at("id")

    _ = release(ann, booked)
    for station in ["madrid", "goldstone", "canberra"] {
      expect summary(bo.get("/stations/{station}/schedule")).is_empty()
    }
  })
}

test "a schedule is in order of time across dishes, a page at a time" with scenarios {
  with_network((Network { scheduler, ann, bo }) => {
    _ = put_dish(scheduler, "madrid", "spare", 0)
    _ = put_passes(scheduler, "lucy", "madrid/spare", [(0, 3)])
    _ = book(ann, "juno", 0, 0, 1)
    _ = book(bo, "lucy", 1, 1, 1)

    first = ann.get("{madrid}?limit=3")
    expect summary(first)
      == ["00:00 main juno sending", "01:00 spare lucy sending", "02:00 main lucy listening"]
    second = ann.get("{madrid}?limit=3&cursor={first.text_at("next")}")
    expect summary(second) == ["06:00 main juno listening"] and second.json_at("next") == "null"
  })
}

test "a schedule includes what's under way, and by default leaves out the past" with scenarios {
  with_network((Network { ann, .. }) => {
    _ = book(ann, "juno", 0, 0, 2)
    expect summary(ann.get("{madrid}?from={at_hour(1)}&until={at_hour(6)}"))
      == ["00:00 main juno sending"]
    expect summary(ann.get("{madrid}?from={at_hour(2)}")) == ["06:00 main juno listening"]

    wait_until(7, 0)
    expect summary(ann.get(madrid)) == ["06:00 main juno listening"]
    expect summary(ann.get("{madrid}?from={at_hour(0)}")).size == 2
  })
}

test "a schedule needs a planner, a known station and a range in order" with scenarios {
  with_network((Network { ann, .. }) => {
    expect sign_up("cy").get(madrid).status() == 403
    for station in ["mad", "usuda"] {
      expect ann.get("/stations/{station}/schedule").status() == 404
    }

    expect ann.get("{madrid}?from={at_hour(2)}&until={at_hour(2)}").status() == 400
  })
}
