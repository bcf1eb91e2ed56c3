import server/scenarios { anonymous, kill, Reply, start, TestClient }
import ./scenes {
  at_hour, book_hour_at, count_bookings, Example, example_as_seen_by, put_dish, put_passes, release,
  reread, shorten, sign_up, slots_of, wait_until, window_of, with_example,
}

const craft = "new-horizons"

// Describes every booking on the stations' schedules, in the words of `slots_of`.
fn scheduled(client: TestClient) -> List<Text> {
  ["madrid", "goldstone", "canberra"].flat_map(station => {
    shown = client.get("/stations/{station}/schedule?from={at_hour(0)}")
    List.filled_by(shown.int_at("bookings.size"), i => {
      (from, until) = (shown.text_at("bookings.{i}.start"), shown.text_at("bookings.{i}.end"))
      "{station}/{shown.text_at("bookings.{i}.dish")} {from[11..19]}-{until[11..19]}"
    })
  })
}

fn is_refused(reply: Reply, why: Str) -> Bool {
  reply.status() == 409
    and reply.text_at("error") == "cannot_shorten"
    and reply.text_at("message").contains(why)
}

const two_and_a_half_hours: List<Text> = [
  "madrid/main 00:00:00-02:30:00",
  "goldstone/main 15:00:00-17:00:00",
  "canberra/main 16:55:00-17:30:00",
]

const one_hour: List<Text> = ["madrid/main 00:00:00-01:00:00", "goldstone/main 15:00:00-16:00:00"]

test "sending and listening end sooner by the same amount, once" with scenarios {
  with_example((Example { ann, booked, .. }) => {
    reply = shorten(ann, booked, 9_000)
    expect reply.status() == 200 and reply.body == reread(ann, booked).body
    expect slots_of(ann, booked) == two_and_a_half_hours
    expect reply.int_at("revision") == 1 and window_of(reply) == "00:00:00-06:00:00"
    expect reply.int_at("overlap_seconds") == 300 and reply.int_at("round_trip_seconds") == 54_000

    kill()
    start([])
    again = shorten(ann, booked, 9_000)
    expect again.status() == 200 and again.body == reply.body
    expect scheduled(ann) == two_and_a_half_hours
  })
}

test "the time that's given up is free at once, and a release doesn't take it back" with scenarios {
  with_example((Example { ann, booked, .. }) => {
    expect book_hour_at(ann, 1).text_at("error") == "no_antenna_time"
    expect shorten(ann, booked, 3_600).status() == 200
    expect slots_of(ann, booked) == one_hour and count_bookings(ann) == [1, 1, 0]

    second = book_hour_at(ann, 1)
    expect second.status() == 201 and release(ann, booked).status() == 200
    expect scheduled(ann) == ["madrid/main 01:00:00-02:00:00", "canberra/main 16:00:00-17:00:00"]
    expect scheduled(ann) == slots_of(ann, second)
    expect reread(ann, second).body == second.body and second.int_at("revision") == 0
  })
}

test "a contact can be shortened twice, and no dish is chosen again" with scenarios {
  with_example((Example { scheduler, ann, booked }) => {
    expect put_dish(scheduler, "goldstone", "spare", 600).status() == 200
    expect put_passes(scheduler, craft, "goldstone/spare", [(14, 20)]).status() == 200
    expect shorten(ann, booked, 9_000).status() == 200
    expect slots_of(ann, booked) == two_and_a_half_hours

    expect shorten(ann, booked, 1_800).int_at("revision") == 2
    expect slots_of(ann, booked)
      == ["madrid/main 00:00:00-00:30:00", "goldstone/main 15:00:00-15:30:00"]
  })
}

test "a shortened contact keeps its place in the list" with scenarios {
  with_example((Example { ann, booked, .. }) => {
    (second, first) = (book_hour_at(ann, 4), shorten(ann, booked, 3_600))
    listed = ann.get("/spacecraft/{craft}/contacts")
    expect listed.json_at("contacts") == "[{second.body},{first.body}]"
  })
}

test "a later refit uses the new length" with scenarios {
  with_example((Example { scheduler, ann, booked }) => {
    expect shorten(ann, booked, 3_600).status() == 200
    expect put_passes(scheduler, craft, "madrid/main", [(1, 9)], refit: true).status() == 200
    expect slots_of(ann, booked)
      == ["madrid/main 01:00:00-02:00:00", "canberra/main 16:00:00-17:00:00"]
    expect reread(ann, booked).int_at("revision") == 2
  })
}

test "a shortening that's refused says why, and changes nothing" with scenarios {
  with_example((Example { scheduler, ann, booked }) => {
    (before, contacts) = (example_as_seen_by(ann), "/spacecraft/{craft}/contacts")
    expect is_refused(shorten(ann, booked, 10_801), "already shorter")
    for seconds in [0, 86_401] { expect shorten(ann, booked, seconds).status() == 400 }
    expect ann.post("{contacts}/{booked.text_at("id")}/shorten", `{}`).status() == 400
    expect shorten(scheduler, booked, 3_600).status() == 403
    expect shorten(sign_up("cy"), booked, 3_600).status() == 404
    expect shorten(anonymous(), booked, 3_600).status() == 401
    expect ann.post("{contacts}/unknown/shorten", `{"sending_seconds":3600}`).status() == 404

    same = shorten(ann, booked, 10_800)
    expect same.status() == 200 and same.body == booked.body and same.int_at("revision") == 0
    expect example_as_seen_by(ann) == before

    released = release(ann, booked)
    for seconds in [3_600, 10_800] { expect is_refused(shorten(ann, booked, seconds), "released") }
    expect reread(ann, booked).body == released.body and scheduled(ann).is_empty()
  })
}

// ## What has begun

test "a sending that's under way can be shortened" with scenarios {
  with_example((Example { ann, booked, .. }) => {
    wait_until(0, 30)
    expect shorten(ann, booked, 3_600).status() == 200
    expect slots_of(ann, booked) == one_hour and scheduled(ann) == one_hour
  })
}
