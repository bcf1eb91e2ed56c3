import server/scenarios { Reply }
import ./scenes {
  at_hour, book, Example, is_refused_for, Network, put_passes, put_round_trips, reread, slot_at,
  wait_until, with_example, with_network,
}

fn advises_release(reply: Reply) -> Bool {
  reply.text_at("message")
    == "These confirmed contacts wouldn't fit the new figures. Release them first."
}

fn advises_covering(reply: Reply, first_hour: Int) -> Bool {
  message = reply.text_at("message")
  message.contains("has to cover what has been sent")
    and message.contains(at_hour(first_hour))
    and not message.lower_ascii().contains("releas")
}

test "round trips that start from now are told to cover the sending of a reply on its way"
    with scenarios {
  with_example((Example { scheduler, booked, .. }) => {
    wait_until(4, 0)
    for refit in [false, true] {
      late = put_round_trips(scheduler, "new-horizons", [(4, 24, 54_000)], refit)
      expect is_refused_for(late, [booked]) and advises_covering(late, 0)
    }

    longer = put_round_trips(scheduler, "new-horizons", [(0, 24, 54_001)])
    expect is_refused_for(longer, [booked]) and advises_release(longer)
    expect put_round_trips(scheduler, "new-horizons", [(0, 24, 54_000)]).status() == 200
    expect reread(scheduler, booked).int_at("revision") == 0
  })
}

test "visibility that starts from now is told to cover a sending that's under way" with scenarios {
  with_example((Example { scheduler, booked, .. }) => {
    wait_until(1, 0)
    for refit in [false, true] {
      late = put_passes(scheduler, "new-horizons", "madrid/main", [(1, 9)], refit)
      expect is_refused_for(late, [booked]) and advises_covering(late, 0)

      // An earlier start wouldn't mend a dish that has failed.
      for dish in ["madrid/main", "goldstone/main"] {
        expect advises_release(put_passes(scheduler, "new-horizons", dish, [], refit))
      }
    }
  })
}

test "visibility has to cover listening that's under way too, but the advice is a release"
    with scenarios {
  with_example((Example { scheduler, booked, .. }) => {
    wait_until(16, 0)
    for refit in [false, true] {
      late = put_passes(scheduler, "new-horizons", "goldstone/main", [(16, 17)], refit)
      expect is_refused_for(late, [booked]) and advises_release(late)
    }

    expect put_passes(scheduler, "new-horizons", "goldstone/main", [(15, 17)]).status() == 200
    expect put_passes(scheduler, "new-horizons", "madrid/main", []).status() == 200
    expect reread(scheduler, booked).body == booked.body
  })
}

type Morning = Int where 0 <= it <= 8
type Figure = same | longer | left_out

// Madrid sends to Juno for two hours from each of these, and they're booked in this order.
const sending_hours = [4, 2, 6]

// Returns the hours at which the contacts that a refusal names start sending.
fn named_hours(reply: Reply, contacts: [Reply]) -> List<Int> {
  named = contacts.filter(booked => reply.contains(booked.text_at("id")))
  sending_hours.filter(
    start => named.any(booked => booked.text_at("sending.start") == at_hour(start))
  )
}

test "round trips are told to cover a sending just when it has begun and they leave some of it out" (
  now: Morning,
  lists: [([Figure; 8], Bool); 4],
) with scenarios {
  with_network((Network { scheduler, ann, .. }) => {
    contacts = sending_hours.map(start => book(ann, "juno", start, start, 2))
    wait_until(now, 0)
    for (figures, refit) in lists {
      rows = List.filled_by(8, start => start).filter_map(start => match figures[start] {
        :same => some((start, start + 1, 21_600))
        :longer => some((start, start + 1, 21_601))
        :left_out => none
      })

      reply = put_round_trips(scheduler, "juno", rows, refit)
      if reply.status() == 200 { continue }

      left_out = named_hours(reply, contacts)
        .filter(start => { start <= now and figures[start..start + 2].has(:left_out) })

      expect if left_out.min() is some(first) {
        advises_covering(reply, first)
      } else {
        advises_release(reply)
      }
    }
  })
}

test "visibility is told to cover a sending just when all that it lacks of it is past"
    with scenarios {
  with_network((Network { scheduler, ann, .. }) => {
    expect slot_at(book(ann, "juno", 2, 2, 4), "sending") == "madrid/main 02:00:00-06:00:00"
    for now in 1..6 {
      wait_until(now, 0)
      for set in 2..6 {
        for rise in set + 1..=6 {
          reply = put_passes(scheduler, "juno", "madrid/main", [(0, set), (rise, 9)])
          expect if rise <= now { advises_covering(reply, 2) } else { advises_release(reply) }
        }
      }
    }
  })
}
