// These tests break each rule in `State.rules` on purpose. The routes never do, so nothing else
// would notice if a rule were weakened or removed.
import ./pairing { Wanted }

const madrid = DishId { station: "madrid", name: "dss-63" }

// Returns the name of the rule that stops this user's edit, or "" if it's allowed.
fn broken_rule(before: State, user_id: Str, make_edit: fn(edit State)) -> Text {
  role = if user_id == "scheduler" { scheduler_role } else { 0 }
  var after = copy before, tx = saved_state.fake_tx(user_id, Moment.epoch(), role)
  make_edit(edit after)
  saved_state.run_rules(before, after, edit tx)
  if tx.broken_rule is some(rule) { "{rule.text()}" } else { "" }
}

test "only the scheduler changes the network" {
  dish = Dish { turning_seconds: 60 }
  expect broken_rule(State {}, "scheduler", state => state.dishes.put(madrid, dish)) == ""
  expect broken_rule(State {}, "ann", state => state.dishes.put(madrid, dish))
    == "only the scheduler changes the network"

  expect broken_rule(State {}, "ann", state => state.spacecraft.put("juno", Spacecraft {}))
    == "only the scheduler changes the network"

  seen = Visibility { periods: [] }
  expect broken_rule(State {}, "ann", state => state.visibility.put(("juno", madrid), seen))
    == "only the scheduler changes the network"

  planner = Planner { name: "ann" }
  expect broken_rule(State {}, "ann", state => state.planners.put(("juno", "ann"), planner))
    == "only the scheduler changes the network"
}

const first_day = Period { start: 0, end: 86_400 }

// Ann plans for Juno, and Madrid sees it all day.
fn juno_network() -> State {
  var state = State {}
  state.dishes.put(madrid, Dish { turning_seconds: 60 })
  round_trips: List<RoundTrip> = [RoundTrip { period: first_day, seconds: 5_000 }]
  state.spacecraft.put("juno", Spacecraft { round_trips })
  state.visibility.put(("juno", madrid), Visibility { periods: [first_day] })
  state.planners.put(("juno", "ann"), Planner { name: "ann" })
  state
}

// Returns a pair that sends for 100 seconds, and would fit if nothing else were booked.
fn pair_at(start: Int) -> Pair {
  starts = Period { start, end: start + 1 }
  wanted = Wanted { starts, sending_seconds: 100, overlap_seconds: 1 }
  state = juno_network()
  round_trips = state.round_trips("juno")
  pairing.earliest_pair(wanted, round_trips, state.agendas("juno", first_day, 0))
    else panic("it fits")
}

fn confirm_at(edit state: State, id: Str, start: Int) {
  _ = state.confirm("juno", id, pair_at(start))
}

test "only a spacecraft's planners book for it" {
  expect broken_rule(juno_network(), "ann", state => confirm_at(edit state, "a", 1_000)) == ""
  expect broken_rule(
    juno_network(),
    each("bo", "scheduler"),
    state => confirm_at(edit state, "a", 1_000),
  ) == "only a spacecraft's planners book for it"
}

const together = "sending and listening are confirmed or released together"

test "a contact can't be confirmed with half of its bookings, or lose half later" {
  half = (madrid, each(1_000, 6_000))
  expect together == broken_rule(juno_network(), "ann", state => {
    confirm_at(edit state, "a", 1_000)
    state.bookings.remove(half)
  })

  expect broken_rule(with_one_contact(), "ann", state => state.bookings.remove(half)) == together
}

fn with_one_contact() -> State {
  var state = juno_network()
  confirm_at(edit state, "a", 1_000)
  state
}

test "only the spacecraft's planners or the scheduler release a contact" {
  before = with_one_contact()
  expect broken_rule(before, each("ann", "scheduler"), state => { _ = state.release("juno", "a") })
    == ""
  expect broken_rule(before, "bo", state => { _ = state.release("juno", "a") })
    == "only a spacecraft's planners book for it"
}

test "a contact can't be released with half of its bookings" {
  before = with_one_contact()
  half = (madrid, each(1_000, 6_000))
  expect together == broken_rule(before, "ann", state => {
    _ = state.release("juno", "a")
    state.bookings.put(half, before.bookings.get(half) else panic("it was booked"))
  })
}

test "a contact is never moved or removed" {
  rule = "a contact is never moved or removed, only released"
  moved = Contact { pair: pair_at(2_000), status: :confirmed }
  before = with_one_contact()
  expect broken_rule(before, "ann", state => state.contacts.put(("juno", "a"), moved)) == rule
  expect broken_rule(before, "ann", state => state.contacts.remove(("juno", "a"))) == rule
}

test "a dish is booked only while it can see the spacecraft" {
  rule = "a dish is booked only while it can see the spacecraft"
  seen = Visibility {
    periods: [each(Period { start: 1_001, end: 9_000 }, Period { start: 0, end: 6_099 })],
  }

  expect broken_rule(
    with_one_contact(),
    "scheduler",
    state => state.visibility.put(("juno", madrid), seen),
  ) == rule

  var before = juno_network()
  before.visibility.put(("juno", madrid), seen)
  expect broken_rule(before, "ann", state => confirm_at(edit state, "a", 1_000)) == rule
}

const one_at_a_time = "a dish has one contact at a time, and time to turn"

test "a dish has one contact at a time" {
  before = with_one_contact()
  expect broken_rule(before, "ann", state => confirm_at(edit state, "b", each(900, 1_100))) == ""
  expect broken_rule(before, "ann", state => confirm_at(edit state, "b", each(901, 1_099, 6_050)))
    == one_at_a_time
}

test "a dish has time to turn" {
  var before = juno_network()
  _ = before.confirm("lucy", "a", pair_at(1_000))
  for start in [841, 1_159] {
    expect broken_rule(before, "ann", state => confirm_at(edit state, "b", start)) == one_at_a_time
  }

  expect broken_rule(before, "ann", state => confirm_at(edit state, "b", 1_160)) == ""
  confirm_at(edit before, "b", 1_160)
  slower = Dish { turning_seconds: 61 }
  expect broken_rule(before, "scheduler", state => state.dishes.put(madrid, slower))
    == one_at_a_time
}

test "a contact has the round trip that was supplied" {
  rule = "a contact has the round trip that was supplied"
  farther = Spacecraft { round_trips: [RoundTrip { period: first_day, seconds: 5_001 }] }
  expect broken_rule(
    with_one_contact(),
    "scheduler",
    state => state.spacecraft.put("juno", farther),
  ) == rule

  var before = juno_network()
  before.spacecraft.put("juno", farther)
  expect broken_rule(before, "ann", state => confirm_at(edit state, "a", 1_000)) == rule
}
