import ./contacts
import ./pairing { Wanted }

// ## The rules
// These tests break each rule in `State.rules` on purpose. The routes never do, so nothing else
// would notice if a rule were weakened or removed.

const madrid = DishId { station: "madrid", name: "dss-63" }

// Returns the name of the rule that stops this user's edit, or "" if it's allowed.
fn broken_rule(before: State, user_id: Str, make_edit: fn(edit State)) -> Text {
  role = if user_id == "scheduler" { scheduler_role } else { 0 }
  var after = copy before, tx = saved_state.fake_tx(user_id, Moment.epoch(), role)
  make_edit(edit after)
  saved_state.run_rules(before, after, edit tx)
  if tx.broken_rule is some(rule) { "{rule.text()}" } else { "" }
}

test "only the scheduler changes the network" {
  dish = Dish { turning_seconds: 60 }
  expect broken_rule(State {}, "scheduler", state => state.dishes.put(madrid, dish)) == ""
  expect broken_rule(State {}, "ann", state => state.dishes.put(madrid, dish))
    == "only the scheduler changes the network"

  expect broken_rule(State {}, "ann", state => state.spacecraft.put("juno", Spacecraft {}))
    == "only the scheduler changes the network"

  seen = Visibility { periods: [] }
  expect broken_rule(State {}, "ann", state => state.visibility.put(("juno", madrid), seen))
    == "only the scheduler changes the network"

  planner = Planner { name: "ann" }
  expect broken_rule(State {}, "ann", state => state.planners.put(("juno", "ann"), planner))
    == "only the scheduler changes the network"
}

const first_day = Period { start: 0, end: 86_400 }

// Ann plans for Juno, and Madrid sees it all day.
fn juno_network() -> State {
  var state = State {}
  state.dishes.put(madrid, Dish { turning_seconds: 60 })
  round_trips: List<RoundTrip> = [RoundTrip { period: first_day, seconds: 5_000 }]
  state.spacecraft.put("juno", Spacecraft { round_trips })
  state.visibility.put(("juno", madrid), Visibility { periods: [first_day] })
  state.planners.put(("juno", "ann"), Planner { name: "ann" })
  state
}

// Returns a pair that sends for 100 seconds, and would fit if nothing else were booked.
fn pair_at(start: Int) -> Pair {
  starts = Period { start, end: start + 1 }
  wanted = Wanted { starts, sending_seconds: 100, overlap_seconds: 1 }
  state = juno_network()
  round_trips = state.round_trips("juno")
  pairing.earliest_pair(wanted, round_trips, state.agendas("juno", first_day, 0))
    else panic("it fits")
}

fn confirm_at(edit state: State, id: Str, start: Int) {
  _ = state.confirm("juno", id, pair_at(start))
}

test "only a spacecraft's planners book for it" {
  expect broken_rule(juno_network(), "ann", state => confirm_at(edit state, "a", 1_000)) == ""
  expect broken_rule(
    juno_network(),
    each("bo", "scheduler"),
    state => confirm_at(edit state, "a", 1_000),
  ) == "only a spacecraft's planners book for it"
}

const together = "sending and listening are confirmed or released together"

test "a contact can't be confirmed with half of its bookings, or lose half later" {
  half = (madrid, each(1_000, 6_000))
  expect together == broken_rule(juno_network(), "ann", state => {
    confirm_at(edit state, "a", 1_000)
    state.bookings.remove(half)
  })

  expect broken_rule(with_one_contact(), "ann", state => state.bookings.remove(half)) == together
}

fn with_one_contact() -> State {
  var state = juno_network()
  confirm_at(edit state, "a", 1_000)
  state
}

test "only the spacecraft's planners or the scheduler release a contact" {
  before = with_one_contact()
  expect broken_rule(before, each("ann", "scheduler"), state => { _ = state.release("juno", "a") })
    == ""
  expect broken_rule(before, "bo", state => { _ = state.release("juno", "a") })
    == "only a spacecraft's planners book for it"
}

test "a contact can't be released with half of its bookings" {
  before = with_one_contact()
  half = (madrid, each(1_000, 6_000))
  expect together == broken_rule(before, "ann", state => {
    _ = state.release("juno", "a")
    state.bookings.put(half, before.bookings.get(half) else panic("it was booked"))
  })
}

test "a contact is never moved or removed" {
  rule = "a contact is never moved or removed, only released"
  moved = Contact { pair: pair_at(2_000), status: :confirmed }
  before = with_one_contact()
  expect broken_rule(before, "ann", state => state.contacts.put(("juno", "a"), moved)) == rule
  expect broken_rule(before, "ann", state => state.contacts.remove(("juno", "a"))) == rule
}

test "a dish is booked only while it can see the spacecraft" {
  rule = "a dish is booked only while it can see the spacecraft"
  seen = Visibility {
    periods: [each(Period { start: 1_001, end: 9_000 }, Period { start: 0, end: 6_099 })],
  }

  expect broken_rule(
    with_one_contact(),
    "scheduler",
    state => state.visibility.put(("juno", madrid), seen),
  ) == rule

  var before = juno_network()
  before.visibility.put(("juno", madrid), seen)
  expect broken_rule(before, "ann", state => confirm_at(edit state, "a", 1_000)) == rule
}

const one_at_a_time = "a dish has one contact at a time, and time to turn"

test "a dish has one contact at a time" {
  before = with_one_contact()
  expect broken_rule(before, "ann", state => confirm_at(edit state, "b", each(900, 1_100))) == ""
  expect broken_rule(before, "ann", state => confirm_at(edit state, "b", each(901, 1_099, 6_050)))
    == one_at_a_time
}

test "a dish has time to turn" {
  var before = juno_network()
  _ = before.confirm("lucy", "a", pair_at(1_000))
  for start in [841, 1_159] {
    expect broken_rule(before, "ann", state => confirm_at(edit state, "b", start)) == one_at_a_time
  }

  expect broken_rule(before, "ann", state => confirm_at(edit state, "b", 1_160)) == ""
  confirm_at(edit before, "b", 1_160)
  slower = Dish { turning_seconds: 61 }
  expect broken_rule(before, "scheduler", state => state.dishes.put(madrid, slower))
    == one_at_a_time
}

test "a contact has the round trip that was supplied" {
  rule = "a contact has the round trip that was supplied"
  farther = Spacecraft { round_trips: [RoundTrip { period: first_day, seconds: 5_001 }] }
  expect broken_rule(
    with_one_contact(),
    "scheduler",
    state => state.spacecraft.put("juno", farther),
  ) == rule

  var before = juno_network()
  before.spacecraft.put("juno", farther)
  expect broken_rule(before, "ann", state => confirm_at(edit state, "a", 1_000)) == rule
}

// ## The search on drawn bookings, against a count of every second

type Craft = juno | lucy
type Second = Int where 1 <= it <= 40
type Brief = Int where 1 <= it <= 4

// With few times at which to set, dishes often stay free equally long.
data SmallDish { rise: Brief, set: Brief, turn: Brief }
data SmallRequest { craft: Craft, start: Second, seconds: Brief, overlap: Brief, slack: Second }

// They aren't in order, and "a-b" would come before "a" if the two names were joined by a slash.
const dish_ids = [
  DishId { station: "b", name: "a" },
  DishId { station: "a", name: "b" },
  DishId { station: "a-b", name: "a" },
  DishId { station: "a", name: "a" },
]

fn SmallDish.pass(self) -> Period { Period { start: @rise * 3, end: @set * 15 } }

fn put_small_figures(edit state: State, dishes: [SmallDish]) {
  for craft in Craft.all {
    round_trip = RoundTrip { period: Period { start: 0, end: 100 }, seconds: 3 }
    state.spacecraft.put(craft.name, Spacecraft { round_trips: [round_trip] })
    for i, dish in dishes {
      state.dishes.put(dish_ids[i], Dish { turning_seconds: dish.turn - 1 })
      state.visibility.put((craft.name, dish_ids[i]), Visibility { periods: [dish.pass()] })
    }
  }
}

// Returns the first second, from `start` on, at which the dish isn't free.
fn SmallDish.free_until(self, craft: Craft, booked: [Booking], start: Int) -> Int {
  var second = start
  while @pass().has(second) and booked.all(booking => {
    turn = if booking.spacecraft == craft.name { 0 } else { @turn - 1 }
    not booking.period.start - turn <= second < booking.period.end + turn
  }) {
    second += 1
  }

  second
}

fn best_dish(state: State, dishes: [SmallDish], craft: Craft, start: Int) -> DishId? {
  ranks = List.filled_by(dishes.size, i => {
    booked = state.bookings.all().under(dish_ids[i]).values()
    (-dishes[i].free_until(craft, booked, start), dish_ids[i].station, dish_ids[i].name)
  })

  ranks.min().map(((_, station, name)) => DishId { station, name })
}

fn SmallRequest.pair(self, state: State, first: Int, last: Int) -> Pair? {
  starts = Period { start: first, end: last + 1 }
  wanted = Wanted { starts, sending_seconds: @seconds, overlap_seconds: @overlap }
  contacts.find_pair(state, @craft.name, wanted, now: -100) catch _ { return none }
}

test "each slot gets the dish that stays free longest, however wide the window was" (
  dishes: [SmallDish; 4],
  requests: [SmallRequest; 8],
) {
  var state = State {}
  put_small_figures(edit state, dishes)
  for number, request in requests {
    pair = request.pair(state, request.start, request.start + request.slack) else continue
    for slot in pair.listening + [pair.sending] {
      expect best_dish(state, dishes, request.craft, slot.period.start) == slot.dish
    }

    start = pair.sending.period.start
    expect request.pair(state, start, start) == pair
    _ = state.confirm(request.craft.name, "{number}", pair)
  }
}

// The figures change with no regard for what's booked, as they may once that's in the past.
test "the rules accept each pair that the search finds, whatever was booked under other figures" (
  rounds: [([SmallDish; 4], [SmallRequest; 3]); 4],
) {
  var state = State {}
  for craft in Craft.all {
    state.planners.put((craft.name, "ann"), Planner { name: "ann" })
  }

  for (dishes, requests) in rounds {
    put_small_figures(edit state, dishes)
    for request in requests {
      pair = request.pair(state, request.start, request.start + request.slack) else continue
      (craft, id) = (request.craft.name, "{state.contacts.size()}")
      expect broken_rule(state, "ann", after => { _ = after.confirm(craft, id, pair) }) == ""
      _ = state.confirm(craft, id, pair)
    }
  }
}
