import ./conflicts
import ./handover { OverlapSeconds }

// ## The rules
// These tests break each rule in `State.rules` on purpose. The routes never do, so nothing else
// would notice if a rule were weakened or removed.

const madrid = DishId { station: "madrid", name: "dss-63" }

// Returns the name of the rule that stops this user's edit, or "" if it's allowed.
fn broken_rule(before: State, user_id: Str, make_edit: fn(edit State), now: Int = 0) -> Text {
  role = if user_id == "scheduler" { scheduler_role } else { 0 }
  var after = copy before, tx = saved_state.fake_tx(user_id, Moment.from_seconds(now), role)
  make_edit(edit after)
  saved_state.run_rules(before, after, edit tx)
  if tx.broken_rule is some(rule) { "{rule.text()}" } else { "" }
}

test "only the scheduler changes the network" {
  dish = Dish { turning_seconds: 60 }
  expect broken_rule(State {}, "scheduler", state => state.dishes.put(madrid, dish)) == ""
  expect broken_rule(State {}, "ann", state => state.dishes.put(madrid, dish))
    == "only the scheduler changes the network"

  expect broken_rule(State {}, "ann", state => state.spacecraft.put("juno", Spacecraft {}))
    == "only the scheduler changes the network"

  seen = Visibility { periods: [] }
  expect broken_rule(State {}, "ann", state => state.visibility.put(("juno", madrid), seen))
    == "only the scheduler changes the network"

  planner = Planner { name: "ann" }
  expect broken_rule(State {}, "ann", state => state.planners.put(("juno", "ann"), planner))
    == "only the scheduler changes the network"
}

const first_day = Period { start: 0, end: 86_400 }

// Ann plans for Juno, and Madrid sees it all day.
fn juno_network() -> State {
  var state = State {}
  state.dishes.put(madrid, Dish { turning_seconds: 60 })
  round_trips: List<RoundTrip> = [RoundTrip { period: first_day, seconds: 5_000 }]
  state.spacecraft.put("juno", Spacecraft { round_trips })
  state.visibility.put(("juno", madrid), Visibility { periods: [first_day] })
  state.planners.put(("juno", "ann"), Planner { name: "ann" })
  state
}

// Returns a pair that would fit if nothing else were booked.
fn pair_at(
  start: Int,
  sending_seconds: pairing.SendingSeconds = 100,
  overlap_seconds: OverlapSeconds = 1,
) -> Pair {
  starts = Period { start, end: start + 1 }
  wanted = Wanted { starts, sending_seconds, overlap_seconds }
  state = juno_network()
  round_trips = state.round_trips("juno")
  pairing.earliest_pair(wanted, round_trips, state.agendas("juno", first_day, 0))
    else panic("it fits")
}

fn State.confirm_exactly(edit self, spacecraft: Str, id: Str, pair: Pair) {
  _ = @confirm(spacecraft, id, pair, pair.sending.period.first_second())
}

fn confirm_at(edit state: State, id: Str, start: Int) {
  state.confirm_exactly("juno", id, pair_at(start))
}

test "only a spacecraft's planners book for it" {
  expect broken_rule(juno_network(), "ann", state => confirm_at(edit state, "a", 1_000)) == ""
  expect broken_rule(
    juno_network(),
    each("bo", "scheduler"),
    state => confirm_at(edit state, "a", 1_000),
  ) == "only a spacecraft's planners book for it"
}

const together = "sending and listening are confirmed or released together"

test "a contact can't be confirmed with half of its bookings, or lose half later" {
  half = (madrid, each(1_000, 6_000))
  expect together == broken_rule(juno_network(), "ann", state => {
    confirm_at(edit state, "a", 1_000)
    state.bookings.remove(half)
  })

  expect broken_rule(with_one_contact(), "ann", state => state.bookings.remove(half)) == together
}

fn with_one_contact() -> State {
  var state = juno_network()
  confirm_at(edit state, "a", 1_000)
  state
}

test "only the spacecraft's planners or the scheduler release a contact" {
  before = with_one_contact()
  expect broken_rule(before, each("ann", "scheduler"), state => {
    _ = state.release("juno", "a", now: 0)
  }) == ""

  expect broken_rule(before, "bo", state => { _ = state.release("juno", "a", now: 0) })
    == "only a spacecraft's planners book for it"
}

test "a contact can't be released with half of its bookings" {
  before = with_one_contact()
  half = (madrid, each(1_000, 6_000))
  expect together == broken_rule(before, "ann", state => {
    _ = state.release("juno", "a", now: 0)
    state.bookings.put(half, before.bookings.get(half) else panic("it was booked"))
  })
}

const allowed_changes =
  "a contact is only ever released, refitted by the scheduler or shortened by a planner"

test "a contact is never removed, and only a refit moves it" {
  (rule, user) = (allowed_changes, each("ann", "scheduler"))
  moved = Contact { pair: pair_at(2_000), status: :confirmed, starts: first_day, revision: 0 }
  before = with_one_contact()
  expect broken_rule(before, user, state => state.contacts.put(("juno", "a"), moved)) == rule
  expect broken_rule(before, user, state => state.contacts.remove(("juno", "a"))) == rule
}

test "only the scheduler refits a contact, and only a confirmed one" {
  var before = with_one_contact()
  pair = pair_at(1_000)
  expect broken_rule(before, "scheduler", state => state.rebook("juno", "a", pair)) == ""
  expect broken_rule(before, "ann", state => state.rebook("juno", "a", pair)) == allowed_changes

  _ = before.release("juno", "a", now: 0)
  expect broken_rule(before, "scheduler", state => state.rebook("juno", "a", pair))
    == allowed_changes
}

// Returns the rule that stops a contact from being refitted at the second `now`. It sends from
// 1,000 and listens from 6,000, and another contact sends from 3,000.
fn broken_by_refit(pair: Pair, now: Int = 0) -> Text {
  var before = juno_network()
  _ = before.confirm("juno", "a", pair_at(1_000), first_day)
  confirm_at(edit before, "b", 3_000)
  broken_rule(before, "scheduler", state => state.rebook("juno", "a", pair), now)
}

test "a refit keeps the contact's length and overlap, and has to be clear of the others" {
  expect broken_by_refit(pair_at(2_900)) == ""
  expect broken_by_refit(pair_at(2_901)) == one_at_a_time
  expect broken_by_refit(pair_at(2_000, sending_seconds: each(99, 101))) == allowed_changes
  expect broken_by_refit(pair_at(2_000, overlap_seconds: 2)) == allowed_changes
}

test "a refit changes nothing that has begun" {
  expect broken_by_refit(pair_at(2_000), now: 999) == ""
  expect broken_by_refit(pair_at(2_000), now: 1_000) == allowed_changes
  expect broken_by_refit(pair_at(1_000), now: 5_999) == ""
  expect broken_by_refit(pair_at(1_000), now: 6_000) == allowed_changes
}

test "a refit can't widen the window, or be left half done" {
  (before, pair) = (with_one_contact(), pair_at(1_000))
  expect allowed_changes == broken_rule(before, "scheduler", state => {
    state.rebook("juno", "a", pair)
    _ = state.contacts.update(("juno", "a"), contact => { contact.starts = first_day })
  })

  expect broken_rule(before, "scheduler", state => state.give_up(pair.listening, "juno", "a"))
    == together
}

test "only the spacecraft's planners shorten a contact, and only a confirmed one" {
  var before = with_one_contact()
  pair = pair_at(1_000, sending_seconds: 50)
  expect broken_rule(before, "ann", state => state.rebook("juno", "a", pair)) == ""
  expect broken_rule(before, "scheduler", state => state.rebook("juno", "a", pair))
    == allowed_changes
  expect broken_rule(before, "bo", state => state.rebook("juno", "a", pair))
    == "only a spacecraft's planners book for it"

  _ = before.release("juno", "a", now: 0)
  expect broken_rule(before, "ann", state => state.rebook("juno", "a", pair)) == allowed_changes
}

const spare = DishId { station: "madrid", name: "spare" }

// Returns the rule that stops Ann from swapping a sending from 1,000 to 1,100 for this pair.
fn broken_by_shortening(pair: Pair, now: Int = 0) -> Text {
  var before = juno_network()
  _ = before.confirm("juno", "a", pair_at(1_000), first_day)
  before.dishes.put(spare, Dish { turning_seconds: 60 })
  broken_rule(before, "ann", state => state.rebook("juno", "a", pair), now)
}

test "a shortening keeps the start, the overlap and each second that has been sent" {
  expect broken_by_shortening(pair_at(1_000, sending_seconds: 50), now: 1_049) == ""
  expect broken_by_shortening(pair_at(1_000, sending_seconds: 50), now: 1_050) == allowed_changes
  expect broken_by_shortening(pair_at(1_000, sending_seconds: 101)) == allowed_changes
  expect broken_by_shortening(pair_at(1_001, sending_seconds: 50)) == allowed_changes
  expect broken_by_shortening(pair_at(1_000, sending_seconds: 50, overlap_seconds: 2))
    == allowed_changes
}

test "a shortening keeps its dishes" {
  (sender, listener) = (each(madrid, spare), each(madrid, spare))
  sending = Slot { dish: sender, period: Period { start: 1_000, end: 1_050 } }
  agenda = Agenda { ..juno_network().agenda("juno", madrid, first_day, 0), dish: listener }
  pair = pairing.with_sending(sending, 5_000, 1, [agenda]) else panic("it fits")
  expect broken_by_shortening(pair)
    == if sender == madrid and listener == madrid { "" } else { allowed_changes }
}

test "a shortening can't widen the window, or be left half done" {
  (before, pair) = (with_one_contact(), pair_at(1_000, sending_seconds: 50))
  expect allowed_changes == broken_rule(before, "ann", state => {
    state.rebook("juno", "a", pair)
    _ = state.contacts.update(("juno", "a"), contact => { contact.starts = first_day })
  })

  half = (madrid, each(1_000, 6_000))
  expect together == broken_rule(before, "ann", state => {
    state.rebook("juno", "a", pair)
    state.bookings.put(half, before.bookings.get(half) else panic("it was booked"))
  })
}

test "a shortening isn't judged by figures that are newer than its contact" {
  var before = with_one_contact()
  before.spacecraft.put("juno", Spacecraft {})
  before.visibility.remove(("juno", madrid))
  before.confirm_exactly("lucy", "b", pair_at(840))
  before.dishes.put(madrid, Dish { turning_seconds: 600 })
  pair = pair_at(1_000, sending_seconds: 50)
  expect broken_rule(before, "ann", state => state.rebook("juno", "a", pair)) == ""
}

test "a dish is booked only while it can see the spacecraft" {
  rule = "a dish is booked only while it can see the spacecraft"
  seen = Visibility {
    periods: [each(Period { start: 1_001, end: 9_000 }, Period { start: 0, end: 6_099 })],
  }

  expect broken_rule(
    with_one_contact(),
    "scheduler",
    state => state.visibility.put(("juno", madrid), seen),
  ) == rule

  var before = juno_network()
  before.visibility.put(("juno", madrid), seen)
  expect broken_rule(before, "ann", state => confirm_at(edit state, "a", 1_000)) == rule
}

const one_at_a_time = "a dish has one contact at a time, and time to turn"

test "a dish has one contact at a time" {
  before = with_one_contact()
  expect broken_rule(before, "ann", state => confirm_at(edit state, "b", each(900, 1_100))) == ""
  expect broken_rule(before, "ann", state => confirm_at(edit state, "b", each(901, 1_099, 6_050)))
    == one_at_a_time
}

test "a dish has time to turn" {
  var before = juno_network()
  before.confirm_exactly("lucy", "a", pair_at(1_000))
  for start in [841, 1_159] {
    expect broken_rule(before, "ann", state => confirm_at(edit state, "b", start)) == one_at_a_time
  }

  expect broken_rule(before, "ann", state => confirm_at(edit state, "b", 1_160)) == ""
  confirm_at(edit before, "b", 1_160)
  slower = Dish { turning_seconds: 61 }
  expect broken_rule(before, "scheduler", state => state.dishes.put(madrid, slower))
    == one_at_a_time
}

test "a contact has the round trip that was supplied" {
  rule = "a contact has the round trip that was supplied"
  farther = Spacecraft { round_trips: [RoundTrip { period: first_day, seconds: 5_001 }] }
  expect broken_rule(
    with_one_contact(),
    "scheduler",
    state => state.spacecraft.put("juno", farther),
  ) == rule

  var before = juno_network()
  before.spacecraft.put("juno", farther)
  expect broken_rule(before, "ann", state => confirm_at(edit state, "a", 1_000)) == rule
}

// ## The search on drawn bookings, against a count of every step
// A step is a second, or else a quarter of a day, so that bookings are as long as they can be.

table Scale | step: Int {
  short     | 1
  long      | 21_600
}

type Craft = juno | lucy
type Step = Int where 1 <= it <= 40
type Brief = Int where 1 <= it <= 4

// With few times at which to set, dishes often stay free equally long. A dish is blind for one step
// in each `blink + 3`, so that long replies have to be handed over.
data SmallDish { rise: Brief, set: Brief, turn: Brief, blink: Brief? }
data SmallRequest { craft: Craft, start: Step, steps: Brief, overlap: Brief, slack: Step }

// They aren't in order, and "a-b" would come before "a" if the two names were joined by a slash.
const dish_ids = [
  DishId { station: "b", name: "a" },
  DishId { station: "a", name: "b" },
  DishId { station: "a-b", name: "a" },
  DishId { station: "a", name: "a" },
]

const round_trip_steps = 3

fn Scale.period(self, start: Int, end: Int) -> Period {
  Period { start: start * @step, end: end * @step }
}

fn SmallDish.sees(self, step: Int) -> Bool {
  @rise * 3 <= step < @set * 15 and (@blink is not some(blink) or (step + @rise) % (blink + 3) != 0)
}

fn put_small_figures(edit state: State, scale: Scale, dishes: [SmallDish]) {
  for craft in Craft.all {
    round_trip = RoundTrip { period: scale.period(0, 100), seconds: round_trip_steps * scale.step }
    state.spacecraft.put(craft.name, Spacecraft { round_trips: [round_trip] })
    for i, dish in dishes {
      state.dishes.put(dish_ids[i], Dish { turning_seconds: (dish.turn - 1) * scale.step })
      seen = List.filled_by(60, step => step).filter(step => dish.sees(step))
      visible = periods.merged(seen.map(step => scale.period(step, step + 1)))
      state.visibility.put((craft.name, dish_ids[i]), Visibility { periods: visible })
    }
  }
}

fn SmallRequest.pair(self, state: State, scale: Scale, first: Int, last: Int) -> Pair? {
  wanted = Wanted {
    starts: Period { start: first * scale.step, end: last * scale.step + 1 },
    sending_seconds: @steps * scale.step,
    overlap_seconds: @overlap * scale.step,
  }

  search.find_pair(state, @craft.name, wanted, now: -100 * scale.step) catch _ { return none }
}

// What has been booked is kept in a list of its own, so nothing here is fetched from the store.
data PlainNetwork { scale: Scale, dishes: [SmallDish; 4], booked: List<(Craft, Slot)> = [] }

fn PlainNetwork.is_free(self, craft: Craft, dish: Int, step: Int) -> Bool {
  @dishes[dish].sees(step) and @booked.all(((owner, slot)) => {
    turn = if owner == craft { 0 } else { @dishes[dish].turn - 1 }
    (start, end) = (slot.period.start / @scale.step, slot.period.end / @scale.step)
    slot.dish != dish_ids[dish] or not start - turn <= step < end + turn
  })
}

// Returns the dish that stays free longest from `start` on, and the step at which it stops.
fn PlainNetwork.best_dish(self, craft: Craft, start: Int) -> (DishId, Int) {
  ranks = List.filled_by(@dishes.size, dish => {
    var end = start
    while @is_free(craft, dish, end) { end += 1 }
    (-end, dish_ids[dish].station, dish_ids[dish].name)
  })

  (rank, station, name) = ranks.min() else panic("there are dishes")
  (DishId { station, name }, -rank)
}

// Returns the fewest periods that could hear these steps, trying a handover at each of them.
fn PlainNetwork.fewest_legs(self, craft: Craft, start: Int, end: Int, overlap: Int) -> Int? {
  free_until = @best_dish(craft, start).1
  if free_until >= end { return 1 }

  var counts = List<Int>()
  for next in start + 1..free_until - overlap + 1 {
    if @fewest_legs(craft, next, end, overlap) is some(count) { counts.push(count + 1) }
  }

  counts.min()
}

// Returns the first step at which the request fits, and how many listening periods it needs then.
fn PlainNetwork.first_fit(self, request: SmallRequest) -> (Int, Int)? {
  SmallRequest { craft, steps, overlap, .. } = request
  for start in request.start..=request.start + request.slack {
    if @best_dish(craft, start).1 < start + steps { continue }
    arrival = start + round_trip_steps
    return (start, @fewest_legs(craft, arrival, arrival + steps, overlap) else continue)
  }

  none
}

test "a request gets the first start, fewest handovers and best dishes, whatever its window" (
  scale: Scale,
  dishes: [SmallDish; 4],
  requests: [SmallRequest; 8],
) {
  var state = State {}, plain = PlainNetwork { scale, dishes }
  put_small_figures(edit state, scale, dishes)
  for number, request in requests {
    found = request.pair(state, scale, request.start, request.start + request.slack)
    expected = plain.first_fit(request)
    expect (found is none) == (expected is none)
    (pair, (start, leg_count)) = (found else continue, expected else continue)
    expect pair.sending.period.start == start * scale.step and pair.listening.size == leg_count

    slots = pair.listening + [pair.sending]
    for slot in slots {
      (dish, free_until) = plain.best_dish(request.craft, slot.period.start / scale.step)
      expect slot.dish == dish and slot.period.end <= free_until * scale.step
    }

    expect request.pair(state, scale, start, start) == pair
    expect search.find_listening(state, request.craft.name, pair, now: -100 * scale.step) == pair
    state.confirm_exactly(request.craft.name, "{number}", pair)
    plain.booked.append(slots.map(slot => (request.craft, slot)))
  }
}

// The figures change with no regard for what's booked, as they may once that's in the past.
test "the rules accept each pair that the search finds, whatever was booked under other figures" (
  scale: Scale,
  rounds: [([SmallDish; 4], [SmallRequest; 3]); 4],
) {
  var state = State {}
  for craft in Craft.all {
    state.planners.put((craft.name, "ann"), Planner { name: "ann" })
  }

  for (dishes, requests) in rounds {
    put_small_figures(edit state, scale, dishes)
    for request in requests {
      pair = request.pair(state, scale, request.start, request.start + request.slack) else continue
      (craft, id) = (request.craft.name, "{state.contacts.size()}")
      expect broken_rule(state, "ann", after => after.confirm_exactly(craft, id, pair)) == ""
      state.confirm_exactly(craft, id, pair)
    }
  }
}

// Each pair is found on an empty network with other passes, so it may or may not fit this one.
test "the rules refuse a contact just when a dish can't see it or isn't free" (
  scale: Scale,
  dishes: [SmallDish; 4],
  other_dishes: [SmallDish; 4],
  requests: [SmallRequest; 8],
) {
  var state = State {}, empty = State {}, plain = PlainNetwork { scale, dishes }
  put_small_figures(edit state, scale, dishes)
  put_small_figures(edit empty, scale, other_dishes)
  for number, request in requests {
    (craft, id) = (request.craft, "{number}")
    state.planners.put((craft.name, "ann"), Planner { name: "ann" })
    pair = request.pair(empty, scale, request.start, request.start + request.slack) else continue
    slots = pair.listening + [pair.sending]

    // The store itself refuses a second booking with the same dish and start.
    if slots.any(slot => state.bookings.has((slot.dish, slot.period.start))) { continue }

    steps = slots.flat_map(slot => {
      dish = dish_ids.find(slot.dish) else panic("it's one of those")
      (start, end) = (slot.period.start / scale.step, slot.period.end / scale.step)
      List.filled_by(end - start, i => (dish, start + i))
    })

    broken = broken_rule(state, "ann", after => after.confirm_exactly(craft.name, id, pair))
    if not steps.all(((dish, step)) => dishes[dish].sees(step)) {
      expect broken == "a dish is booked only while it can see the spacecraft"
    } else if not steps.all(((dish, step)) => plain.is_free(craft, dish, step)) {
      expect broken == one_at_a_time
    } else {
      expect broken == ""
      state.confirm_exactly(craft.name, id, pair)
      plain.booked.append(slots.map(slot => (craft, slot)))
    }
  }
}

test "a turning time is refused just when it doesn't fit, until the named contacts are released" (
  scale: Scale,
  dishes: [SmallDish; 4],
  requests: [SmallRequest; 8],
  turn: Brief,
) {
  var state = State {}, booked = List<(Craft, Slot)>()
  put_small_figures(edit state, scale, dishes)
  for number, request in requests {
    pair = request.pair(state, scale, request.start, request.start + request.slack) else continue
    state.confirm_exactly(request.craft.name, "{number}", pair)
    for slot in pair.listening + [pair.sending] { booked.push((request.craft, slot)) }
  }

  slower = Dish { turning_seconds: turn * scale.step }
  for dish in dish_ids {
    here = booked.filter(((_, slot)) => slot.dish == dish)
    fits = here.all(((craft, slot)) => here.all(((other_craft, other)) => {
      craft == other_craft
        or other.period.start < slot.period.start
        or slot.period.end + slower.turning_seconds <= other.period.start
    }))

    broken = broken_rule(state, "scheduler", after => after.dishes.put(dish, slower))
    expect broken == if fits { "" } else { one_at_a_time }
    expect "" == broken_rule(state, "scheduler", after => {
      after.dishes.put(dish, slower)
      is_slower = slower.is_slower_than(state.dishes.get(dish))
      for contact in conflicts.crowded(after, dish, is_slower, now: 0) {
        _ = after.release(contact.spacecraft, contact.id, now: 0)
      }
    })
  }
}
