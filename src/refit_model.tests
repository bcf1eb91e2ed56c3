// Compares refits and shortenings with a plain model that tries every second. The model follows the
// rules in README.md and NOTES.md, and calls none of the server's code.
import error
import server/saved_state
import ./agendas { Slot }
import ./conflicts
import ./network { Dish, DishId, Planner, RoundTrip, Spacecraft, Visibility }
import ./pairing { Wanted }
import ./periods { Period }
import ./refit
import ./state { scheduler_role, State }

type Craft = juno | lucy
type Station = canberra | goldstone | madrid
type Second = Int where 0 <= it <= 20
type Brief = Int where 1 <= it <= 4
type Position = Int where 0 <= it < 10

const last_second = 60

data Request { craft: Craft, first: Second, slack: Second, seconds: Brief, overlap: Brief }

// One round trip applies before the second `change`, and another from then on.
data Trips { early: Second, change: Second, late: Second }

type Figures = blind(Station, Second, Second) | trips(Trips)

// The contact may not exist, and then nothing is shortened.
data Shortening { id: Position, seconds: Brief }

data Held { station: Station, start: Int, end: Int }

data Plan {
  request: Request,
  sending: Held?,
  listening: List<Held>,
  round_trip: Int,
  revision: Int = 0,
}

// `blind` is when each dish can't see, by spacecraft and then by station. A contact's id is its
// position in `plans`.
data Model {
  now: Int = -10,
  turning: [Brief; 3],
  blind: [[(Int, Int); 3]; 2] = [[(0, 0); 3]; 2],
  trips: [Trips; 2],
  plans: List<Plan> = [],
}

fn Trips.at(self, second: Int) -> Int {
  1 + if second < @change { @early } else { @late }
}

fn Model.round_trip(self, craft: Craft, start: Int, end: Int) -> Int? {
  trips = @trips[Int(craft)]
  if trips.at(start) == trips.at(end - 1) { trips.at(start) } else { none }
}

fn Model.sees(self, craft: Craft, held: Held) -> Bool {
  (from, until) = @blind[Int(craft)][Int(held.station)]
  every second in held.start..held.end { second < last_second and not from <= second < until }
}

fn Plan.held(self) -> List<Held> {
  if @sending is some(sending) { @listening + [sending] } else { @listening }
}

fn Model.is_free(self, id: Int, station: Station, second: Int) -> Bool {
  (craft, turning) = (@plans[id].request.craft, @turning[Int(station)] - 1)
  if second <= @now + turning
      or not @sees(craft, Held { station, start: second, end: second + 1 }) {
    return false
  }

  every other in 0..@plans.size {
    turn = if @plans[other].request.craft == craft { 0 } else { turning }
    other == id or @plans[other].held().all(held => {
      held.station != station or not held.start - turn <= second < held.end + turn
    })
  }
}

// Returns the dish that stays free longest from `start`, for as long as it does.
fn Model.longest(self, id: Int, start: Int) -> Held {
  runs = Station.all.map(station => {
    var end = start
    while @is_free(id, station, end) { end += 1 }
    Held { station, start, end }
  })

  runs.min_by(run => (-run.end, run.station.name)) else panic("there are stations")
}

// Books this sending and its listening, if the reply can be heard.
fn Model.try_sending(edit self, id: Int, sending: Held) -> Bool {
  request = @plans[id].request
  round_trip = @round_trip(request.craft, sending.start, sending.end) else return false
  var legs = List<Held>(), heard_until = sending.start + round_trip
  while heard_until < sending.end + round_trip {
    run = @longest(id, if legs.is_empty() { heard_until } else { heard_until - request.overlap })
    if run.end <= heard_until or run.start < sending.start + round_trip { return false }
    heard_until = min(run.end, sending.end + round_trip)
    legs.push(Held { ..run, end: heard_until })
  }

  @plans[id] = Plan { ..@plans[id], sending, listening: legs, round_trip }
  true
}

fn Model.try_starts(edit self, id: Int, first: Int, last: Int) -> Bool {
  for start in first..=last {
    (run, end) = (@longest(id, start), start + @plans[id].request.seconds)
    if run.end >= end and @try_sending(id, Held { ..run, end }) { return true }
  }

  false
}

fn Model.book(edit self, request: Request) {
  @plans.push(Plan { request, sending: none, listening: [], round_trip: 0 })
  if not @try_starts(@plans.size - 1, request.first, request.first + request.slack) {
    _ = @plans.pop()
  }
}

fn Model.sending(self, id: Int) -> Held { @plans[id].sending else panic("it has a place") }

fn Model.is_spoiled(self, id: Int, craft: Craft, figures: Figures) -> Bool {
  (plan, sending) = (@plans[id], @sending(id))
  plan.request.craft == craft and match figures {
    :blind(station, _, _) => plan.held().any(held => {
      held.station == station and held.end > @now and not @sees(craft, held)
    })
    :trips(_) => sending.end + plan.round_trip > @now
      and @round_trip(craft, sending.start, sending.end) != plan.round_trip
  }
}

fn Model.allows(self, craft: Craft, sending: Held) -> Bool {
  (sending.end <= @now or @sees(craft, sending))
    and @round_trip(craft, sending.start, sending.end) is not none
}

// Returns the contacts that found no place.
fn Model.refit(edit self, craft: Craft, spoiled: [Int]) -> List<Int> {
  before = copy self
  movable = spoiled.filter(id => before.plans[id].listening[0].start > before.now)
  for id in movable {
    @plans[id].listening = []
    if @sending(id).start > @now and not @allows(craft, @sending(id)) { @plans[id].sending = none }
  }

  var placed = Set<Int>()
  for id in movable {
    sending = @plans[id].sending else continue
    if @allows(craft, sending) and @try_sending(id, sending) {
      placed.add(id)
    } else if sending.start > @now {
      @plans[id].sending = none
    }
  }

  for id in movable {
    start = before.sending(id).start
    if @plans[id].sending is none and @try_starts(id, start, start) { placed.add(id) }
  }

  for id in movable {
    Request { first, slack, .. } = @plans[id].request
    if @plans[id].sending is none and @try_starts(id, first, first + slack) { placed.add(id) }
  }

  for id in placed { @plans[id].revision += 1 }
  spoiled.filter(id => not placed.has(id))
}

// Returns whether the contact now has this length.
fn Model.shorten(edit self, id: Int, seconds: Brief) -> Bool {
  (sending, now) = (@sending(id), @now)
  edit plan = @plans[id]
  cut = plan.request.seconds - seconds
  if cut == 0 { return true }
  if cut < 0 or sending.end - cut <= now { return false }

  reply_end = sending.end + plan.round_trip - cut
  var legs = List<Held>()
  for leg in plan.listening {
    if legs.last()?.end != reply_end { legs.push(Held { ..leg, end: min(leg.end, reply_end) }) }
  }

  plan.sending = Held { ..sending, end: sending.end - cut }
  plan.listening = legs
  plan.request.seconds = seconds
  plan.revision += 1
  true
}

fn Model.supply(edit self, craft: Craft, figures: Figures) {
  match figures {
    :blind(station, from, seconds) => @blind[Int(craft)][Int(station)] = (from, from + seconds)
    :trips(trips) => @trips[Int(craft)] = trips
  }
}

// ## The same steps on the store

fn Station.dish(self) -> DishId { DishId { station: @name, name: "main" } }

fn Held.slot(self) -> Slot {
  Slot { dish: @station.dish(), period: Period { start: @start, end: @end } }
}

fn stored_id(id: Int) -> Text { id.zero_pad(2) }

fn Model.store_figures(self, edit state: State) {
  for craft in Craft.all {
    round_trips = network.tidy_round_trips(List.filled_by(last_second, start => {
      RoundTrip { period: Period { start, end: start + 1 }, seconds: @trips[Int(craft)].at(start) }
    })) else panic("they don't overlap")

    state.spacecraft.put(craft.name, Spacecraft { round_trips })

    for station in Station.all {
      state.dishes.put(station.dish(), Dish { turning_seconds: @turning[Int(station)] - 1 })
      seconds = List.filled_by(last_second, start => Held { station, start, end: start + 1 })
      seen = seconds.filter(held => @sees(craft, held)).map(held => held.slot().period)
      state.visibility.put((craft.name, station.dish()), Visibility {
        periods: periods.merged(seen),
      })
    }
  }
}

fn Model.expect_contacts(self, state: State) {
  expect state.bookings.size() == @plans.sum(plan => plan.held().size)
  for id, plan in @plans {
    contact = state.contact(plan.request.craft.name, stored_id(id))
    expect contact.pair.listening + [contact.pair.sending] == plan.held().map(held => held.slot())
    expect contact.pair.round_trip_seconds == plan.round_trip and contact.revision == plan.revision
  }
}

fn refit_both(edit model: Model, edit state: State, craft: Craft, figures: Figures) {
  (earlier, before, now) = (copy model, copy state, model.now)
  model.supply(craft, figures)
  spoiled =
    List.filled_by(model.plans.size, id => id).filter(id => model.is_spoiled(id, craft, figures))
  unplaced = model.refit(craft, spoiled)

  model.store_figures(edit state)
  affected = match figures {
    :blind(station, _, _) =>
      conflicts.out_of_sight(state, craft.name, station.dish(), conflicts.from_now(now))
    :trips(_) => conflicts.mistimed(state, craft.name, now)
  }

  refitted = refit.refit_all(edit state, affected, now) catch e {
    expect e.contacts.map(contact => contact.id) == unplaced.map(id => stored_id(id))
    earlier.expect_contacts(state)
    model = earlier
    state = before
    return
  }

  expect unplaced.is_empty()
  expect refitted.map(row => (row.id, row.moved))
    == spoiled.map(id => (stored_id(id), model.sending(id).start != earlier.sending(id).start))
  model.expect_contacts(state)

  var tx = saved_state.fake_tx("scheduler", Moment.from_seconds(now), scheduler_role)
  saved_state.run_rules(before, state, edit tx)
  expect tx.broken_rule is none
}

fn shorten_both(edit model: Model, edit state: State, id: Int, seconds: Brief) {
  craft = model.plans.get(id)?.request.craft else return
  state.planners.put((craft.name, "ann"), Planner { name: "ann" })
  before = copy state
  if model.shorten(id, seconds) {
    _ = state.shorten(craft.name, stored_id(id), seconds, model.now)
  } else {
    expect state.shorten(craft.name, stored_id(id), seconds, model.now) fails error.Error {
      status: 409,
      ..,
    }
  }

  model.expect_contacts(state)
  var tx = saved_state.fake_tx("ann", Moment.from_seconds(model.now), 0)
  saved_state.run_rules(before, state, edit tx)
  expect tx.broken_rule is none
}

// Each change comes before anything has begun, or at a drawn second, so the clock also goes back.
test "refits and shortenings agree with a plain model, and the store's rules accept them" (
  turning: [Brief; 3],
  trips: [Trips; 2],
  first_figures: [(Craft, Figures); 6],
  requests: [Request; 10],
  changes: [(Second?, Shortening?, Craft, Figures); 12],
) {
  var model = Model { turning, trips }, state = State()
  for (craft, figures) in first_figures { model.supply(craft, figures) }
  model.store_figures(edit state)
  for request in requests {
    starts = Period { start: request.first, end: request.first + request.slack + 1 }
    wanted = Wanted { starts, sending_seconds: request.seconds, overlap_seconds: request.overlap }
    _ = state.book(request.craft.name, stored_id(model.plans.size), wanted, model.now) catch _ {}
    model.book(request)
    model.expect_contacts(state)
  }

  for (now, shortening, craft, figures) in changes {
    model.now = now else -10
    if shortening is some(Shortening { id, seconds }) {
      shorten_both(edit model, edit state, id, seconds)
    }

    refit_both(edit model, edit state, craft, figures)
  }
}
