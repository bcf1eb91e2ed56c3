// Runs generated actions on the whole server, and compares it with a plain model that counts in
// whole hours. The model is written from the spec, and calls none of the server's code.
import time
import server/scenarios { hour, kill, move_clock, Reply, start, TestClient, wait }
import ./scenes {
  at_hour, midnight, put_dish, put_passes, put_round_trips, release, request_contact, shorten,
  with_network,
}

type Craft = juno | lucy
type Station = madrid | goldstone | canberra
type Hour = Int where 0 <= it <= 16
type FewHours = Int where 1 <= it <= 4

type Action =
  | book(Craft, Hour, FewHours)
  | release(FewHours)
  | shorten(FewHours, FewHours)
  | set_pass(Craft, Station, Hour, Hour)
  | set_turning(Station, Bool)
  | set_round_trip(Craft, FewHours)
  | let_time_pass(FewHours)
  | set_clock_back(Hour)
  | crash

// Each round books first, so that the other actions have contacts to meet.
type Rounds = List<(Craft, Hour, FewHours, Action)> where it.size <= 10

data Held { station: Station, start: Int, end: Int, craft: Craft, contact: Text, round_trip: Int }

// A dish pointed at `craft` from the hour `start` on. The end is in minutes, since a release comes
// a moment into its hour.
data Use { craft: Craft, start: Int, end_minute: Int }

// `now` is the hour that's under way. `passes` is by spacecraft, and then by station. `released` is
// each dish's uses for bookings that have since been released or dropped.
data Model {
  now: Int = -15,
  turning: [Int; 3] = [0; 3],
  round_trip: [Int; 2] = [6, 1],
  passes: [[(Int, Int); 3]; 2] = [[(0, 9), (8, 17), (16, 25)]; 2],
  held: List<Held> = [],
  released: [List<Use>; 3] = [[], [], []],
  replies: List<Reply> = [],
}

fn Model.sees(self, craft: Craft, station: Station, start: Int, end: Int) -> Bool {
  (rise, set) = @passes[Int(craft)][Int(station)]
  rise <= start and end <= set
}

fn Model.clashes(self, held: Held, craft: Craft, start: Int, end: Int) -> Bool {
  turn = if held.craft == craft { 0 } else { @turning[Int(held.station)] }
  start < held.end + turn and held.start < end + turn
}

// A use doesn't count while the clock is before it.
fn Model.released_uses(self, station: Station) -> List<Use> {
  @released[Int(station)].filter(use => use.start <= @now)
}

fn Model.turns_in_time(self, station: Station, use: Use, craft: Craft, start: Int) -> Bool {
  use.craft == craft or use.end_minute + @turning[Int(station)] * 60 <= start * 60
}

fn Model.is_free(self, craft: Craft, station: Station, start: Int, end: Int) -> Bool {
  start > @now + @turning[Int(station)]
    and @sees(craft, station, start, end)
    and @released_uses(station).all(use => @turns_in_time(station, use, craft, start))
    and not @held.any(held => held.station == station and @clashes(held, craft, start, end))
}

// Dishes overlap by an hour here.
fn Model.can_hear(self, craft: Craft, start: Int, end: Int) -> Bool {
  any until in start + 1..end + 1 {
    Station.all.any(station => @is_free(craft, station, start, until))
      and (until == end or (until - 1 > start and @can_hear(craft, until - 1, end)))
  }
}

fn Model.has_room(self, craft: Craft, start: Int, hours: Int) -> Bool {
  arrival = start + @round_trip[Int(craft)]
  Station.all.any(station => @is_free(craft, station, start, start + hours))
    and @can_hear(craft, arrival, arrival + hours)
}

// Returns the hour at which the station's dish stops being free, if it's wanted from `start` on.
fn Model.free_until(self, craft: Craft, station: Station, start: Int) -> Int {
  var end = start
  while @is_free(craft, station, start, end + 1) { end += 1 }
  end
}

fn Model.best_station(self, craft: Craft, start: Int) -> Station? {
  Station.all.min_by(station => (-@free_until(craft, station, start), station.name))
}

// Whether the station's dish has time to turn before each booking that's yet to begin. A released
// use can only stand in the way of a turning time that `is_longer` than it was.
fn Model.can_turn(self, station: Station, is_longer: Bool) -> Bool {
  here = @held.filter(held => held.station == station)
  released = @released_uses(station).reversed().max_by(use => use.end_minute)
  here.filter(held => held.start > @now).all(held => {
    booked = here.filter(other => other.start < held.start).max_by(other => other.end)
    if released is some(use) and (booked is not some(other) or other.end * 60 <= use.end_minute) {
      if is_longer and not @turns_in_time(station, use, held.craft, held.start) { return false }
      has_turned = use.craft == held.craft and booked is some(other) and other.end <= @now
      if has_turned { return true }
    }

    booked is not some(other)
      or other.craft == held.craft
      or not @clashes(other, held.craft, held.start, held.end)
  })
}

fn hour_at(reply: Reply, path: Str) -> Int {
  second = time.parse(reply.text_at(path))?.seconds() else panic("it's a time")
  expect (second - midnight) % 3_600 == 0
  (second - midnight) / 3_600
}

fn held_at(reply: Reply, path: Str, craft: Craft) -> Held {
  station = Station.from_name(reply.text_at("{path}.station")) else panic("it's a station")
  (start, end) = (hour_at(reply, "{path}.start"), hour_at(reply, "{path}.end"))
  round_trip = reply.int_at("round_trip_seconds") / 3_600
  Held { station, start, end, craft, contact: reply.text_at("id"), round_trip }
}

fn Model.book(edit self, planner: TestClient, craft: Craft, first: Int, hours: Int) {
  reply = request_contact(planner, craft.name, at_hour(first), hours * 3_600, overlap: 3_600)
  expect reply.status() == if @has_room(craft, first, hours) { 201 } else { 409 }
  if reply.status() != 201 { return }

  sending = held_at(reply, "sending", craft)
  legs = List.filled_by(reply.int_at("listening.size"), i => held_at(reply, "listening.{i}", craft))
  arrival = first + @round_trip[Int(craft)]
  expect sending.start == first and sending.end == first + hours
  expect legs[0].start == arrival and legs[legs.size - 1].end == arrival + hours
  for i in 1..legs.size {
    expect legs[i].start == legs[i - 1].end - 1 and legs[i].station != legs[i - 1].station
  }

  added = legs + [sending]
  expect added.all(held => @is_free(craft, held.station, held.start, held.end))
  expect added.all(held => @best_station(craft, held.start) == held.station)
  @held.append(added)
  @replies.push(reply)
}

fn Model.release(edit self, scheduler: TestClient, position: Int) {
  booked = @replies.get(position) else return
  own = @held.filter(held => held.contact == booked.text_at("id"))
  is_over = not own.is_empty() and own.all(held => held.end <= @now)
  expect release(scheduler, booked).status() == if is_over { 409 } else { 200 }
  if not is_over { @take_away(own) }
}

fn Model.shorten(edit self, planners: [TestClient], position: Int, hours: Int) {
  booked = @replies.get(position) else return
  craft = Craft.from_name(booked.text_at("spacecraft")) else panic("it's a spacecraft")
  status = shorten(planners[Int(craft)], booked, hours * 3_600).status()
  own = @held.filter(held => held.contact == booked.text_at("id"))
  sending = own.min_by(held => held.start) else {
    expect status == 409
    return
  }

  end = sending.start + hours
  expect status == if end == sending.end or @now < end < sending.end { 200 } else { 409 }
  if status != 200 { return }

  (legs, reply_end) = (own.filter(held => held != sending), end + sending.round_trip)
  @take_away(legs.filter(leg => legs.any(other => reply_end <= other.end < leg.end)))
  for edit held in @held {
    if own.has(held) {
      held.end = if held == sending { end } else { min(held.end, reply_end) }
    }
  }
}

fn Model.take_away(edit self, bookings: [Held]) {
  @held.retain(held => not bookings.has(held))
  for held in bookings.filter(held => held.start <= @now).sorted_by(held => held.start) {
    end_minute = min(held.end * 60, @now * 60 + 1)
    @released[Int(held.station)].push(Use { craft: held.craft, start: held.start, end_minute })
  }
}

// The scheduler's new figures, which are in `changed`, have to be accepted if and only if they
// work.
fn Model.adopt(edit self, take changed: Model, works: Bool, reply: Reply) {
  expect reply.status() == if works { 200 } else { 409 }
  if works { self = changed }
}

fn Model.set_turning(edit self, scheduler: TestClient, station: Station, hours: Int) -> Reply {
  var changed = copy self
  changed.turning[Int(station)] = hours
  reply = put_dish(scheduler, station.name, "main", hours * 3_600)
  @adopt(changed, changed.can_turn(station, hours > @turning[Int(station)]), reply)
  reply
}

fn Model.act(edit self, action: Action, scheduler: TestClient, planners: [TestClient]) {
  var changed = copy self
  match action {
    :book(craft, first, hours) => @book(planners[Int(craft)], craft, first, hours)
    :release(number) => @release(scheduler, number - 1)
    :shorten(number, hours) => @shorten(planners, number - 1, hours)
    :set_pass(craft, station, rise, hours) => {
      changed.passes[Int(craft)][Int(station)] = (rise, rise + hours + 1)
      reply = put_passes(scheduler, craft.name, "{station.name}/main", [(rise, rise + hours + 1)])
      works = @held.all(held => {
        (held.craft, held.station) != (craft, station)
          or held.end <= @now
          or changed.sees(craft, station, held.start, held.end)
      })

      @adopt(changed, works, reply)
    }
    :set_turning(station, is_slow) => {
      _ = @set_turning(scheduler, station, if is_slow { 1 } else { 0 })
    }
    :set_round_trip(craft, hours) => {
      changed.round_trip[Int(craft)] = hours
      reply = put_round_trips(scheduler, craft.name, [(0, 48, hours * 3_600)])
      works = @held.all(held => held.craft != craft or held.end <= @now or held.round_trip == hours)
      @adopt(changed, works, reply)
    }
    :let_time_pass(hours) => {
      until = max(@now, -1) + hours
      wait((until - @now) * hour)
      @now = until
    }
    :set_clock_back(hours) => if @now - hours >= -14 {
      move_clock(-hours * hour)
      @now -= hours
    }
    :crash => {
      kill()
      start([])
    }
  }
}

fn Model.expect_schedules(self, client: TestClient) {
  for station in Station.all {
    shown = client.get("/stations/{station.name}/schedule?from={at_hour(0)}")
    listed = List.filled_by(shown.int_at("bookings.size"), i => {
      row = "bookings.{i}"
      (hour_at(shown, "{row}.start"), hour_at(shown, "{row}.end"), shown.text_at("{row}.contact"))
    })

    here = @held.filter(held => held.station == station)
    expect listed == here.map(held => (held.start, held.end, held.contact)).sorted()
  }
}

test "the server agrees with a plain model" (rounds: Rounds) with scenarios {
  set_time_limit(120s)
  with_network((scenes.Network { scheduler, ann, bo }) => {
    var model = Model {}
    for station in Station.all {
      model.act(:set_turning(station, station == :madrid), scheduler, [])
    }

    for (craft, first, hours, other) in rounds {
      for action in [Action.book(craft, first, hours), other] {
        model.act(action, scheduler, [ann, bo])
        model.expect_schedules(scheduler)
      }
    }
  })
}

// ## Turning times, while contacts begin and are released

type Morning = Int where 0 <= it <= 7
type Turn = Int where 0 <= it <= 5

// Releases the contacts that a refusal names, after which the figure has to be accepted.
fn Model.insist_on_turning(edit self, scheduler: TestClient, hours: Int) {
  reply = @set_turning(scheduler, :madrid, hours)
  if reply.status() == 200 { return }

  for i in 0..reply.int_at("contacts.size") {
    @release(scheduler, @position_of(reply.text_at("contacts.{i}.id")))
  }

  expect @set_turning(scheduler, :madrid, hours).status() == 200
}

fn Model.position_of(self, contact: Str) -> Int {
  @replies.find_where(booked => booked.text_at("id") == contact) else panic("it was booked")
}

// Madrid's morning is filled first. Each round then lets an hour or two pass, and tries a turning
// time before and after it releases the contact that began there last.
test "a turning time is accepted just when it fits after what the dish last pointed at" (
  contacts: [(Craft, Morning); 8],
  rounds: [(Bool, Turn, Turn, Bool); 4],
) with scenarios {
  set_time_limit(120s)
  with_network((scenes.Network { scheduler, ann, bo }) => {
    var model = Model {}
    for station in Station.all { _ = model.set_turning(scheduler, station, 0) }
    for (craft, first) in contacts { model.act(:book(craft, first, 1), scheduler, [ann, bo]) }

    for (waits_longer, first_turn, second_turn, insists) in rounds {
      model.act(:let_time_pass(if waits_longer { 2 } else { 1 }), scheduler, [])
      _ = model.set_turning(scheduler, :madrid, first_turn)

      begun = model.held.filter(held => held.station == :madrid and held.start <= model.now)
      if begun.max_by(held => held.start) is some(last) {
        model.release(scheduler, model.position_of(last.contact))
      }

      // The figure that's in force is never refused.
      in_force = model.turning[Int(Station.madrid)]
      expect model.set_turning(scheduler, :madrid, in_force).status() == 200
      if insists {
        model.insist_on_turning(scheduler, second_turn)
      } else {
        _ = model.set_turning(scheduler, :madrid, second_turn)
      }
    }
  })
}

// ## Released uses, while the clock goes back and forth

fn Model.set_clock(edit self, now: Int) {
  move_clock((now - @now) * hour)
  @now = now
}

// Each round releases a contact that has begun. It then sets the clock to before that use, into it
// or past it, and asks for each hour of the morning until it gets one.
test "a dish turns from every released use that has begun, wherever the clock is set" (
  rounds: [(Craft, Morning, FewHours, Morning, Craft, Bool); 4],
) with scenarios {
  set_time_limit(120s)
  with_network((scenes.Network { scheduler, ann, bo }) => {
    var model = Model {}
    for station in Station.all { _ = model.set_turning(scheduler, station, 0) }
    for (craft, first, hours, set_to, next_craft, is_slow) in rounds {
      position = model.replies.size
      model.set_clock(-2)
      model.act(:book(craft, first, hours), scheduler, [ann, bo])
      model.set_clock(first + hours)
      model.release(scheduler, position)

      model.set_clock(set_to)
      for start in 0..9 {
        if model.replies.size > position + 1 { break }
        model.act(:book(next_craft, start, 1), scheduler, [ann, bo])
      }

      model.set_clock(first)
      model.act(:set_turning(:madrid, is_slow), scheduler, [])
    }
  })
}
