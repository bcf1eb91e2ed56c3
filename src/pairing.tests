import ./agendas { Booking }
import ./network { DishId }

fn period(start: Int, end: Int) -> Period { Period { start, end } }

fn slot(name: Str, start: Int, end: Int) -> Slot {
  Slot { dish: DishId { station: "s", name }, period: period(start, end) }
}

fn agenda(name: Str, visible: List<Period>, booked: List<Booking> = []) -> Agenda {
  dish = DishId { station: "s", name }
  Agenda { dish, spacecraft: "juno", turns_from: -99, turning_seconds: 2, visible, booked }
}

fn any_time(sending_seconds: SendingSeconds) -> Wanted {
  Wanted { starts: period(0, 1_000), sending_seconds, overlap_seconds: 5 }
}

fn always_taking(seconds: RoundTripSeconds) -> List<RoundTrip> {
  [RoundTrip { period: period(0, 1_000), seconds }]
}

test "sending waits until another dish can hear the reply" {
  agendas = [agenda("a", [period(0, 50)]), agenda("b", [period(120, 200)])]
  pair = earliest_pair(any_time(30), always_taking(100), agendas) else panic("it fits")
  expect pair.sending == slot("a", 20, 50) and pair.listening == [slot("b", 120, 150)]
  expect earliest_pair(any_time(31), always_taking(100), agendas) is none
}

test "a given sending is paired with listening, though its own dish is no longer free" {
  agendas = [agenda("b", [period(100, 120)]), agenda("c", [period(115, 131)])]
  pair = with_sending(slot("a", 0, 30), 101, 5, agendas) else panic("it can be heard")
  expect pair.sending == slot("a", 0, 30)
  expect pair.listening == [slot("b", 101, 120), slot("c", 115, 131)]
  expect with_sending(slot("a", 0, 30), each(99, 102), 5, agendas) is none
  expect with_sending(slot("a", 0, 30), 101, 6, agendas) is none
}

test "one dish sends and listens at once if the round trip is short" {
  pair = earliest_pair(any_time(30), always_taking(3), [agenda("a", [period(0, 50)])])
    else panic("it fits")
  expect pair.sending == slot("a", 0, 30) and pair.listening == [slot("a", 3, 33)]
}

test "sending doesn't run across a change of round trip, or where none is supplied" {
  round_trips = [
    RoundTrip { period: period(0, 29), seconds: 100 },
    RoundTrip { period: period(40, 70), seconds: 101 },
  ]

  pair =
    earliest_pair(any_time(30), round_trips, [agenda("a", [period(0, 500)])]) else panic("it fits")
  expect pair.sending == slot("a", 40, 70) and pair.listening == [slot("a", 141, 171)]
  expect earliest_pair(any_time(30), [], [agenda("a", [period(0, 500)])]) is none
}

// ## Against a search that tries every second

type Second = Int where 0 <= it <= 30
type Length = Int where 1 <= it <= 14
type Brief = Int where 1 <= it <= 4
data SmallDish { passes: [(Second, Length); 3], booked: (Second, Brief, Bool)?, turn: Brief }

fn SmallDish.is_free(self, second: Int) -> Bool {
  if @booked is some((start, length, is_juno)) {
    turn = if is_juno { 0 } else { @turn }
    if start - turn <= second < start + length + turn { return false }
  }

  @passes.any(((start, length)) => start <= second < start + length)
}

fn SmallDish.is_free_during(self, start: Int, end: Int) -> Bool {
  every second in start..end { @is_free(second) }
}

// Returns the fewest legs in which the dishes can hear the seconds from `start` to `end`, with a
// handover at any second, or none if they can't.
fn fewest_legs(dishes: [SmallDish], start: Int, end: Int, overlap: Int) -> Int? {
  var legs_before = Map.of_pairs([(start, 0)]), totals = List<Int>()
  for from in start..end {
    count = (legs_before.get(from) else continue) + 1
    for until in from + 1..=end {
      if not dishes.any(dish => dish.is_free_during(from, until)) { continue }
      if until == end { totals.push(count) }
      legs_before[until - overlap] = min(count, legs_before.get(until - overlap) else count)
    }
  }

  totals.min()
}

fn SmallDish.agenda(self, name: Str) -> Agenda {
  var booked = List<Booking>()
  if @booked is some((start, length, is_juno)) {
    spacecraft = if is_juno { "juno" } else { "lucy" }
    span = period(start, start + length)
    booked.push(Booking { period: span, activity: :listening, spacecraft, contact_id: "c" })
  }

  visible = @passes.map(((start, length)) => period(start, start + length))
  Agenda { ..agenda(name, visible, booked), turning_seconds: @turn }
}

test "the pair is the earliest that fits, in the fewest legs, and is none only if none fits" (
  dishes: [SmallDish; 4],
  first: Brief,
  spread: Second,
  seconds: Length,
  overlap: Brief,
  change: Length,
  trips: (Length, Length),
) {
  expected = List.filled_by(spread + 1, i => first + i).first_where(start => {
    arrival = start + if start < change { trips.0 } else { trips.1 }
    not start < change < start + seconds
      and dishes.any(dish => dish.is_free_during(start, start + seconds))
      and fewest_legs(dishes, arrival, arrival + seconds, overlap) is not none
  })

  round_trips = [
    RoundTrip { period: period(0, change), seconds: trips.0 },
    RoundTrip { period: period(change, 100), seconds: trips.1 },
  ]

  starts = period(first, first + spread + 1)
  wanted = Wanted { starts, sending_seconds: seconds, overlap_seconds: overlap }
  agendas = List.filled_by(dishes.size, i => dishes[i].agenda("{i}"))
  pair = earliest_pair(wanted, round_trips, agendas)
  expect pair?.sending.period.start == expected
  if pair is some(Pair { listening, .. }) {
    expect every i in 1..listening.size { listening[i].dish != listening[i - 1].dish }
    arrival = listening[0].period.start
    expect fewest_legs(dishes, arrival, arrival + seconds, overlap) == listening.size
  }
}
