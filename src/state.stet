// The stored data, and the rules that every change to it has to pass.
import server/saved_state { Tx }
import server/store
import ./agendas { Agenda, Booking }
import ./conflicts
import ./contact { BookingKey, Contact, Status }
import ./network { Dish, DishId, Planner, RoundTrip, Spacecraft, TurningSeconds, Visibility }
import ./pairing { max_sending_seconds, Pair }
import ./periods { Period }

pub const scheduler_role = 1

pub data PlannerIndexes { member: store.Index<Text> }

pub PlannerIndexes is store.Indexes<(Text, Text), Planner> {
  fn add_keys(edit self, key: (Text, Text), _planner: Planner) { @member.add(key.1) }
}

pub data ContactIndexes { confirmed_by_end: store.Index<(Text, Int)> }

pub ContactIndexes is store.Indexes<(Text, Text), Contact> {
  fn add_keys(edit self, key: (Text, Text), contact: Contact) {
    if contact.status is :confirmed { @confirmed_by_end.add((key.0, contact.end())) }
  }
}

pub data BookingIndexes { contact: store.Index<Text>, station_by_start: store.Index<(Text, Int)> }

pub BookingIndexes is store.Indexes<BookingKey, Booking> {
  fn add_keys(edit self, key: BookingKey, booking: Booking) {
    (dish, start) = key
    @contact.add(booking.contact_id)
    @station_by_start.add((dish.station, start))
  }
}

pub type State {
  pub dishes: store.Table<DishId, Dish> = store.Table(),
  pub spacecraft: store.Table<Text, Spacecraft> = store.Table(),

  // By spacecraft and dish. A dish that never sees the spacecraft has no row.
  pub visibility: store.Table<(Text, DishId), Visibility> = store.Table(),

  // By spacecraft and member id.
  pub planners: store.Table<(Text, Text), Planner, store.InMemory, PlannerIndexes> = store.Table(),

  // By spacecraft and id.
  pub readonly contacts: store.Table<(Text, Text), Contact, store.InMemory, ContactIndexes> =
    store.Table(),

  // The sending and listening of each confirmed contact.
  pub readonly bookings: store.Table<BookingKey, Booking, store.InMemory, BookingIndexes> =
    store.Table(),
}

pub State is store.Tables

pub const database = saved_state.Database<State>.new()

pub State is saved_state.Stored {
  keeps_members = true

  // The routes refuse a bad request themselves. These rules are for the day that one has a bug.
  fn rules(before: State, after: State, edit tx: Tx) {
    // A new table won't compile until it's listed here.
    State { dishes, spacecraft, visibility, planners, contacts, bookings } = after

    same_network = dishes.all_changes(before.dishes, (_, _, _) => false)
      and spacecraft.all_changes(before.spacecraft, (_, _, _) => false)
      and visibility.all_changes(before.visibility, (_, _, _) => false)
      and planners.all_changes(before.planners, (_, _, _) => false)
    tx.guard_rule(
      "only the scheduler changes the network",
      tx.role >= scheduler_role or same_network,
    )

    by_planner = contacts.all_changes(before.contacts, ((name, _), earlier, _) => {
      before.planners.has((name, tx.user_id)) or (tx.role >= scheduler_role and earlier is not none)
    })

    tx.guard_rule("only a spacecraft's planners book for it", by_planner)

    only_released = contacts.all_changes(before.contacts, (_, earlier, later) => {
      match earlier {
        none => later?.status == :confirmed
        some(contact) => later == some(Contact { ..contact, status: :released })
      }
    })

    tx.guard_rule("a contact is never moved or removed, only released", only_released)

    // A booking only changes along with its contact's status, and then all of them are checked.
    together = contacts.all_changes(before.contacts, (key, _, contact) => {
      contact is some(saved) and after.has_just_its_bookings(key, saved)
    })
      and bookings.all_changes(before.bookings, (_, removed, added) => {
        [removed, added].all(
          row => row is not some(booking) or after.status_of(booking) != before.status_of(booking)
        )
      })

    tx.guard_rule("sending and listening are confirmed or released together", together)

    // A new contact can break each of the rest, and so can a new figure from the scheduler.
    now = tx.now.seconds()
    in_sight = all_dishes_used(before, after, (name, dish, span) => {
      conflicts.out_of_sight(after, name, dish, span).is_empty()
    })
      and visibility.all_changes(before.visibility, ((name, dish), _, _) => {
        conflicts.out_of_sight(after, name, dish, conflicts.from_now(now)).is_empty()
      })

    tx.guard_rule("a dish is booked only while it can see the spacecraft", in_sight)

    has_room = all_dishes_used(before, after, (_, dish, span) => {
      conflicts.crowded(after, dish, span, now).is_empty()
    })
      and dishes.all_changes(before.dishes, (dish, _, _) => {
        conflicts.crowded(after, dish, conflicts.from_now(now), now).is_empty()
      })

    tx.guard_rule("a dish has one contact at a time, and time to turn", has_room)

    on_time = contacts.all_changes(before.contacts, ((name, _), _, later) => {
      later is not some(Contact { pair, status: :confirmed })
        or pair.agrees_with(after.round_trips(name))
    })
      and spacecraft.all_changes(before.spacecraft, (name, _, _) => {
        conflicts.mistimed(after, name, now).is_empty()
      })

    tx.guard_rule("a contact has the round trip that was supplied", on_time)
  }
}

// Tests each dish of each newly confirmed contact, given its spacecraft and its time from first to
// last.
fn all_dishes_used(before: State, after: State, rule: fn(Str, DishId, Period) -> Bool) -> Bool {
  after.contacts.all_changes(before.contacts, ((name, _), _, later) => {
    contact = later else return true
    span = Period { start: contact.pair.sending.period.start, end: contact.end() }
    contact.status is :released or contact.dishes().all(dish => rule(name, dish, span))
  })
}

fn State.status_of(self, booking: Booking) -> Status? {
  @contacts.read((booking.spacecraft, booking.contact_id), contact => contact.status)
}

fn State.has_just_its_bookings(self, key: (Text, Text), contact: Contact) -> Bool {
  (spacecraft, id) = key
  expected = if contact.status is :confirmed { contact.bookings(spacecraft, id) } else { [] }
  @bookings.count_by(it => it.contact, id) == expected.size
    and expected.all(((place, booking)) => @bookings.get(place) == some(booking))
}

// ## Reading

pub fn State.has_station(self, station: Str) -> Bool {
  first = @dishes.all().from(DishId { station, name: "" }).limit(1).keys().first()
  first?.station == station
}

pub fn State.turning_seconds(self, dish: DishId) -> TurningSeconds {
  @dishes.get(dish)?.turning_seconds else panic("dishes are never removed")
}

pub fn State.round_trips(self, spacecraft: Str) -> List<RoundTrip> {
  @spacecraft.get(spacecraft)?.round_trips else panic("spacecraft are never removed")
}

pub fn State.visible_periods(self, spacecraft: Str, dish: DishId) -> List<Period> {
  if @visibility.get((spacecraft, dish)) is some(found) { found.periods } else { [] }
}

// Returns the dish's bookings that share a second with `range`, in order of their starts.
pub fn State.bookings_during(self, dish: DishId, range: Period) -> List<Booking> {
  nearby = @bookings.all().from((dish, range.start - max_sending_seconds)).before((dish, range.end))
  nearby.values().filter(booking => booking.period.end > range.start)
}

// Returns an agenda for each dish that ever sees the spacecraft. It's complete within `range`.
pub fn State.agendas(self, spacecraft: Str, range: Period, now: Int) -> List<Agenda> {
  @visibility.all().under(spacecraft).map(row => {
    (_, dish) = row.key()
    turning_seconds = @turning_seconds(dish)
    booked = @bookings_during(dish, range.widened(turning_seconds))
    Agenda { dish, spacecraft, now, turning_seconds, visible: row.value().periods, booked }
  })
}

// Counts the spacecraft's confirmed contacts whose reply hasn't been heard to its end.
pub fn State.count_unfinished(self, spacecraft: Str, now: Int) -> Int {
  @contacts.all_by(it => it.confirmed_by_end).under(spacecraft).after((spacecraft, now)).count()
}

// ## Changing contacts

pub fn State.confirm(edit self, spacecraft: Str, id: Str, pair: Pair) -> Contact {
  contact = Contact { pair, status: :confirmed }
  for (place, booking) in contact.bookings(spacecraft, id) { @bookings.insert(place, booking) }
  @contacts.insert((spacecraft, id), contact)
  contact
}

// Releasing a contact again does nothing, since its time may be someone else's by then.
pub fn State.release(edit self, spacecraft: Str, id: Str) -> Contact {
  var contact = @contacts.get((spacecraft, id)) else panic("the caller has found the contact")
  if contact.status is :released { return contact }
  for (place, _) in contact.bookings(spacecraft, id) { @bookings.remove(place) }
  contact.status = :released
  @contacts.put((spacecraft, id), contact)
  contact
}
