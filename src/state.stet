// The stored data, and the rules that every change to it has to pass.
import server/saved_state { Tx }
import server/store
import ./agendas { Agenda, Booking, Slot }
import ./contact { BookingKey, Contact }
import ./network { Dish, DishId, Planner, RoundTrip, Spacecraft, TurningSeconds, Visibility }
import ./pairing { max_sending_seconds, Pair }
import ./periods { Period }
import ./rules

pub const scheduler_role = 1

pub data PlannerIndexes { member: store.Index<Text> }

pub PlannerIndexes is store.Indexes<(Text, Text), Planner> {
  fn add_keys(edit self, key: (Text, Text), _planner: Planner) { @member.add(key.1) }
}

pub data ContactIndexes { confirmed_by_end: store.Index<(Text, Int)> }

pub ContactIndexes is store.Indexes<(Text, Text), Contact> {
  fn add_keys(edit self, key: (Text, Text), contact: Contact) {
    if contact.status is :confirmed { @confirmed_by_end.add((key.0, contact.end())) }
  }
}

pub data BookingIndexes { contact: store.Index<Text>, station_by_start: store.Index<(Text, Int)> }

pub BookingIndexes is store.Indexes<BookingKey, Booking> {
  fn add_keys(edit self, key: BookingKey, booking: Booking) {
    (dish, start) = key
    @contact.add(booking.contact_id)
    @station_by_start.add((dish.station, start))
  }
}

pub type State {
  pub dishes: store.Table<DishId, Dish> = store.Table(),
  pub spacecraft: store.Table<Text, Spacecraft> = store.Table(),

  // By spacecraft and dish. A dish that never sees the spacecraft has no row.
  pub visibility: store.Table<(Text, DishId), Visibility> = store.Table(),

  // By spacecraft and member id.
  pub planners: store.Table<(Text, Text), Planner, store.InMemory, PlannerIndexes> = store.Table(),

  // By spacecraft and id.
  pub readonly contacts: store.Table<(Text, Text), Contact, store.InMemory, ContactIndexes> =
    store.Table(),

  // The sending and listening of each confirmed contact.
  pub readonly bookings: store.Table<BookingKey, Booking, store.InMemory, BookingIndexes> =
    store.Table(),
}

pub State is store.Tables

pub const database = saved_state.Database<State>.new()

pub State is saved_state.Stored {
  keeps_members = true

  // The routes refuse a bad request themselves. These rules are for the day that one has a bug.
  fn rules(before: State, after: State, edit tx: Tx) {
    // A new table won't compile until it's listed here.
    State { dishes, spacecraft, visibility, planners, contacts, bookings: _ } = after
    (is_scheduler, now) = (tx.role >= scheduler_role, tx.now.seconds())

    same_network = dishes.all_changes(before.dishes, (_, _, _) => false)
      and spacecraft.all_changes(before.spacecraft, (_, _, _) => false)
      and visibility.all_changes(before.visibility, (_, _, _) => false)
      and planners.all_changes(before.planners, (_, _, _) => false)
    kept_network =
      tx.keeps_rule("only the scheduler changes the network", is_scheduler or same_network)
    proved require kept_network

    by_planner = contacts.all_changes(before.contacts, ((name, _), earlier, _) => {
      before.planners.has((name, tx.user_id)) or (is_scheduler and earlier is not none)
    })

    kept_by_planner = tx.keeps_rule("only a spacecraft's planners book for it", by_planner)
    proved require kept_by_planner

    only_released = contacts.all_changes(before.contacts, (_, earlier, later) => {
      match earlier {
        none => later?.status == :confirmed
        some(contact) => later == some(Contact { ..contact, status: :released })
      }
    })

    kept_only_released =
      tx.keeps_rule("a contact is never moved or removed, only released", only_released)
    proved require kept_only_released

    tx.guard_rule(
      "sending and listening are confirmed or released together",
      rules.is_whole(before, after),
    )

    // A new contact can break each of these, and so can a new figure from the scheduler.
    tx.guard_rule(
      "a dish is booked only while it can see the spacecraft",
      rules.is_in_sight(before, after, now),
    )
    tx.guard_rule(
      "a dish has one contact at a time, and time to turn",
      rules.has_room(before, after, now),
    )
    tx.guard_rule(
      "a contact has the round trip that was supplied",
      rules.is_on_time(before, after, now),
    )
  }
}

// ## Reading

pub fn State.has_station(self, station: Str) -> Bool {
  first = @dishes.all().from(DishId { station, name: "" }).limit(1).keys().first()
  first?.station == station
}

pub fn State.turning_seconds(self, dish: DishId) -> TurningSeconds {
  @dishes.get(dish)?.turning_seconds else panic("dishes are never removed")
}

pub fn State.round_trips(self, spacecraft: Str) -> List<RoundTrip> {
  @spacecraft.get(spacecraft)?.round_trips else panic("spacecraft are never removed")
}

pub fn State.visible_periods(self, spacecraft: Str, dish: DishId) -> List<Period> {
  if @visibility.get((spacecraft, dish)) is some(found) { found.periods } else { [] }
}

// Returns the dish's bookings that share a second with `range`, in order of their starts.
pub fn State.bookings_during(self, dish: DishId, range: Period) -> List<Booking> {
  nearby = @bookings.all().from((dish, range.start - max_sending_seconds)).before((dish, range.end))
  nearby.values().filter(booking => booking.period.end > range.start)
}

// Returns an agenda for each dish that ever sees the spacecraft. It's complete within `range`, and
// for as long after that as the dish stays free.
pub fn State.agendas(self, spacecraft: Str, range: Period, now: Int) -> List<Agenda> {
  @visibility.all().under(spacecraft).map(row => {
    (_, dish) = row.key()
    turning_seconds = @turning_seconds(dish)
    nearby = range.widened(turning_seconds)

    // Only the first booking after those matters, as any turn for a later one comes after it.
    next = @bookings.all().under(dish).from((dish, nearby.end)).limit(1).values()
    booked = @bookings_during(dish, nearby) + next
    visible = row.value().periods.filter(pass => pass.start < range.end)
    Agenda { dish, spacecraft, now, turning_seconds, visible, booked }
  })
}

// Counts the spacecraft's confirmed contacts whose reply hasn't been heard to its end.
pub fn State.count_unfinished(self, spacecraft: Str, now: Int) -> Int {
  @contacts.all_by(it => it.confirmed_by_end).under(spacecraft).after((spacecraft, now)).count()
}

// ## Changing contacts

spec fn State.holds(self, slot: Slot, id: Str) -> Bool {
  @bookings.row((slot.dish, slot.period.start)) is some(booking)
    and booking.period == slot.period
    and booking.contact_id == id
}

pub fn State.confirm(edit self, spacecraft: Str, id: Str, pair: Pair) -> Contact {
  claim @holds(pair.sending, id) and every leg in pair.listening { @holds(leg, id) }

  contact = Contact { pair, status: :confirmed }
  rows = contact.bookings(spacecraft, id)
  for done, (place, booking) in rows {
    invariant every i in 0..done { @bookings.row(rows[i].0) == some(rows[i].1) }

    @bookings.insert(place, booking)
  }

  @contacts.insert((spacecraft, id), contact)
  contact
}

// Releasing a contact again does nothing, since its time may be someone else's by then.
pub fn State.release(edit self, spacecraft: Str, id: Str) -> Contact {
  claim result.status is :released and @contacts.row((spacecraft, id)) == some(result)
  claim if (old @contacts).row((spacecraft, id)) is some(Contact { pair, status: :confirmed }) {
    not @holds(pair.sending, id) and every leg in pair.listening { not @holds(leg, id) }
  }

  var contact = @contacts.get((spacecraft, id)) else panic("the caller has found the contact")
  if contact.status is :released { return contact }

  for (place, _) in contact.bookings(spacecraft, id) { @bookings.remove(place) }
  contact.status = :released
  @contacts.put((spacecraft, id), contact)
  contact
}
