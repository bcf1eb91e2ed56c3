// The stored data. Every change to it has to pass the rules in rules.stet.
import server/saved_state { Tx }
import server/store
import ./agendas { Agenda, Booking }
import ./contact { BookingKey, Contact }
import ./network { Dish, DishId, Planner, RoundTrip, Spacecraft, TurningSeconds, Visibility }
import ./pairing { max_sending_seconds, Pair }
import ./periods { Period }
import ./rules

pub const scheduler_role = 1

pub data PlannerIndexes { member: store.Index<Text> }

pub PlannerIndexes is store.Indexes<(Text, Text), Planner> {
  fn add_keys(edit self, key: (Text, Text), _planner: Planner) { @member.add(key.1) }
}

pub data ContactIndexes { confirmed_by_end: store.Index<(Text, Int)> }

pub ContactIndexes is store.Indexes<(Text, Text), Contact> {
  fn add_keys(edit self, key: (Text, Text), contact: Contact) {
    if contact.status is :confirmed { @confirmed_by_end.add((key.0, contact.end())) }
  }
}

pub data BookingIndexes { contact: store.Index<Text>, station_by_start: store.Index<(Text, Int)> }

pub BookingIndexes is store.Indexes<BookingKey, Booking> {
  fn add_keys(edit self, key: BookingKey, booking: Booking) {
    (dish, start) = key
    @contact.add(booking.contact_id)
    @station_by_start.add((dish.station, start))
  }
}

pub type State {
  pub dishes: store.Table<DishId, Dish> = store.Table(),
  pub spacecraft: store.Table<Text, Spacecraft> = store.Table(),

  // By spacecraft and dish. A dish that never sees the spacecraft has no row.
  pub visibility: store.Table<(Text, DishId), Visibility> = store.Table(),

  // By spacecraft and member id.
  pub planners: store.Table<(Text, Text), Planner, store.InMemory, PlannerIndexes> = store.Table(),

  // By spacecraft and id.
  pub readonly contacts: store.Table<(Text, Text), Contact, store.InMemory, ContactIndexes> =
    store.Table(),

  // The sending and listening of each confirmed contact.
  pub readonly bookings: store.Table<BookingKey, Booking, store.InMemory, BookingIndexes> =
    store.Table(),
}

pub State is store.Tables

pub const database = saved_state.Database<State>.new()

pub State is saved_state.Stored {
  keeps_members = true

  fn rules(before: State, after: State, edit tx: Tx) { rules.enforce(before, after, edit tx) }
}

// ## Reading

pub fn State.has_station(self, station: Str) -> Bool {
  first = @dishes.all().from(DishId { station, name: "" }).limit(1).keys().first()
  first?.station == station
}

pub fn State.turning_seconds(self, dish: DishId) -> TurningSeconds {
  @dishes.get(dish)?.turning_seconds else panic("dishes are never removed")
}

pub fn State.round_trips(self, spacecraft: Str) -> List<RoundTrip> {
  @spacecraft.get(spacecraft)?.round_trips else panic("spacecraft are never removed")
}

pub fn State.visible_periods(self, spacecraft: Str, dish: DishId) -> List<Period> {
  if @visibility.get((spacecraft, dish)) is some(found) { found.periods } else { [] }
}

// Returns the dish's bookings that share a second with `range`, in order of their starts.
pub fn State.bookings_during(self, dish: DishId, range: Period) -> List<Booking> {
  nearby = @bookings.all().from((dish, range.start - max_sending_seconds)).before((dish, range.end))
  nearby.values().filter(booking => booking.period.end > range.start)
}

// Returns an agenda for each dish that ever sees the spacecraft. It's complete within `range`.
pub fn State.agendas(self, spacecraft: Str, range: Period, now: Int) -> List<Agenda> {
  @visibility.all().under(spacecraft).map(row => {
    (_, dish) = row.key()
    turning_seconds = @turning_seconds(dish)
    booked = @bookings_during(dish, range.widened(turning_seconds))
    Agenda { dish, spacecraft, now, turning_seconds, visible: row.value().periods, booked }
  })
}

// Counts the spacecraft's confirmed contacts whose reply hasn't been heard to its end.
pub fn State.count_unfinished(self, spacecraft: Str, now: Int) -> Int {
  @contacts.all_by(it => it.confirmed_by_end).under(spacecraft).after((spacecraft, now)).count()
}

// ## Changing contacts

pub fn State.confirm(edit self, spacecraft: Str, id: Str, pair: Pair) -> Contact {
  contact = Contact { pair, status: :confirmed }
  for (place, booking) in contact.bookings(spacecraft, id) { @bookings.insert(place, booking) }
  @contacts.insert((spacecraft, id), contact)
  contact
}

// Releasing a contact again does nothing, since its time may be someone else's by then.
pub fn State.release(edit self, spacecraft: Str, id: Str) -> Contact {
  var contact = @contacts.get((spacecraft, id)) else panic("the caller has found the contact")
  if contact.status is :released { return contact }
  for (place, _) in contact.bookings(spacecraft, id) { @bookings.remove(place) }
  contact.status = :released
  @contacts.put((spacecraft, id), contact)
  contact
}
