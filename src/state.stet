// The store's tables, and lookups of their rows. The rest of the module is in these parts.
part state/bookings, state/changes, state/free_time, state/released_uses, state/rules, proofs/state

import server/saved_state { Tx }
import server/store
import ./agendas { Agenda, Booking, Slot }
import ./contact { BookingKey, Contact }
import ./guards
import ./handover
import ./network { Dish, DishId, Planner, RoundTrip, Spacecraft, TurningSeconds, Visibility }
import ./pairing { max_sending_seconds, Pair, SendingSeconds, Wanted }
import ./periods { includes, is_inside_any, Period }
import ./search
import ./valid {
  are_bookings_findable, books_only_free_time, forgets_no_use, invents_no_use, is_searchable,
  is_valid, keeps_what_has_begun, only_shortens, refits_only_spoiled, uses_supplied_round_trips,
}

pub const scheduler_role = 1

pub data PlannerIndexes { member: store.Index<Text> }

pub PlannerIndexes is store.Indexes<(Text, Text), Planner> {
  fn add_keys(edit self, key: (Text, Text), _planner: Planner) { @member.add(key.1) }
}

pub data ContactIndexes { confirmed_by_end: store.Index<(Text, Int)> }

pub ContactIndexes is store.Indexes<(Text, Text), Contact> {
  fn add_keys(edit self, key: (Text, Text), contact: Contact) {
    if contact.status is :confirmed { @confirmed_by_end.add((key.0, contact.end())) }
  }
}

pub type State {
  pub dishes: store.Table<DishId, Dish> = store.Table(),
  pub spacecraft: store.Table<Text, Spacecraft> = store.Table(),

  // By spacecraft and dish. A dish that never sees the spacecraft has no row.
  pub visibility: store.Table<(Text, DishId), Visibility> = store.Table(),

  // By spacecraft and member id.
  pub planners: store.Table<(Text, Text), Planner, store.InMemory, PlannerIndexes> = store.Table(),

  // By spacecraft and id.
  pub readonly contacts: store.Table<(Text, Text), Contact, store.InMemory, ContactIndexes> =
    store.Table(),

  // The sending and listening of each confirmed contact.
  pub readonly bookings: store.Table<BookingKey, Booking, store.InMemory, BookingIndexes> =
    store.Table(),

  // What each dish had done for bookings that were then taken away (state/released_uses.stet).
  pub readonly released_uses: store.Table<UseKey, Booking, store.InMemory, UseIndexes> =
    store.Table(),
}

pub State is store.Tables { released_uses as store.key_version(2, by: first_use_key) }

pub fn State.new() -> State { State {} }

pub proof fn new_state_is_valid() { claim is_valid(State {}) }

pub const database = saved_state.Database<State>.new()

// ## Reading

pub fn State.has_station(self, station: Str) -> Bool {
  first = @dishes.all().from(DishId { station, name: "" }).limit(1).keys().first()
  first?.station == station
}

pub fn State.turning_seconds(self, dish: DishId) -> TurningSeconds {
  @dishes.get(dish)?.turning_seconds else panic("dishes are never removed")
}

pub fn State.round_trips(self, spacecraft: Str) -> List<RoundTrip> {
  @spacecraft.get(spacecraft)?.round_trips else panic("spacecraft are never removed")
}

pub fn State.contact(self, spacecraft: Str, id: Str) -> Contact {
  @contacts.get((spacecraft, id)) else panic("the caller has found the contact")
}

pub fn State.visible_periods(self, spacecraft: Str, dish: DishId) -> List<Period> {
  if @visibility.get((spacecraft, dish)) is some(found) { found.periods } else { [] }
}

// Counts the spacecraft's confirmed contacts whose reply hasn't been heard to its end.
pub fn State.count_unfinished(self, spacecraft: Str, now: Int) -> Int {
  @contacts.all_by(it => it.confirmed_by_end).under(spacecraft).after((spacecraft, now)).count()
}
