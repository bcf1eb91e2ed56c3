// The stored data, and the rules that every change to it has to pass.
part state/bookings, state/changes, state/free_time, state/released_uses, proofs/state

import server/saved_state { Tx }
import server/store
import ./agendas { Agenda, Booking, Slot }
import ./contact { BookingKey, Contact }
import ./guards
import ./handover
import ./network { Dish, DishId, Planner, RoundTrip, Spacecraft, TurningSeconds, Visibility }
import ./pairing { max_sending_seconds, Pair, SendingSeconds, Wanted }
import ./periods { includes, is_inside_any, Period }
import ./search
import ./valid {
  are_bookings_findable, books_only_free_time, forgets_no_use, invents_no_use, is_searchable,
  is_valid, keeps_what_has_begun, only_shortens, refits_only_spoiled, uses_supplied_round_trips,
}

pub const scheduler_role = 1

pub data PlannerIndexes { member: store.Index<Text> }

pub PlannerIndexes is store.Indexes<(Text, Text), Planner> {
  fn add_keys(edit self, key: (Text, Text), _planner: Planner) { @member.add(key.1) }
}

pub data ContactIndexes { confirmed_by_end: store.Index<(Text, Int)> }

pub ContactIndexes is store.Indexes<(Text, Text), Contact> {
  fn add_keys(edit self, key: (Text, Text), contact: Contact) {
    if contact.status is :confirmed { @confirmed_by_end.add((key.0, contact.end())) }
  }
}

pub type State {
  pub dishes: store.Table<DishId, Dish> = store.Table(),
  pub spacecraft: store.Table<Text, Spacecraft> = store.Table(),

  // By spacecraft and dish. A dish that never sees the spacecraft has no row.
  pub visibility: store.Table<(Text, DishId), Visibility> = store.Table(),

  // By spacecraft and member id.
  pub planners: store.Table<(Text, Text), Planner, store.InMemory, PlannerIndexes> = store.Table(),

  // By spacecraft and id.
  pub readonly contacts: store.Table<(Text, Text), Contact, store.InMemory, ContactIndexes> =
    store.Table(),

  // The sending and listening of each confirmed contact.
  pub readonly bookings: store.Table<BookingKey, Booking, store.InMemory, BookingIndexes> =
    store.Table(),

  // What each dish had done for bookings that were then taken away (state/released_uses.stet).
  pub readonly released_uses: store.Table<UseKey, Booking, store.InMemory, UseIndexes> =
    store.Table(),
}

pub State is store.Tables { released_uses as store.key_version(2, by: first_use_key) }

pub fn State.new() -> State { State {} }

pub proof fn new_state_is_valid() { claim is_valid(State {}) }

pub const database = saved_state.Database<State>.new()

pub State is saved_state.Stored {
  keeps_members = true

  // The routes refuse a bad request themselves. These rules are for the day that one has a bug.
  fn rules(before: State, after: State, edit tx: Tx) {
    // A new table won't compile until it's listed here.
    State { dishes, spacecraft, visibility, planners, contacts, bookings: _, released_uses: _ } =
      after
    (is_scheduler, now) = (tx.role >= scheduler_role, tx.now.seconds())

    same_network = dishes.all_changes(before.dishes, (_, _, _) => false)
      and spacecraft.all_changes(before.spacecraft, (_, _, _) => false)
      and visibility.all_changes(before.visibility, (_, _, _) => false)
      and planners.all_changes(before.planners, (_, _, _) => false)
    kept_network =
      tx.keeps_rule("only the scheduler changes the network", is_scheduler or same_network)
    proved require kept_network

    by_planner = contacts.all_changes(before.contacts, ((name, _), earlier, _) => {
      before.planners.has((name, tx.user_id)) or (is_scheduler and earlier is not none)
    })

    kept_by_planner = tx.keeps_rule("only a spacecraft's planners book for it", by_planner)
    proved require kept_by_planner

    is_allowed_change = contacts.all_changes(before.contacts, ((name, _), earlier, later) => {
      match earlier {
        none => later?.status == :confirmed
        some(contact) => later == some(Contact { ..contact, status: :released })
          or (is_scheduler and later is some(refitted) and refitted.is_refit_of(contact, now))
          or (before.planners.has((name, tx.user_id))
            and later is some(shorter)
            and shorter.is_shortening_of(contact, now))
      }
    })

    tx.guard_rule(
      "a contact is only ever released, refitted by the scheduler or shortened by a planner",
      is_allowed_change,
    )
    tx.guard_rule(
      "sending and listening are confirmed or released together",
      guards.keeps_contacts_whole(before, after),
    )

    // A new or refitted contact can break each of these, and so can a new figure from the
    // scheduler.
    tx.guard_rule(
      "a dish is booked only while it can see the spacecraft",
      guards.keeps_bookings_in_sight(before, after, now),
    )
    tx.guard_rule(
      "a dish has one contact at a time, and time to turn",
      guards.keeps_bookings_apart(before, after, now),
    )
    tx.guard_rule(
      "a contact has the round trip that was supplied",
      guards.keeps_round_trips_right(before, after, now),
    )

    // Only the tests that break a rule on purpose skip these proofs (see package.stet).
    if not tx.skips_proof {
      proved require if is_valid(before) { is_valid(after) }
      proved require if is_valid(before) { is_allowed_change }
      proved require if is_valid(before) { forgets_no_use(before, after, now) }
      proved require if is_valid(before) { invents_no_use(before, after, now) }

      // A change that shortens a contact books nothing, and the last four are for every other.
      spec shortens = valid.shortens_any(before, after)
      proved require if is_valid(before) and shortens { only_shortens(before, after, now) }
      spec is_other = is_valid(before) and not shortens
      proved require if is_other { books_only_free_time(before, after, now) }
      proved require if is_other { uses_supplied_round_trips(before, after) }
      proved require if is_other { refits_only_spoiled(before, after, now) }
      proved require if is_other { keeps_what_has_begun(before, after, now) }
    }
  }
}

// ## Reading

pub fn State.has_station(self, station: Str) -> Bool {
  first = @dishes.all().from(DishId { station, name: "" }).limit(1).keys().first()
  first?.station == station
}

pub fn State.turning_seconds(self, dish: DishId) -> TurningSeconds {
  @dishes.get(dish)?.turning_seconds else panic("dishes are never removed")
}

pub fn State.round_trips(self, spacecraft: Str) -> List<RoundTrip> {
  @spacecraft.get(spacecraft)?.round_trips else panic("spacecraft are never removed")
}

pub fn State.contact(self, spacecraft: Str, id: Str) -> Contact {
  @contacts.get((spacecraft, id)) else panic("the caller has found the contact")
}

pub fn State.visible_periods(self, spacecraft: Str, dish: DishId) -> List<Period> {
  if @visibility.get((spacecraft, dish)) is some(found) { found.periods } else { [] }
}

// Counts the spacecraft's confirmed contacts whose reply hasn't been heard to its end.
pub fn State.count_unfinished(self, spacecraft: Str, now: Int) -> Int {
  @contacts.all_by(it => it.confirmed_by_end).under(spacecraft).after((spacecraft, now)).count()
}
