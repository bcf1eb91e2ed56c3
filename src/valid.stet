// What's always true of the stored rows. Only proofs use this: a new server starts out valid, and
// `State.rules` has it proved that every change keeps it so.
part proofs/valid

import ./agendas { Booking, Slot }
import ./contact { Contact }
import ./network { DishId, is_in_order }
import ./pairing { max_sending_seconds, Pair, Wanted }
import ./periods { is_merged }
import ./search
import ./state { State, UseNumber }

// What `bookings_during` relies on. Each booking is kept under its start, is at most a day long,
// and overlaps no other contact's.
pub spec fn are_bookings_findable(state: State) -> Bool {
  are_dishes_unshared(state) and every dish: DishId, start: Int {
    if state.bookings.row((dish, start)) is some(booking) {
      booking.period.start == start and booking.period.end - start <= max_sending_seconds
    }
  }
}

pub spec fn are_forecasts_tidy(state: State) -> Bool {
  (every spacecraft: Text {
    if state.spacecraft.row(spacecraft) is some(found) { is_in_order(found.round_trips) }
  })
    and every spacecraft: Text, dish: DishId {
      if state.visibility.row((spacecraft, dish)) is some(found) { is_merged(found.periods) }
    }
}

pub spec fn is_searchable(state: State) -> Bool {
  are_bookings_findable(state) and are_forecasts_tidy(state)
}

// No dish is promised to two contacts for the same second.
pub spec fn are_dishes_unshared(state: State) -> Bool {
  every dish: DishId, start: Int, other_start: Int {
    if state.bookings.row((dish, start)) is some(booking)
        and state.bookings.row((dish, other_start)) is some(other)
        and booking.period.overlaps(other.period) {
      booking.spacecraft == other.spacecraft and booking.contact_id == other.contact_id
    }
  }
}

// A confirmed contact holds its sending and all of its listening.
pub spec fn is_whole(state: State, spacecraft: Text, id: Text) -> Bool {
  if state.contacts.row((spacecraft, id)) is some(Contact { pair, status: :confirmed, .. }) {
    state.holds(pair.sending, spacecraft, id)
      and every leg in pair.listening { state.holds(leg, spacecraft, id) }
  }
}

// Nothing else is booked, so neither a released contact nor the wait for a reply holds a dish.
pub spec fn are_bookings_needed(state: State) -> Bool {
  every dish: DishId, start: Int {
    if state.bookings.row((dish, start)) is some(booking) {
      state.contacts.row((booking.spacecraft, booking.contact_id))
          is some(Contact { pair, status: :confirmed, .. })
        and pair.has_slot(Slot { dish, period: booking.period })
    }
  }
}

// This much is true even in the middle of a refit, when contacts have given up their bookings.
pub spec fn is_sound(state: State) -> Bool { is_searchable(state) and are_bookings_needed(state) }

pub spec fn is_valid(state: State) -> Bool {
  is_sound(state) and every spacecraft: Text, id: Text { is_whole(state, spacecraft, id) }
}

// Each slot that a change gives to a contact is in sight, and clear of the others with time to
// turn.
pub spec fn books_only_free_time(before: State, after: State, now: Int) -> Bool {
  every dish: DishId, start: Int {
    if after.bookings.row((dish, start)) is some(Booking { period, spacecraft, contact_id, .. }) {
      before.holds(Slot { dish, period }, spacecraft, contact_id)
        or after.has_room_for(Slot { dish, period }, spacecraft, contact_id, now)
    }
  }
}

// Each contact that a change adds or refits has the round trip that's supplied for all of its
// sending.
pub spec fn uses_supplied_round_trips(before: State, after: State) -> Bool {
  every spacecraft: Text, id: Text {
    if after.contacts.row((spacecraft, id)) is some(contact)
        and contact.status is :confirmed
        and before.contacts.row((spacecraft, id)) != some(contact) {
      after.spacecraft.row(spacecraft) is some(found)
        and contact.pair.has_round_trip_from(found.round_trips)
    }
  }
}

// The figures in `state` rule out a part of the pair that isn't over.
pub spec fn is_spoiled(pair: Pair, spacecraft: Text, state: State, now: Int) -> Bool {
  (now < pair.end()
      and state.spacecraft.row(spacecraft) is some(found)
      and not pair.has_round_trip_from(found.round_trips))
    or (now < pair.sending.period.end and not state.sees(spacecraft, pair.sending))
    or any leg in pair.listening { now < leg.period.end and not state.sees(spacecraft, leg) }
}

pub spec fn refits_only_spoiled(before: State, after: State, now: Int) -> Bool {
  every spacecraft: Text, id: Text {
    if before.contacts.row((spacecraft, id)) is some(earlier)
        and after.contacts.row((spacecraft, id)) is some(later) {
      later == earlier
        or later.status is :released
        or is_spoiled(earlier.pair, spacecraft, after, now)
    }
  }
}

// Only the release of its contact takes away or alters a booking that has begun.
pub spec fn keeps_what_has_begun(before: State, after: State, now: Int) -> Bool {
  every dish: DishId, start: Int {
    if start <= now
        and before.bookings.row((dish, start))
          is some(Booking { period, spacecraft, contact_id, .. }) {
      after.holds(Slot { dish, period }, spacecraft, contact_id)
        or after.contacts.row((spacecraft, contact_id))?.status == :released
    }
  }
}

pub spec fn shortens_any(before: State, after: State) -> Bool {
  any spacecraft: Text, id: Text {
    before.contacts.row((spacecraft, id))?.pair.sending.period is some(earlier)
      and after.contacts.row((spacecraft, id))?.pair.sending.period is some(later)
      and later.end - later.start < earlier.end - earlier.start
  }
}

// Contacts are only shortened, and no booking is added or grows. One that stays keeps its past.
pub spec fn only_shortens(before: State, after: State, now: Int) -> Bool {
  (every spacecraft: Text, id: Text {
    after.contacts.row((spacecraft, id)) == before.contacts.row((spacecraft, id))
      or (before.contacts.row((spacecraft, id)) is some(earlier)
        and after.contacts.row((spacecraft, id)) is some(later)
        and later.is_shortening_of(earlier, now))
  })
    and every dish: DishId, start: Int {
      if after.bookings.row((dish, start)) is some(left) {
        before.bookings.row((dish, start)) is some(whole)
          and whole.is_for(left.spacecraft, left.contact_id)
          and min(whole.period.end, now + 1) <= left.period.end <= whole.period.end
      }
    }
}

// If a change takes away a booking that has begun, its dish is still known to have been in use.
pub spec fn forgets_no_use(before: State, after: State, now: Int) -> Bool {
  (every dish: DishId, start: Int {
    if before.bookings.row((dish, start)) is some(booking)
        and after.bookings.row((dish, start)) is none
        and start <= now {
      after.remembers_past_of(dish, booking, now)
    }
  })
    and every dish: DishId, number: UseNumber {
      if before.released_uses.row((dish, number)) is some(use) {
        after.released_uses.row((dish, number)) == some(use)
      }
    }
}

// A use is only ever noted for a booking that the change takes away, and for the part that's past.
pub spec fn invents_no_use(before: State, after: State, now: Int) -> Bool {
  every dish: DishId, number: UseNumber {
    if after.released_uses.row((dish, number)) is some(use)
        and before.released_uses.row((dish, number)) != some(use) {
      before.bookings.row((dish, use.period.start)) is some(booking)
        and after.bookings.row((dish, use.period.start)) is none
        and use.is_past_part_of(booking, now)
    }
  }
}
