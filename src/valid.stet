// What's always true of the stored rows. Only proofs use this: a new server starts out valid, and
// `State.rules` has it proved that every change keeps it so.
part proofs/valid

import ./agendas { Slot }
import ./contact { Contact }
import ./network { DishId, is_in_order }
import ./pairing { max_sending_seconds, Pair, Wanted }
import ./periods { is_merged }
import ./search
import ./state { State }

// Each booking is kept under its start, and is short enough for `bookings_during` to find.
pub spec fn are_bookings_findable(state: State) -> Bool {
  every dish: DishId, start: Int {
    if state.bookings.row((dish, start)) is some(booking) {
      booking.period.start == start and booking.period.end - start <= max_sending_seconds
    }
  }
}

pub spec fn are_forecasts_tidy(state: State) -> Bool {
  (every spacecraft: Text {
    if state.spacecraft.row(spacecraft) is some(found) { is_in_order(found.round_trips) }
  })
    and every spacecraft: Text, dish: DishId {
      if state.visibility.row((spacecraft, dish)) is some(found) { is_merged(found.periods) }
    }
}

pub spec fn is_searchable(state: State) -> Bool {
  are_bookings_findable(state) and are_forecasts_tidy(state)
}

// No dish is promised to two contacts for the same second.
spec fn are_dishes_unshared(state: State) -> Bool {
  every dish: DishId, start: Int, other_start: Int {
    if state.bookings.row((dish, start)) is some(booking)
        and state.bookings.row((dish, other_start)) is some(other)
        and booking.period.overlaps(other.period) {
      booking.spacecraft == other.spacecraft and booking.contact_id == other.contact_id
    }
  }
}

// A confirmed contact holds its sending and all of its listening.
spec fn are_contacts_whole(state: State) -> Bool {
  every spacecraft: Text, id: Text {
    if state.contacts.row((spacecraft, id)) is some(Contact { pair, status: :confirmed, .. }) {
      state.holds(pair.sending, spacecraft, id)
        and every leg in pair.listening { state.holds(leg, spacecraft, id) }
    }
  }
}

// Nothing else is booked, so neither a released contact nor the wait for a reply holds a dish.
spec fn are_bookings_needed(state: State) -> Bool {
  every dish: DishId, start: Int {
    if state.bookings.row((dish, start)) is some(booking) {
      state.contacts.row((booking.spacecraft, booking.contact_id))
          is some(Contact { pair, status: :confirmed, .. })
        and pair.has_slot(Slot { dish, period: booking.period })
    }
  }
}

pub spec fn is_valid(state: State) -> Bool {
  is_searchable(state)
    and are_dishes_unshared(state)
    and are_contacts_whole(state)
    and are_bookings_needed(state)
}

// Each booking that a change adds or alters is in sight, and had its dish free, with time to turn.
pub spec fn books_only_free_time(before: State, after: State, now: Int) -> Bool {
  every dish: DishId, start: Int {
    if after.bookings.row((dish, start)) is some(booking)
        and before.bookings.row((dish, start)) != some(booking) {
      before.is_free_during(booking.spacecraft, dish, now, booking.period.start, booking.period.end)
    }
  }
}

// Each contact that a change adds has the round trip that's supplied for all of its sending.
pub spec fn uses_supplied_round_trips(before: State, after: State) -> Bool {
  every spacecraft: Text, id: Text {
    if after.contacts.row((spacecraft, id)) is some(contact)
        and before.contacts.row((spacecraft, id)) is none {
      before.spacecraft.row(spacecraft) is some(found)
        and contact.pair.has_round_trip_from(found.round_trips)
    }
  }
}

// If a change takes away a booking that has begun, its dish is still known to have been in use.
pub spec fn forgets_no_use(before: State, after: State, now: Int) -> Bool {
  (every dish: DishId, start: Int {
    if before.bookings.row((dish, start)) is some(booking)
        and after.bookings.row((dish, start)) is none
        and start <= now {
      after.was_used_until(dish, min(booking.period.end, now + 1), now)
    }
  })
    and every dish: DishId {
      if before.released_use(dish, now) is some(use) {
        after.was_used_until(dish, use.period.end, now)
      }
    }
}

// A use is only ever noted for a booking that the change takes away, and for the part that's past.
pub spec fn invents_no_use(before: State, after: State, now: Int) -> Bool {
  every dish: DishId {
    if after.released_uses.row(dish) is some(use) and before.released_uses.row(dish) != some(use) {
      before.bookings.row((dish, use.period.start)) is some(booking)
        and after.bookings.row((dish, use.period.start)) is none
        and use.is_past_part_of(booking, now)
    }
  }
}
