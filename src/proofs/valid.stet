// The lemmas which show that a booking or a shortening keeps the rows valid.
part of valid

pub proof fn booking_keeps_valid(
  before: State,
  after: State,
  spacecraft: Text,
  id: Text,
  contact: Contact,
  wanted: Wanted,
  now: Int,
) {
  require is_valid(before), search.fits(contact.pair, wanted, before, spacecraft, now)
  require after.has_confirmed(before, spacecraft, id, contact)
  require identical(after.dishes, before.dishes),
    identical(after.spacecraft, before.spacecraft),
    identical(after.visibility, before.visibility),
    identical(after.released_uses, before.released_uses)
  claim is_valid(after)
    and books_only_free_time(before, after, now)
    and uses_supplied_round_trips(before, after)

  free_slots_have_room(before, spacecraft, id, now)
  prove books_only_free_time(before, after, now)
  prove every dish: DishId, start: Int, other_start: Int {
    if after.bookings.row((dish, start)) is some(added)
        and before.bookings.row((dish, start)) is none
        and before.bookings.row((dish, other_start)) is some(other) {
      not added.period.overlaps(other.period)
    }
  } by {
    if after.bookings.row((dish, start)) is some(added) {
      spec later = max(start, other_start)
      prove later >= added.period.end or before.is_free(added.spacecraft, dish, now, later)
    }
  }

  prove are_dishes_unshared(after)
  prove are_bookings_findable(after)
}

pub proof fn shortening_keeps_valid(
  before: State,
  after: State,
  spacecraft: Text,
  id: Text,
  earlier: Contact,
  pair: Pair,
  now: Int,
) {
  require is_valid(before), before.contacts.row((spacecraft, id)) == some(earlier)
  require earlier.status is :confirmed,
    pair.is_cut_from(earlier.pair),
    now < pair.sending.period.end
  require after.has_rebooked(before, spacecraft, id, pair)
  require identical(after.spacecraft, before.spacecraft),
    identical(after.visibility, before.visibility)
  claim is_valid(after) and only_shortens(before, after, now)

  // Only the last leg is cut, since each of the others ends an overlap after the next one starts.
  prove every i, leg in pair.listening {
    now < leg.period.end or leg.period.end == earlier.pair.listening[i].period.end
  } by {
    prove i + 1 == pair.listening.size
      or pair.listening[i + 1].is_start_of(earlier.pair.listening[i + 1])
  }

  prove every i in 0..pair.listening.size {
    before.holds(earlier.pair.listening[i], spacecraft, id)
  }

  prove only_shortens(before, after, now)
  prove are_dishes_unshared(after)
  prove are_bookings_findable(after)
  prove are_bookings_needed(after)
}

pub proof fn free_slots_have_room(state: State, spacecraft: Text, id: Text, now: Int) {
  require is_searchable(state)
  claim every slot: Slot {
    if search.is_available(slot, state, spacecraft, now) {
      state.has_room_for(slot, spacecraft, id, now)
    }
  } by {
    free_slot_has_room(slot, state, spacecraft, id, now)
  }
}

proof fn free_slot_has_room(slot: Slot, state: State, spacecraft: Text, id: Text, now: Int) {
  require is_searchable(state), search.is_available(slot, state, spacecraft, now)
  claim state.has_room_for(slot, spacecraft, id, now)

  Slot { dish, period } = slot
  if state.visibility.row((spacecraft, dish)) is some(visible) {
    periods.run_is_in_one(visible.periods, period.start, period.end)
  }

  if state.dishes.row(dish) is some(found) {
    prove every start: Int {
      if state.bookings.row((dish, start)) is some(other) {
        other.leaves_all(period, spacecraft, found.turning_seconds)
      }
    } by {
      // Of the slot's seconds, this one is nearest to the other booking's start.
      prove state.is_free(spacecraft, dish, now, max(period.start, min(start, period.end - 1)))
    }
  }
}
