// The terms and lemmas behind the claims in refit.stet.
part of refit

spec fn is_confirmed(contact: ContactId, state: State) -> Bool {
  state.contacts.row((contact.spacecraft, contact.id))?.status == :confirmed
}

spec fn are_confirmed(contacts: [ContactId], state: State) -> Bool {
  every contact in contacts { is_confirmed(contact, state) }
}

spec fn are_spoiled(contacts: [ContactId], state: State, now: Int) -> Bool {
  every contact in contacts { conflicts.is_spoiled(contact, state, now) }
}

spec fn is_whole(contact: ContactId, state: State) -> Bool {
  valid.is_whole(state, contact.spacecraft, contact.id)
}

spec fn has_same_network(before: State, after: State) -> Bool {
  identical(after.dishes, before.dishes)
    and identical(after.spacecraft, before.spacecraft)
    and identical(after.visibility, before.visibility)
    and identical(after.planners, before.planners)
    and identical(after.released_uses, before.released_uses)
}

spec fn refits_only(before: State, after: State, contacts: [ContactId], now: Int) -> Bool {
  every spacecraft: Text, id: Text {
    after.contacts.row((spacecraft, id)) == before.contacts.row((spacecraft, id))
      or (contacts.has(ContactId { spacecraft, id })
        and before.contacts.row((spacecraft, id)) is some(earlier)
        and after.contacts.row((spacecraft, id)) is some(later)
        and later.is_refit_of(earlier, now))
  }
}

// Only these contacts have lost a slot, and only one that hadn't begun.
spec fn frees_only(before: State, after: State, contacts: [ContactId], now: Int) -> Bool {
  every dish: DishId, start: Int {
    if before.bookings.row((dish, start))
        is some(Booking { period, spacecraft, contact_id: id, .. }) {
      after.holds(Slot { dish, period }, spacecraft, id)
        or (now < start and contacts.has(ContactId { spacecraft, id }))
    }
  }
}

// What any number of a refit's steps may do. They may leave some of the contacts without a place.
spec fn is_refit(before: State, after: State, contacts: [ContactId], now: Int) -> Bool {
  has_same_network(before, after)
    and is_sound(after)
    and refits_only(before, after, contacts, now)
    and frees_only(before, after, contacts, now)
    and books_only_free_time(before, after, now)
    and uses_supplied_round_trips(before, after)
}

spec fn is_turn(
  before: State,
  after: State,
  contact: ContactId,
  has_place: Bool,
  now: Int,
) -> Bool {
  if is_sound(before) and is_confirmed(contact, before) {
    is_refit(before, after, [contact], now) and (not has_place or is_whole(contact, after))
  }
}

proof fn no_change_is_refit(state: State, contacts: [ContactId], now: Int) {
  require is_sound(state)
  claim is_refit(state, state, contacts, now)
}

proof fn giving_up_is_refit(before: State, after: State, contact: ContactId, now: Int) {
  require is_sound(before),
    has_same_network(before, after),
    identical(after.contacts, before.contacts)
  require every dish: DishId, start: Int {
    after.bookings.row((dish, start)) == before.bookings.row((dish, start))
      or (after.bookings.row((dish, start)) is none
        and now < start
        and before.bookings.row((dish, start)) is some(booking)
        and booking.is_for(contact.spacecraft, contact.id))
  }

  claim is_refit(before, after, [contact], now)
}

proof fn rebooking_is_refit(before: State, after: State, contact: ContactId, pair: Pair, now: Int) {
  require is_sound(before), has_same_network(before, after)
  require before.can_take(pair, contact.spacecraft, contact.id, now)
  require after.has_rebooked(before, contact.spacecraft, contact.id, pair)
  require refits_only(before, after, [contact], now)
  require pair.sending.period.end - pair.sending.period.start <= pairing.max_sending_seconds
  claim is_refit(before, after, [contact], now)

  prove books_only_free_time(before, after, now)
  prove valid.are_dishes_unshared(after)
  prove valid.are_bookings_findable(after)
  prove valid.are_bookings_needed(after)
}

proof fn refits_add_up(
  first: State,
  second: State,
  third: State,
  all: [ContactId],
  few: [ContactId],
  now: Int,
) {
  require is_refit(first, second, all, now), is_refit(second, third, few, now)
  require is_sound(first), every contact in few { all.has(contact) }
  claim is_refit(first, third, all, now)

  prove refits_only(first, third, all, now)
  prove frees_only(first, third, all, now)
  prove books_only_free_time(first, third, now)
}

proof fn others_stay_whole(before: State, after: State, contacts: [ContactId], now: Int) {
  require is_refit(before, after, contacts, now)
  claim every other: ContactId {
    if is_whole(other, before) and not contacts.has(other) { is_whole(other, after) }
  }
}
