// Every change to a contact and its bookings. Other modules can only read those tables.
part of state

// ## Booking

// Books the first pair that fits.
pub fn State.book(edit self, spacecraft: Str, id: Str, wanted: Wanted, now: Int) -> Contact {
  claim if search.find_pair(old self, spacecraft, wanted, now) returns pair {
    succeeds
      and result == Contact { pair, status: :confirmed, starts: wanted.starts, revision: 0 }
      and @has_confirmed(old self, spacecraft, id, result)
  }

  claim if is_valid(old self) { is_valid(self) }
  claim if is_valid(old self) { books_only_free_time(old self, self, now) }
  claim if is_valid(old self) { uses_supplied_round_trips(old self, self) }
  claim forgets_no_use(old self, self, now)

  spec before = self
  pair = search.find_pair(self, spacecraft, wanted, now)
  contact = @confirm(spacecraft, id, pair, wanted.starts)
  proof if is_valid(before) {
    valid.booking_keeps_valid(before, self, spacecraft, id, contact, wanted, now)
  }

  contact
}

// `self` is `before`, with this contact and its bookings added.
pub spec fn State.has_confirmed(
  self,
  before: State,
  spacecraft: Text,
  id: Text,
  contact: Contact,
) -> Bool {
  before.contacts.row((spacecraft, id)) is none
    and @contacts.row((spacecraft, id)) == some(contact)
    and contact.status is :confirmed
    and @contacts.differs_only_at(before.contacts, (spacecraft, id))
    and @has_added(before, spacecraft, id, contact.pair)
}

// The bookings are those in `before`, and this pair's.
pub spec fn State.has_added(self, before: State, spacecraft: Text, id: Text, pair: Pair) -> Bool {
  @holds(pair.sending, spacecraft, id)
    and (every leg in pair.listening { @holds(leg, spacecraft, id) })
    and every dish: DishId, start: Int {
      @bookings.row((dish, start)) == before.bookings.row((dish, start))
        or (before.bookings.row((dish, start)) is none
          and @bookings.row((dish, start)) is some(added)
          and added.spacecraft == spacecraft
          and added.contact_id == id
          and added.period.start == start
          and pair.has_slot(Slot { dish, period: added.period }))
    }
}

pub fn State.confirm(edit self, spacecraft: Str, id: Str, pair: Pair, starts: Period) -> Contact {
  claim result == Contact { pair, status: :confirmed, starts, revision: 0 }
  claim @has_confirmed(old self, spacecraft, id, result)

  contact = Contact { pair, status: :confirmed, starts, revision: 0 }
  @add_bookings(spacecraft, id, contact)
  @contacts.insert((spacecraft, id), contact)
  contact
}

fn State.add_bookings(edit self, spacecraft: Str, id: Str, contact: Contact) {
  claim @has_added(old self, spacecraft, id, contact.pair)

  spec before = @bookings
  rows = contact.bookings(spacecraft, id)
  for done, (place, booking) in rows {
    invariant every i in 0..done { @bookings.row(rows[i].0) == some(rows[i].1) }
    invariant every key: BookingKey {
      @bookings.row(key) == before.row(key)
        or (before.row(key) is none and any i in 0..done { rows[i].0 == key })
    }

    @bookings.insert(place, booking)
  }

  prove every (key, added) in rows {
    added.spacecraft == spacecraft
      and added.contact_id == id
      and added.period.start == key.1
      and contact.pair.has_slot(Slot { dish: key.0, period: added.period })
  }
}

// ## The steps of a refit

// The bookings are those in `before`, less any of these slots that the contact held.
pub spec fn State.has_given_up(
  self,
  before: State,
  slots: [Slot],
  spacecraft: Text,
  id: Text,
) -> Bool {
  every dish: DishId, start: Int {
    if before.bookings.row((dish, start)) is some(booking)
        and booking.is_for(spacecraft, id)
        and booking.period.start == start
        and slots.has(Slot { dish, period: booking.period }) {
      @bookings.row((dish, start)) is none
    } else {
      @bookings.row((dish, start)) == before.bookings.row((dish, start))
    }
  }
}

// Frees those of the slots that the contact still holds. The change can't be saved until the
// contact has been rebooked.
pub fn State.give_up(edit self, slots: [Slot], spacecraft: Str, id: Str) {
  claim @has_given_up(old self, slots, spacecraft, id)

  for slot in slots {
    if @is_held_by(slot, spacecraft, id) { @bookings.remove((slot.dish, slot.period.start)) }
  }
}

// Finds the listening for a sending that's booked, and leaves the rows as they were. A dish may
// send and listen at once for one contact, so the sending is taken out of the search's way. Doing
// that in a copy of the state makes a large refit several times slower.
pub fn State.find_listening(edit self, spacecraft: Str, earlier: Pair, now: Int) -> Pair? {
  claim every key: BookingKey { @bookings.row(key) == (old @bookings).row(key) }
  claim if result is some(pair) {
    pair.sending == earlier.sending and pair.overlap_seconds == earlier.overlap_seconds
  }

  claim every id: Text {
    if is_searchable(old self)
        and (old self).holds(earlier.sending, spacecraft, id)
        and result is some(pair) {
      @can_take(pair, spacecraft, id, now)
    }
  }

  place = (earlier.sending.dish, earlier.sending.period.start)
  sending = @bookings.get(place) else panic("the caller has found the sending")
  @bookings.remove(place)
  found = search.find_listening(self, spacecraft, earlier, now)
  proof if is_searchable(self) {
    valid.free_slots_have_room(self, spacecraft, sending.contact_id, now)
  }

  @bookings.insert(place, sending)
  found
}

// The contact's next revision has just this pair's bookings, and the others are as in `before`.
pub spec fn State.has_rebooked(
  self,
  before: State,
  spacecraft: Text,
  id: Text,
  pair: Pair,
) -> Bool {
  before.contacts.row((spacecraft, id)) is some(earlier)
    and @contacts.row((spacecraft, id)) is some(later)
    and later.pair == pair
    and later.status == earlier.status
    and later.starts == earlier.starts
    and later.revision == earlier.revision + 1
    and @contacts.differs_only_at(before.contacts, (spacecraft, id))
    and @holds(pair.sending, spacecraft, id)
    and (every leg in pair.listening { @holds(leg, spacecraft, id) })
    and (every dish: DishId, start: Int {
      if before.bookings.row((dish, start)) is some(other) and not other.is_for(spacecraft, id) {
        @bookings.row((dish, start)) == some(other)
      }
    })
    and every dish: DishId, start: Int {
      if @bookings.row((dish, start)) is some(booking) {
        if booking.is_for(spacecraft, id) {
          booking.period.start == start and pair.has_slot(Slot { dish, period: booking.period })
        } else {
          before.bookings.row((dish, start)) == some(booking)
        }
      }
    }
}

// Gives the contact this pair in place of whatever it still holds, as its next revision.
pub fn State.rebook(edit self, spacecraft: Str, id: Str, pair: Pair) {
  claim if valid.is_sound(old self) { @has_rebooked(old self, spacecraft, id, pair) }
  claim @contacts.row((spacecraft, id))?.pair == pair
  claim @contacts.differs_only_at(old @contacts, (spacecraft, id))

  earlier = @contact(spacecraft, id)
  contact = Contact { ..earlier, pair, revision: earlier.revision + 1 }
  @give_up(earlier.pair.listening + [earlier.pair.sending], spacecraft, id)
  @add_bookings(spacecraft, id, contact)
  @contacts.put((spacecraft, id), contact)
}

// ## Shortening and releasing

// Ends the contact's sending and listening sooner, as its next revision.
pub fn State.shorten(
  edit self,
  spacecraft: Str,
  id: Str,
  sending_seconds: SendingSeconds,
  now: Int,
) -> Contact {
  claim if fails { identical(self, old self) }
  claim if (old @contacts).row((spacecraft, id)) is some(longer) {
    succeeds == longer.can_have_length(sending_seconds, now)
      and (not longer.pair.sends_for(sending_seconds) or identical(self, old self))
  }

  claim if succeeds {
    @contacts.row((spacecraft, id)) == some(result) and result.pair.sends_for(sending_seconds)
  }

  // Nobody else's contact changes.
  claim @contacts.differs_only_at(old @contacts, (spacecraft, id))

  // Somebody is still listening for the answer to each second that has been sent.
  claim if succeeds and (old @contacts).row((spacecraft, id)) is some(longer) {
    every sent in longer.pair.sending.period.start..min(longer.pair.sending.period.end, now + 1) {
      handover.is_heard(result.pair.listening, sent + longer.pair.round_trip_seconds)
    }
  }

  claim if is_valid(old self) { is_valid(self) }
  claim if is_valid(old self) { only_shortens(old self, self, now) }
  claim if is_valid(old self) { forgets_no_use(old self, self, now) }
  claim if is_valid(old self) { invents_no_use(old self, self, now) }

  spec before = self
  earlier = @contact(spacecraft, id)
  pair = earlier.shorter_pair(sending_seconds, now) else return earlier
  @rebook(spacecraft, id, pair)

  // If the overlap is longer than the round trip, a dish that's dropped may have begun listening.
  dropped = earlier.bookings(spacecraft, id).filter(((place, _)) => not @bookings.has(place))
  prove if is_valid(before) {
    every (key, booking) in dropped {
      @bookings.row(key) is none
        and key.1 == booking.period.start
        and before.holds(Slot { dish: key.0, period: booking.period }, booking.spacecraft, id)
    }
  }

  prove every dish: DishId, start: Int {
    if is_valid(before)
        and before.bookings.row((dish, start)) is some(gone)
        and @bookings.row((dish, start)) is none {
      any (key, booking) in dropped { key.0 == dish and booking.period == gone.period }
    }
  }

  @remember_uses(dropped, now)
  proof if is_valid(before) {
    valid.shortening_keeps_valid(before, self, spacecraft, id, earlier, pair, now)
  }

  @contact(spacecraft, id)
}

// Releasing a contact again does nothing, since its time may be someone else's by then.
pub fn State.release(edit self, spacecraft: Str, id: Str, now: Int) -> Contact {
  claim result.status is :released and @contacts.row((spacecraft, id)) == some(result)
  claim @contacts.differs_only_at(old @contacts, (spacecraft, id))
  claim if (old @contacts).row((spacecraft, id)) is some(Contact { pair, status: :confirmed, .. }) {
    not @holds(pair.sending, spacecraft, id)
      and every leg in pair.listening { not @holds(leg, spacecraft, id) }
  }

  claim if is_valid(old self) { is_valid(self) }
  claim if is_valid(old self) { forgets_no_use(old self, self, now) }
  claim if is_valid(old self) { invents_no_use(old self, self, now) }
  claim every key: BookingKey {
    @bookings.row(key) is none or @bookings.row(key) == (old @bookings).row(key)
  }

  spec before = self
  var contact = @contact(spacecraft, id)
  if contact.status is :released { return contact }

  rows = contact.bookings(spacecraft, id)
  for done, (place, _) in rows {
    invariant every i in 0..done { @bookings.row(rows[i].0) is none }
    invariant every key: BookingKey {
      @bookings.row(key) == before.bookings.row(key)
        or (@bookings.row(key) is none and any i in 0..done { rows[i].0 == key })
    }

    @bookings.remove(place)
  }

  prove if is_valid(before) {
    every (key, booking) in rows {
      before.bookings.row(key) is some(own)
        and own.spacecraft == spacecraft
        and own.contact_id == id
        and own.period == booking.period
        and own.spacecraft == booking.spacecraft
    }
  }

  prove @bookings.row((contact.pair.sending.dish, contact.pair.sending.period.start)) is none
  @remember_uses(rows, now)
  contact.status = :released
  @contacts.put((spacecraft, id), contact)
  contact
}
