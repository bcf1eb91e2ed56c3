// Finds a dish's bookings, which are kept in order of their starts.
part of state

pub data BookingIndexes { contact: store.Index<Text>, station_by_start: store.Index<(Text, Int)> }

pub BookingIndexes is store.Indexes<BookingKey, Booking> {
  fn add_keys(edit self, key: BookingKey, booking: Booking) {
    (dish, start) = key
    @contact.add(booking.contact_id)
    @station_by_start.add((dish.station, start))
  }
}

pub spec fn State.holds(self, slot: Slot, spacecraft: Str, id: Str) -> Bool {
  @bookings.row((slot.dish, slot.period.start)) is some(booking)
    and booking.period == slot.period
    and booking.spacecraft == spacecraft
    and booking.contact_id == id
}

pub fn State.is_held_by(self, slot: Slot, spacecraft: Str, id: Str) -> Bool {
  claim result == @holds(slot, spacecraft, id)

  booking = @bookings.get((slot.dish, slot.period.start)) else return false
  booking.period == slot.period and booking.spacecraft == spacecraft and booking.contact_id == id
}

// Returns the start of the first booking that the dish has during `second`, or else `second`.
// Only one contact's bookings can overlap, so those that are still under way are all in the last
// run of one contact's. A refit asks this for every contact, so it mustn't read any further back.
fn State.booked_since(self, dish: DishId, second: Int) -> Int {
  claim result <= second
  claim if are_bookings_findable(self) {
    every start: Int {
      if @bookings.row((dish, start)) is some(booking) and second < booking.period.end {
        result <= start
      }
    }
  }

  earliest = second - max_sending_seconds
  proof keys_go_by_second(dish, earliest)
  proof keys_go_by_second(dish, second)
  earlier = @bookings.all().under(dish).from((dish, earliest)).before((dish, second)).reversed()
  spec rows = earlier.plan.rows
  prove every key, booking in rows {
    key.0 == dish and key.1 < second and @bookings.row(key) == some(booking)
  }

  prove every start in earliest..second { rows.get((dish, start)) == @bookings.row((dish, start)) }

  var since = second, last: Booking? = none
  for row in earlier {
    invariant since <= second
    invariant every start: Int {
      if rows.get((dish, start)) is some(booking) and second < booking.period.end {
        since <= start or _rest.rows_left().get((dish, start)) is not none
      }
    }

    invariant if are_bookings_findable(self) and last is some(later) {
      @bookings.row((dish, later.period.start)) == some(later) and later.period.start < second
    }

    invariant every start: Int {
      if _rest.rows_left().get((dish, start)) is not none {
        start < since
          and (not are_bookings_findable(self)
            or last is not some(later)
            or start < later.period.start)
      }
    }

    booking = row.value()
    spec key = row.key()
    prove key.0 == dish and key.1 < second and @bookings.row(key) == some(booking)
    prove every start: Int {
      if _rest.rows_left().get((dish, start)) is not none and start != key.1 { (dish, start) < key }
    }

    prove every start: Int {
      if _rest.rows_left().get((dish, start)) is not none { start <= key.1 }
    }

    if last is some(later) and later.contact_id != booking.contact_id { break }
    if booking.period.end > second { since = row.key().1 }
    last = booking
  }

  since
}

// Returns the dish's bookings that share a second with `range`, in order of their starts.
pub fn State.bookings_during(self, dish: DishId, range: Period) -> List<Booking> {
  claim if are_bookings_findable(self) {
    every booking in result {
      @bookings.row((dish, booking.period.start)) == some(booking)
        and booking.period.overlaps(range)
    }
  }

  claim if are_bookings_findable(self) {
    every start: Int {
      if @bookings.row((dish, start)) is some(booking) and booking.period.overlaps(range) {
        result.has(booking)
      }
    }
  }

  claim if are_bookings_findable(self) {
    every j in 0..result.size {
      every i in 0..j { result[i].period.start < result[j].period.start }
    }
  }

  earliest = @booked_since(dish, range.start)
  nearby = @bookings.all().under(dish).from((dish, earliest)).before((dish, range.end))
  spec rows = nearby.plan.rows
  proof keys_go_by_second(dish, earliest)
  proof keys_go_by_second(dish, range.end)
  prove every key, booking in rows {
    key.0 == dish and key.1 < range.end and @bookings.row(key) == some(booking)
  }

  prove every start in earliest..range.end {
    rows.get((dish, start)) == @bookings.row((dish, start))
  }

  var found = List<Booking>()
  for row in nearby {
    invariant if are_bookings_findable(self) {
      every booking in found {
        @bookings.row((dish, booking.period.start)) == some(booking)
          and booking.period.overlaps(range)
      }
    }

    invariant every key: BookingKey {
      if rows.get(key) is some(booking) and booking.period.end > range.start {
        found.has(booking) or _rest.rows_left().get(key) is not none
      }
    }

    invariant if are_bookings_findable(self) {
      every j in 0..found.size {
        every i in 0..j { found[i].period.start < found[j].period.start }
      }
    }

    invariant every key: BookingKey {
      if are_bookings_findable(self) and _rest.rows_left().get(key) is not none {
        every booking in found { booking.period.start < key.1 }
      }
    }

    booking = row.value()
    spec key = row.key()
    prove key.0 == dish and key.1 < range.end and @bookings.row(key) == some(booking)
    prove if are_bookings_findable(self) { booking.period.start == key.1 }
    prove every later: BookingKey {
      if _rest.rows_left().get(later) is not none {
        rows.get(later) is not none and later.0 == dish
      }
    }

    prove every later: BookingKey {
      if _rest.rows_left().get(later) is not none and later != key { key < later }
    }

    prove every later: BookingKey {
      if _rest.rows_left().get(later) is not none and later != key { key.1 < later.1 }
    }

    if booking.period.end > range.start { found.push(booking) }
  }

  found
}

// Returns the start of the dish's first booking that starts at `from` or later.
fn State.next_start(self, dish: DishId, from: Int) -> Int? {
  claim if result is some(start) { from <= start and @bookings.row((dish, start)) is not none }
  claim if result is none {
    every start: Int { start < from or @bookings.row((dish, start)) is none }
  }

  proof keys_go_by_second(dish, from)
  for row in @bookings.all().under(dish).from((dish, from)) { return row.key().1 }
  none
}
