// A released use is a booking that was released, or dropped by a shortening, after it began, cut
// short at that second. It's on no schedule, but the dish still has to turn from there. The clock
// may be set back into any of them, so all are kept.
part of state

// A dish's uses are numbered from 0, in the order that they were released. Unlike bookings, they
// can't be kept under their starts, since two may share one once the clock has been set back.
pub type UseNumber = distinct Int
pub type UseKey = (DishId, UseNumber)

pub data UseIndexes { dish_by_end: store.Index<(DishId, Int)> }

pub UseIndexes is store.Indexes<UseKey, Booking> {
  fn add_keys(edit self, key: UseKey, use: Booking) { @dish_by_end.add((key.0, use.period.end)) }
}

// Older data has just one released use for each dish.
fn first_use_key(dish: DishId) -> UseKey? { (dish, 0) }

// ## Finding them

pub spec fn State.remembers(self, dish: DishId, use: Booking) -> Bool {
  any number: UseNumber { @released_uses.row((dish, number)) == some(use) }
}

// If the clock is set back to before a released booking began, it no longer counts.
pub spec fn State.counts_use(self, dish: DishId, use: Booking, now: Int) -> Bool {
  @remembers(dish, use) and use.period.start <= now
}

pub spec fn State.remembers_past_of(self, dish: DishId, booking: Booking, now: Int) -> Bool {
  any number: UseNumber {
    @released_uses.row((dish, number)) is some(use) and use.is_past_part_of(booking, now)
  }
}

// Returns the dish's released uses that count at `now` and end after `since`, latest first.
pub fn State.released_uses_since(self, dish: DishId, since: Int, now: Int) -> List<Booking> {
  claim every use: Booking {
    result.has(use) == (@counts_use(dish, use, now) and since < use.period.end)
  }

  by_end = @released_uses.all_by(it => it.dish_by_end)
  keys = by_end.under(dish).from((dish, since + 1)).reversed().keys()

  // The walk begins at a key of the index, which is a dish and an end, and not at a `UseKey`.
  proof keys_go_by_second(dish, since + 1)
  prove every key in keys {
    key.0 == dish and @released_uses.row(key) is some(use) and since < use.period.end
  }

  prove every number: UseNumber {
    if @released_uses.row((dish, number)) is some(use) and since < use.period.end {
      keys.has((dish, number))
    }
  }

  uses = keys.map(key => @released_uses.get(key) else panic("the index has found it"))
  uses.filter(use => use.period.start <= now)
}

// The second is after now, and after the dish's released uses for other spacecraft. Those are over
// by now too, unless the clock has been set back.
pub spec fn State.may_turn(self, spacecraft: Str, dish: DishId, now: Int, second: Int) -> Bool {
  second > now and every use: Booking {
    if @counts_use(dish, use, now) and use.spacecraft != spacecraft { second >= use.period.end }
  }
}

// Returns the first second in which the dish could be turning toward the spacecraft.
fn State.turns_from(self, spacecraft: Str, dish: DishId, now: Int) -> Int {
  claim @may_turn(spacecraft, dish, now, result)
    and not @may_turn(spacecraft, dish, now, result - 1)

  others = @released_uses_since(dish, now, now).filter(use => use.spacecraft != spacecraft)
  others.map(use => use.period.end).max() else (now + 1)
}

// ## Adding them

// Notes where these bookings, which are being taken away, have left their dishes pointing.
fn State.remember_uses(edit self, rows: [(BookingKey, Booking)], now: Int) {
  claim every (key, booking) in rows {
    if booking.period.start <= now { @remembers_past_of(key.0, booking, now) }
  }

  claim every dish: DishId, number: UseNumber {
    @released_uses.row((dish, number)) == (old @released_uses).row((dish, number))
      or ((old @released_uses).row((dish, number)) is none
        and @released_uses.row((dish, number)) is some(use)
        and any (key, booking) in rows { key.0 == dish and use.is_past_part_of(booking, now) })
  }

  for ((dish, _), booking) in rows {
    if booking.period.start > now { continue }
    period = Period { start: booking.period.start, end: min(booking.period.end, now + 1) }
    number = UseNumber(@released_uses.count_under(dish))
    @released_uses.insert((dish, number), Booking { ..booking, period })
  }
}
