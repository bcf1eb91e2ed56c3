// Finds the confirmed contacts that the network's figures don't allow. What's already over is
// left out, so that the scheduler needn't keep supplying the past.
import json { Json }
import ./agendas { Booking }
import ./network { Dish, DishId, TurningSeconds }
import ./periods { is_inside_any, Period }
import ./state { State }
import ./valid { is_searchable, is_valid }

pub data ContactId { spacecraft: Text, id: Text }
pub ContactId is Json

fn contact_of(booking: Booking) -> ContactId {
  ContactId { spacecraft: booking.spacecraft, id: booking.contact_id }
}

// Returns all of the time from `now` on, with room to add a turning time to its end.
pub fn from_now(now: Int) -> Period { Period { start: now, end: 1 << 60 } }

pub spec fn is_spoiled(contact: ContactId, state: State, now: Int) -> Bool {
  state.contacts.row((contact.spacecraft, contact.id)) is some(found)
    and found.status is :confirmed
    and valid.is_spoiled(found.pair, contact.spacecraft, state, now)
}

// ## Visibility

spec fn is_in_sight(booking: Booking, dish: DishId, state: State) -> Bool {
  state.visibility.row((booking.spacecraft, dish)) is some(visible)
    and is_inside_any(visible.periods, booking.period.start, booking.period.end)
}

// The contacts that have the dish during `range`, and when it can't see their spacecraft.
pub fn out_of_sight(state: State, spacecraft: Str, dish: DishId, range: Period) -> List<ContactId> {
  claim if is_searchable(state) {
    every contact: ContactId {
      result.has(contact) == any start: Int {
        state.bookings.row((dish, start)) is some(booking)
          and booking.spacecraft == spacecraft
          and booking.period.overlaps(range)
          and not is_in_sight(booking, dish, state)
          and contact == contact_of(booking)
      }
    }
  }

  claim if is_valid(state) {
    every contact in result { is_spoiled(contact, state, range.start) }
  }

  visible = state.visible_periods(spacecraft, dish)
  bookings = state.bookings_during(dish, range)
  var found = Set<ContactId>()
  for done, booking in bookings {
    invariant if is_searchable(state) {
      every contact: ContactId {
        found.has(contact) == any i in 0..done {
          bookings[i].spacecraft == spacecraft
            and not is_in_sight(bookings[i], dish, state)
            and contact == contact_of(bookings[i])
        }
      }
    }

    if booking.spacecraft != spacecraft { continue }
    if not periods.is_during_any(booking.period, visible) { found.add(contact_of(booking)) }
  }

  found.keys()
}

// ## Round trips

spec fn is_mistimed(state: State, spacecraft: Str, id: Str, now: Int) -> Bool {
  state.contacts.row((spacecraft, id)) is some(contact)
    and contact.is_unfinished(now)
    and state.spacecraft.row(spacecraft) is some(found)
    and not contact.pair.has_round_trip_from(found.round_trips)
}

// The unfinished contacts whose round trip isn't the one that's supplied for their sending.
pub fn mistimed(state: State, spacecraft: Str, now: Int) -> List<ContactId> {
  claim every id: Text {
    result.has(ContactId { spacecraft, id }) == is_mistimed(state, spacecraft, id, now)
  }

  claim every contact in result {
    contact.spacecraft == spacecraft and is_spoiled(contact, state, now)
  }

  supplied = state.round_trips(spacecraft)
  keys = state.contacts
    .all_by(it => it.confirmed_by_end)
    .under(spacecraft)
    .after((spacecraft, now))
    .keys()
  prove every key in keys {
    key.0 == spacecraft and state.contacts.row(key) is some(contact) and contact.is_unfinished(now)
  }

  prove every id: Text {
    if state.contacts.row((spacecraft, id)) is some(contact) and contact.is_unfinished(now) {
      keys.has((spacecraft, id))
    }
  }

  var found = List<ContactId>()
  for done, key in keys {
    invariant every id: Text {
      found.has(ContactId { spacecraft, id })
        == (is_mistimed(state, spacecraft, id, now) and keys[..done].has((spacecraft, id)))
    }

    agrees = state.contacts.read(key, contact => contact.pair.agrees_with(supplied))
      else panic("the index has found it")
    if not agrees { found.push(ContactId { spacecraft, id: key.1 }) }
  }

  found
}

// ## Turning times
// A dish points at the spacecraft that it served last, whether for a booking or a released use. A
// turning time has to fit between that and each booking for another spacecraft that hasn't begun.
// There are two exceptions, because the clock may have been set back:
// - A released use can't have turned the dish from a booking that hasn't ended.
// - A released use can only rule out a time that makes the dish slower. A contact may rightly be
//   too soon after it, having been booked while the clock was before that use.

// The contacts that have yet to begin on the dish, too soon after it has served another spacecraft.
// Releasing them all leaves the dish time for every turn that it has yet to finish. `is_slower`
// says whether its turning time has just been made longer.
pub fn crowded(state: State, dish: DishId, is_slower: Bool, now: Int) -> List<ContactId> {
  claim if is_searchable(state) and result.is_empty() {
    every start: Int {
      if state.bookings.row((dish, start)) is some(booking) and now < start < from_now(now).end {
        has_time_to_turn(booking, state, dish, is_slower, now)
      }
    }
  }

  turning_seconds = state.turning_seconds(dish)
  bookings = state.bookings_during(dish, from_now(now).widened(turning_seconds))

  // Only the use that ends last matters. If it's for a booking's own spacecraft, the dish has
  // turned from all the others. If not, a turn that fits after it fits after the others too.
  last_use =
    state.released_uses_since(dish, now - turning_seconds, now).max_by(use => use.period.end)

  // For the same reason, `previous` is the booking that ends last, of those that would stay.
  var found = Set<ContactId>(), previous: Booking? = none
  for done, booking in bookings {
    invariant if found.is_empty() {
      if previous is some(last) {
        (any i in 0..done { bookings[i] == last })
          and every i in 0..done { bookings[i].period.end <= last.period.end }
      } else {
        done == 0
      }
    }

    invariant if is_searchable(state) and found.is_empty() {
      every i in 0..done {
        if now < bookings[i].period.start {
          has_time_to_turn(bookings[i], state, dish, is_slower, now)
        }
      }
    }

    if found.has(contact_of(booking)) { continue }

    is_crowded = is_crowded_by_booking(booking, previous, last_use, turning_seconds, now)
      or (is_slower and is_crowded_by_use(booking, previous, last_use, turning_seconds))
    if is_crowded and booking.period.start > now {
      found.add(contact_of(booking))
    } else if previous is not some(earlier) or booking.period.end > earlier.period.end {
      previous = booking
    }
  }

  found.keys()
}

// The booking is too soon after the previous one, and no released use has turned the dish since.
fn is_crowded_by_booking(
  booking: Booking,
  previous: Booking?,
  last_use: Booking?,
  turning_seconds: TurningSeconds,
  now: Int,
) -> Bool {
  earlier = previous else return false
  has_turned = last_use is some(use)
    and use.spacecraft == booking.spacecraft
    and earlier.period.end <= min(use.period.end, now)
  is_too_soon(booking, earlier, turning_seconds) and not has_turned
}

// The booking is too soon after the released use, and the dish has served no booking since.
fn is_crowded_by_use(
  booking: Booking,
  previous: Booking?,
  last_use: Booking?,
  turning_seconds: TurningSeconds,
) -> Bool {
  use = last_use else return false
  is_served_since = previous is some(earlier) and earlier.period.end > use.period.end
  is_too_soon(booking, use, turning_seconds) and not is_served_since
}

// Whether a dish that takes `turning_seconds` to turn can't get from `earlier` to `booking`.
fn is_too_soon(booking: Booking, earlier: Booking, turning_seconds: TurningSeconds) -> Bool {
  earlier.spacecraft != booking.spacecraft
    and booking.period.start < earlier.period.end + turning_seconds
}

// The rule as it's proved, which speaks of every earlier booking and use, and not just the last.
spec fn has_time_to_turn(
  booking: Booking,
  state: State,
  dish: DishId,
  is_slower: Bool,
  now: Int,
) -> Bool {
  can_turn_from_bookings(booking, state, dish, now)
    and (not is_slower or can_turn_from_uses(booking, state, dish, now))
}

spec fn can_turn_from_bookings(booking: Booking, state: State, dish: DishId, now: Int) -> Bool {
  every earlier: Booking {
    if is_booked_before(earlier, booking, state, dish) {
      turn_fits(earlier, booking, state, dish)
        or is_turned_by_booking(earlier, booking, state, dish)
        or (earlier.period.end <= now and is_turned_by_use(earlier, booking, state, dish, now))
    }
  }
}

spec fn can_turn_from_uses(booking: Booking, state: State, dish: DishId, now: Int) -> Bool {
  every earlier: Booking {
    if state.counts_use(dish, earlier, now) {
      turn_fits(earlier, booking, state, dish)
        or is_turned_by_booking(earlier, booking, state, dish)
        or is_turned_by_use(earlier, booking, state, dish, now)
    }
  }
}

spec fn is_booked_before(earlier: Booking, booking: Booking, state: State, dish: DishId) -> Bool {
  earlier.period.start < booking.period.start
    and state.bookings.row((dish, earlier.period.start)) == some(earlier)
}

spec fn turn_fits(earlier: Booking, booking: Booking, state: State, dish: DishId) -> Bool {
  state.dishes.row(dish) is some(Dish { turning_seconds })
    and earlier.period.end + turning_seconds <= booking.period.start
}

// These two say that the dish has no turn to make from `earlier`, since it serves the booking's own
// spacecraft until at least as late. `later` may be `earlier` itself.
spec fn is_turned_by_booking(
  earlier: Booking,
  booking: Booking,
  state: State,
  dish: DishId,
) -> Bool {
  any later: Booking {
    is_booked_before(later, booking, state, dish)
      and later.spacecraft == booking.spacecraft
      and earlier.period.end <= later.period.end
  }
}

spec fn is_turned_by_use(
  earlier: Booking,
  booking: Booking,
  state: State,
  dish: DishId,
  now: Int,
) -> Bool {
  any later: Booking {
    state.counts_use(dish, later, now)
      and later.spacecraft == booking.spacecraft
      and earlier.period.end <= later.period.end
  }
}
