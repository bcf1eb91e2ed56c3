// Finds the confirmed contacts that the network's figures don't allow. What's already over is
// left out, so that the scheduler needn't keep supplying the past.
import json { Json }
import server/http { Response }
import ./agendas { Booking }
import ./network { DishId }
import ./periods { is_inside_any, is_merged, Period }
import ./state { State }
import ./valid { is_searchable, is_valid }

pub data ContactId { spacecraft: Text, id: Text }
pub ContactId is Json

// Returns all of the time from `now` on, with room to add a turning time to its end.
pub fn from_now(now: Int) -> Period { Period { start: now, end: 1 << 60 } }

spec fn is_in_sight(booking: Booking, dish: DishId, state: State) -> Bool {
  state.visibility.row((booking.spacecraft, dish)) is some(visible)
    and is_inside_any(visible.periods, booking.period.start, booking.period.end)
}

// The contacts that have the dish during `range`, and when it can't see their spacecraft.
pub fn out_of_sight(state: State, spacecraft: Str, dish: DishId, range: Period) -> List<ContactId> {
  claim if is_searchable(state) {
    every contact: ContactId {
      result.has(contact) == any start: Int {
        state.bookings.row((dish, start)) is some(booking)
          and booking.spacecraft == spacecraft
          and booking.period.overlaps(range)
          and not is_in_sight(booking, dish, state)
          and contact == contact_of(booking)
      }
    }
  }

  visible = state.visible_periods(spacecraft, dish)
  bookings = state.bookings_during(dish, range)
  var found = Set<ContactId>()
  for done, booking in bookings {
    invariant if is_searchable(state) {
      every contact: ContactId {
        found.has(contact) == any i in 0..done {
          bookings[i].spacecraft == spacecraft
            and not is_in_sight(bookings[i], dish, state)
            and contact == contact_of(bookings[i])
        }
      }
    }

    if booking.spacecraft != spacecraft { continue }
    if not is_during_any(booking.period, visible) { found.add(contact_of(booking)) }
  }

  found.keys()
}

fn is_during_any(period: Period, passes: [Period]) -> Bool {
  claim if is_merged(passes) { result == is_inside_any(passes, period.start, period.end) }

  pass = passes.get(passes.partition_point(pass => pass.end < period.end))
  pass is some(found) and found.contains(period)
}

// The contacts that have the dish in or next to `range`, and too soon after another contact.
// Releasing them all leaves the dish time for every turn that it has yet to finish, except that
// releasing one that's under way can show up another.
pub fn crowded(state: State, dish: DishId, range: Period, now: Int) -> List<ContactId> {
  // If there are none, each booking that hasn't begun has time to turn from the one before it.
  claim if is_valid(state) and result.is_empty() {
    every start: Int, earlier_start: Int {
      if state.bookings.row((dish, start)) is some(booking)
          and state.bookings.row((dish, earlier_start)) is some(earlier)
          and now < start
          and range.has(start)
          and earlier_start < start
          and (every between in earlier_start + 1..start {
            state.bookings.row((dish, between)) is none
          })
          and earlier.spacecraft != booking.spacecraft {
        state.dishes.row(dish) is some(figures)
          and earlier.period.end + figures.turning_seconds <= start
      }
    }
  }

  turning_seconds = state.turning_seconds(dish)
  bookings = state.bookings_during(dish, range.widened(turning_seconds))
  var found = Set<ContactId>(), last_to_end: Booking? = none
  for done, booking in bookings {
    invariant if done == 0 { last_to_end is none }
    invariant if is_valid(state) and found.is_empty() and done > 0 {
      last_to_end is some(last)
        and (any i in 0..done { bookings[i] == last })
        and bookings[done - 1].period.end <= last.period.end
    }

    invariant if is_valid(state) and found.is_empty() {
      every i in 1..done {
        if now < bookings[i].period.start and bookings[i - 1].spacecraft != bookings[i].spacecraft {
          bookings[i - 1].period.end + turning_seconds <= bookings[i].period.start
        }
      }
    }

    if found.has(contact_of(booking)) { continue }
    if last_to_end is some(earlier) {
      turn = if earlier.spacecraft == booking.spacecraft { 0 } else { turning_seconds }
      is_too_soon = contact_of(earlier) != contact_of(booking)
        and booking.period.start < earlier.period.end + turn
      if is_too_soon and booking.period.start > now {
        found.add(contact_of(booking))
        continue
      }

      if booking.period.end <= earlier.period.end { continue }
    }

    last_to_end = booking
  }

  found.keys()
}

spec fn is_mistimed(state: State, spacecraft: Str, id: Str, now: Int) -> Bool {
  state.contacts.row((spacecraft, id)) is some(contact)
    and contact.is_unfinished(now)
    and state.spacecraft.row(spacecraft) is some(found)
    and not contact.pair.has_round_trip_from(found.round_trips)
}

// The unfinished contacts whose round trip isn't the one that's supplied for their sending.
pub fn mistimed(state: State, spacecraft: Str, now: Int) -> List<ContactId> {
  claim every id: Text {
    result.has(ContactId { spacecraft, id }) == is_mistimed(state, spacecraft, id, now)
  }

  supplied = state.round_trips(spacecraft)
  keys = state.contacts
    .all_by(it => it.confirmed_by_end)
    .under(spacecraft)
    .after((spacecraft, now))
    .keys()
  prove every key in keys {
    key.0 == spacecraft and state.contacts.row(key) is some(contact) and contact.is_unfinished(now)
  }

  prove every id: Text {
    if state.contacts.row((spacecraft, id)) is some(contact) and contact.is_unfinished(now) {
      keys.has((spacecraft, id))
    }
  }

  var found = List<ContactId>()
  for done, key in keys {
    invariant every id: Text {
      found.has(ContactId { spacecraft, id })
        == (is_mistimed(state, spacecraft, id, now) and keys[..done].has((spacecraft, id)))
    }

    agrees = state.contacts.read(key, contact => contact.pair.agrees_with(supplied))
      else panic("the index has found it")
    if not agrees { found.push(ContactId { spacecraft, id: key.1 }) }
  }

  found
}

fn contact_of(booking: Booking) -> ContactId {
  ContactId { spacecraft: booking.spacecraft, id: booking.contact_id }
}

data Refusal is Json { error: Text, message: Text, contacts: List<ContactId> }

// The reply to figures that would spoil these contacts. Like any 4xx, it undoes the change.
pub fn refusal(contacts: List<ContactId>) -> Response {
  message = "These confirmed contacts wouldn't fit the new figures. Release them first."
  http.json(409, json.encode(Refusal { error: "contacts_affected", message, contacts }))
}
