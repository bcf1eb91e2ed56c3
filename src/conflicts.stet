// Finds the confirmed contacts that the network's figures don't allow. What's already over is
// left out, so that the scheduler needn't keep supplying the past.
import json { Json }
import server/http { Response }
import ./agendas { Booking }
import ./network { DishId }
import ./periods { Period }
import ./state { State }

pub data ContactId { spacecraft: Text, id: Text }
pub ContactId is Json

// Returns all of the time from `now` on, with room to add a turning time to its end.
pub fn from_now(now: Int) -> Period { Period { start: now, end: 1 << 60 } }

// The contacts that have the dish during `range`, and when it can't see their spacecraft.
pub fn out_of_sight(state: State, spacecraft: Str, dish: DishId, range: Period) -> List<ContactId> {
  visible = state.visible_periods(spacecraft, dish)
  var found = Set<ContactId>()
  for booking in state.bookings_during(dish, range) {
    if booking.spacecraft != spacecraft { continue }
    pass = visible.get(visible.partition_point(period => period.end < booking.period.end))
    is_seen = pass is some(period) and period.contains(booking.period)
    if not is_seen { found.add(contact_of(booking)) }
  }

  found.keys()
}

// The contacts that have the dish in or next to `range`, and too soon after another contact.
// Releasing them all leaves the dish time for every turn that it has yet to finish.
pub fn crowded(state: State, dish: DishId, range: Period, now: Int) -> List<ContactId> {
  turning_seconds = state.turning_seconds(dish)
  var found = Set<ContactId>(), last_to_end: Booking? = none
  for booking in state.bookings_during(dish, range.widened(turning_seconds)) {
    if found.has(contact_of(booking)) { continue }
    if last_to_end is some(earlier) {
      turn = if earlier.spacecraft == booking.spacecraft { 0 } else { turning_seconds }
      is_too_soon = earlier.contact_id != booking.contact_id
        and booking.period.start < earlier.period.end + turn
      if is_too_soon and booking.period.start > now {
        found.add(contact_of(booking))
        continue
      }

      if booking.period.end <= earlier.period.end { continue }
    }

    last_to_end = booking
  }

  found.keys()
}

// The unfinished contacts whose round trip isn't the one that's supplied for their sending.
pub fn mistimed(state: State, spacecraft: Str, now: Int) -> List<ContactId> {
  supplied = state.round_trips(spacecraft)
  var found = List<ContactId>()
  for row in state.contacts
      .all_by(it => it.confirmed_by_end)
      .under(spacecraft)
      .after((spacecraft, now)) {
    if not row.value().pair.agrees_with(supplied) {
      found.push(ContactId { spacecraft, id: row.key().1 })
    }
  }

  found
}

fn contact_of(booking: Booking) -> ContactId {
  ContactId { spacecraft: booking.spacecraft, id: booking.contact_id }
}

data Refusal is Json { error: Text, message: Text, contacts: List<ContactId> }

// The reply to figures that would spoil these contacts. Like any 4xx, it undoes the change.
pub fn refusal(contacts: List<ContactId>) -> Response {
  message = "These confirmed contacts wouldn't fit the new figures. Release them first."
  http.json(409, json.encode(Refusal { error: "contacts_affected", message, contacts }))
}
