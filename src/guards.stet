// The guards that `State.rules` runs across tables. Each looks only at what a change has touched.
// A new contact isn't blamed for the bookings around it, which may date from other figures, and
// nor is a sending that a refit has kept, or what's left of a shortened contact.
import ./agendas { Booking }
import ./conflicts { ContactId, from_now }
import ./contact { Contact, Status }
import ./network { DishId }
import ./periods { Period }
import ./state { State }

// A booking only changes along with its contact's status or revision, and then all of that
// contact's are checked.
pub fn keeps_contacts_whole(before: State, after: State) -> Bool {
  are_contacts_whole = after.contacts.all_changes(before.contacts, ((spacecraft, id), _, later) => {
    contact = later else return false
    expected = if contact.status is :confirmed { contact.bookings(spacecraft, id) } else { [] }
    after.bookings.count_by(it => it.contact, id) == expected.size
      and expected.all(((place, booking)) => after.bookings.get(place) == some(booking))
  })

  are_contacts_whole and after.bookings.all_changes(before.bookings, (_, removed, added) => {
    [removed, added].all(
      row => row is not some(booking) or version_of(booking, after) != version_of(booking, before)
    )
  })
}

fn version_of(booking: Booking, state: State) -> (Status, Size)? {
  state.contacts.read(
    (booking.spacecraft, booking.contact_id),
    contact => (contact.status, contact.revision),
  )
}

pub fn keeps_bookings_in_sight(before: State, after: State, now: Int) -> Bool {
  are_new_contacts_seen = all_dishes_used(before, after, (contact, dish, span) => {
    not conflicts.out_of_sight(after, contact.spacecraft, dish, span).has(contact)
  })

  are_new_contacts_seen
    and after.visibility.all_changes(before.visibility, ((spacecraft, dish), _, _) => {
      conflicts.out_of_sight(after, spacecraft, dish, from_now(now)).is_empty()
    })
}

pub fn keeps_bookings_apart(before: State, after: State, now: Int) -> Bool {
  do_new_contacts_fit = all_dishes_used(before, after, (contact, dish, span) => {
    is_clear_of_others(after, contact, dish, span)
  })

  do_new_contacts_fit and after.dishes.all_changes(before.dishes, (dish, former, later) => {
    is_slower = later is some(supplied) and supplied.is_slower_than(former)
    conflicts.crowded(after, dish, is_slower, now).is_empty()
  })
}

// Whether each of the contact's bookings on the dish that's inside `span` is apart from every other
// contact's, with time to turn. None may end after `span`.
fn is_clear_of_others(state: State, contact: ContactId, dish: DishId, span: Period) -> Bool {
  turning_seconds = state.turning_seconds(dish)
  var own_end = Int.min_value(), others_end = Int.min_value()
  for booking in state.bookings_during(dish, span.widened(turning_seconds)) {
    if booking.contact_id == contact.id {
      if booking.period.start < span.start { continue }
      if booking.period.start < others_end { return false }
      own_end = max(own_end, booking.period.end)
    } else {
      turn = if booking.spacecraft == contact.spacecraft { 0 } else { turning_seconds }
      if booking.period.start - turn < own_end { return false }
      others_end = max(others_end, booking.period.end + turn)
    }
  }

  true
}

pub fn keeps_round_trips_right(before: State, after: State, now: Int) -> Bool {
  do_new_contacts_agree = after.contacts.all_changes(
    before.contacts,
    ((spacecraft, _), earlier, later) => {
      contact = later else return true
      books_nothing(earlier, contact) or contact.pair.agrees_with(after.round_trips(spacecraft))
    },
  )

  do_new_contacts_agree and after.spacecraft.all_changes(before.spacecraft, (spacecraft, _, _) => {
    conflicts.mistimed(after, spacecraft, now).is_empty()
  })
}

// Whether the contact has been released or shortened.
fn books_nothing(earlier: read Contact?, later: Contact) -> Bool {
  later.status is :released or (earlier is some(longer) and later.pair.is_cut_from(longer.pair))
}

// Tests each dish of each new or refitted contact, given the time from its first new booking to its
// last.
fn all_dishes_used(
  before: State,
  after: State,
  rule: fn(ContactId, DishId, Period) -> Bool,
) -> Bool {
  after.contacts.all_changes(before.contacts, ((spacecraft, id), earlier, later) => {
    contact = later else return true
    keeps_sending = earlier?.pair.sending == contact.pair.sending
    first = if keeps_sending { contact.pair.listening[0] } else { contact.pair.sending }
    span = Period { start: first.period.start, end: contact.end() }
    books_nothing(earlier, contact)
      or contact.dishes().all(dish => rule(ContactId { spacecraft, id }, dish, span))
  })
}
