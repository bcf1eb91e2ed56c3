// The lemma which shows that a booking keeps the rows valid.
part of valid

pub proof fn booking_keeps_valid(
  before: State,
  after: State,
  spacecraft: Text,
  id: Text,
  contact: Contact,
  wanted: Wanted,
  now: Int,
) {
  require is_valid(before), search.fits(contact.pair, wanted, before, spacecraft, now)
  require after.has_confirmed(before, spacecraft, id, contact)
  require identical(after.spacecraft, before.spacecraft),
    identical(after.visibility, before.visibility)
  claim is_valid(after)
    and books_only_free_time(before, after, now)
    and uses_supplied_round_trips(before, after)

  prove books_only_free_time(before, after, now)
  prove are_bookings_findable(after)
  prove every dish: DishId, start: Int, other_start: Int {
    if after.bookings.row((dish, start)) is some(added)
        and before.bookings.row((dish, start)) is none
        and before.bookings.row((dish, other_start)) is some(other) {
      not added.period.overlaps(other.period)
    }
  } by {
    if after.bookings.row((dish, start)) is some(added) {
      spec later = max(start, other_start)
      prove later >= added.period.end or before.is_free(added.spacecraft, dish, now, later)
    }
  }

  prove are_dishes_unshared(after)
}
