// What's always true of the stored rows. Only proofs use this.
import ./agendas { Booking }
import ./network { DishId, is_in_order }
import ./pairing { max_sending_seconds }
import ./periods { is_merged }
import ./state { State }

// Each booking is kept under its start, and is short enough for `bookings_during` to find.
pub spec fn are_bookings_findable(state: State) -> Bool {
  every dish: DishId, start: Int {
    if state.bookings.row((dish, start)) is some(booking) {
      booking.period.start == start and booking.period.end - start <= max_sending_seconds
    }
  }
}

pub spec fn are_forecasts_tidy(state: State) -> Bool {
  (every spacecraft: Text {
    if state.spacecraft.row(spacecraft) is some(found) { is_in_order(found.round_trips) }
  })
    and every spacecraft: Text, dish: DishId {
      if state.visibility.row((spacecraft, dish)) is some(found) { is_merged(found.periods) }
    }
}

pub spec fn is_searchable(state: State) -> Bool {
  are_bookings_findable(state) and are_forecasts_tidy(state)
}
