// What the network scheduler supplies.
import ./periods { Period }

// Names have no capitals, so that one dish can't be booked twice under two spellings.
pub type Name = Text
  where 1 <= it.size <= 64 and it.bytes.all(byte => byte is 'a'..='z' | '0'..='9' | '-' | '_'),
    "must be 1 to 64 lower-case letters, digits, hyphens or underscores"

pub const day = 86_400

pub type TurningSeconds = Int where 0 <= it <= day

pub data DishId { station: Text, name: Text }
pub DishId is Ordered

pub data Dish { turning_seconds: TurningSeconds }

// `former` is none if the dish is new.
pub fn Dish.is_slower_than(self, former: Dish?) -> Bool {
  former is some(dish) and @turning_seconds > dish.turning_seconds
}

// When one dish can see one spacecraft. The periods are merged, so an unbroken pass is one period.
pub data Visibility { periods: List<Period> }

pub type RoundTripSeconds = Int where 1 <= it <= 30 * day

// A signal that's sent during `period` is back on Earth `seconds` later.
pub data RoundTrip { period: Period, seconds: RoundTripSeconds }

// The round trips are as `tidy_round_trips` returns them.
pub data Spacecraft { round_trips: List<RoundTrip> = [] }

// Names one of the lists that the scheduler supplies for a spacecraft.
pub type Forecast = visibility(DishId) | round_trips

pub data Planner { name: Text }

pub spec fn takes(round_trips: [RoundTrip], sent: Int, seconds: Int) -> Bool {
  any supplied in round_trips {
    supplied.period.start <= sent < supplied.period.end and supplied.seconds == seconds
  }
}

pub spec fn is_in_order(round_trips: [RoundTrip]) -> Bool {
  every j in 0..round_trips.size {
    every i in 0..j { round_trips[i].period.end <= round_trips[j].period.start }
  }
}

// Returns the round trip that's supplied for all of `sending`, if there is one.
pub fn round_trip_for(sending: Period, round_trips: [RoundTrip]) -> RoundTripSeconds? {
  claim if result is some(seconds) {
    any supplied in round_trips {
      supplied.period.contains(sending) and supplied.seconds == seconds
    }
  }

  claim every supplied in round_trips {
    if is_in_order(round_trips) and supplied.period.contains(sending) {
      result == some(supplied.seconds)
    }
  }

  round_trips.first_where(supplied => supplied.period.contains(sending))?.seconds
}

// Sorts the round trips, and joins neighbors that agree, so that sending can run across them.
// Returns none if two of them overlap.
pub fn tidy_round_trips(supplied: [RoundTrip]) -> List<RoundTrip>? {
  claim if result is some(kept) {
    every sent: Int, seconds: Int { takes(kept, sent, seconds) == takes(supplied, sent, seconds) }
  }

  claim if result is some(kept) { is_in_order(kept) }

  sorted = supplied.sorted_by(round_trip => round_trip.period.start)
  var tidy = List<RoundTrip>()
  for done, next in sorted {
    invariant every sent: Int, seconds: Int {
      takes(tidy, sent, seconds) == takes(sorted[..done], sent, seconds)
    }

    if edit tidy.last() is some(last) {
      if next.period.start < last.period.end { return none }
      if next.period.start == last.period.end and next.seconds == last.seconds {
        last.period = Period { start: last.period.start, end: next.period.end }
        continue
      }
    }

    tidy.push(next)
  }

  tidy
}
