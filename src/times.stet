// Converts between the RFC 3339 times that clients use and the seconds that periods count.
import error
import time { Timestamp }
import ./periods { Period }

// A fraction is refused and not rounded, since either way of rounding would be wrong for some use.
pub type Time = Timestamp where it.to_parts().1 == 0, "must be a whole second"

pub fn second_of(given: Time) -> Int { given.to_parts().0 }

pub fn timestamp_of(second: Int) -> Timestamp { Timestamp.of(Moment.from_seconds(second)) }

pub fn period_between(start: Time, end: Time) -> Period {
  (first, last) = (second_of(start), second_of(end))
  if first >= last {
    fail error.bad_request("A period has to end after it starts.")
  }

  Period { start: first, end: last }
}
