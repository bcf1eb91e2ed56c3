// What a dish is booked for, and when that leaves it free.
import ./network { DishId, TurningSeconds }
import ./periods { gaps, includes, Period }

pub type Activity = sending | listening

// A period on one dish.
pub data Slot { dish: DishId, period: Period }

pub fn Slot.until(self, end: Int) -> Slot {
  Slot { dish: @dish, period: Period { start: @period.start, end } }
}

// Whether this is `whole`, or what's left once its end is cut off.
pub fn Slot.is_start_of(self, whole: Slot) -> Bool {
  @dish == whole.dish and @period.start == whole.period.start and @period.end <= whole.period.end
}

pub data Booking { period: Period, activity: Activity, spacecraft: Text, contact_id: Text }

// The booking leaves this second to `spacecraft`, on a dish that takes `turning_seconds` to turn.
pub spec fn Booking.leaves(self, second: Int, spacecraft: Str, turning_seconds: Int) -> Bool {
  turn = if @spacecraft == spacecraft { 0 } else { turning_seconds }
  second < @period.start - turn or second >= @period.end + turn
}

pub spec fn Booking.leaves_all(
  self,
  period: Period,
  spacecraft: Str,
  turning_seconds: Int,
) -> Bool {
  turn = if @spacecraft == spacecraft { 0 } else { turning_seconds }
  period.end <= @period.start - turn or period.start >= @period.end + turn
}

pub spec fn Booking.is_for(self, spacecraft: Str, id: Str) -> Bool {
  @spacecraft == spacecraft and @contact_id == id
}

pub spec fn Booking.is_past_part_of(self, whole: Booking, now: Int) -> Bool {
  @spacecraft == whole.spacecraft
    and @period.start == whole.period.start
    and @period.end == min(whole.period.end, now + 1)
}

// All that decides when one dish can serve one spacecraft. `turns_from` is the first second in
// which the dish could be turning toward it.
pub data Agenda {
  dish: DishId,
  spacecraft: Text,
  turns_from: Int,
  turning_seconds: TurningSeconds,
  visible: List<Period>,
  booked: List<Booking>,
}

pub spec fn Agenda.is_free(self, second: Int) -> Bool {
  includes(@visible, second)
    and second >= @turns_from + @turning_seconds
    and every booking in @booked { booking.leaves(second, @spacecraft, @turning_seconds) }
}

pub spec fn Agenda.is_free_during(self, start: Int, end: Int) -> Bool {
  every second in start..end { @is_free(second) }
}

// Returns the longest periods within `range` that a new contact could have.
pub fn Agenda.free_periods(self, range: Period) -> List<Period> {
  claim every second: Int {
    includes(result, second) == (range.has(second) and @is_free(second))
  }

  claim every i in 1..result.size { result[i - 1].end < result[i].start }
  claim every period in result { not includes(result, period.end) }

  // The dish needs a whole turn from `turns_from`. That's just after now, since an idle dish may be
  // pointing anywhere, or the end of another spacecraft's released use if that's later.
  too_soon = Period { start: Int.min_value(), end: @turns_from + @turning_seconds }
  out_of_sight = gaps(range, @visible)
  busy = @booked.map(booking => @with_turns(booking))
  gaps(range, busy + out_of_sight + [too_soon])
}

// The dish needn't turn between two contacts with the same spacecraft.
fn Agenda.with_turns(self, booking: Booking) -> Period {
  turn = if booking.spacecraft == @spacecraft { 0 } else { @turning_seconds }
  Period { start: booking.period.start - turn, end: booking.period.end + turn }
}
