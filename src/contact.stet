// A contact as it's stored. It has one status, which its sending and listening share.
import error
import server/store
import ./agendas { Activity, Booking, Slot }
import ./network { DishId }
import ./pairing { Pair, SendingSeconds }
import ./periods { Period }

pub type Status = confirmed | released

// `starts` is the window that the planner asked for, and `revision` counts refits and shortenings.
pub data Contact { pair: Pair, status: Status, starts: Period, revision: Size }
  where starts.has(pair.sending.period.start)

pub Contact is store.Row {
  version = 2
  fn upgrade(take old: ContactV1) -> Contact {
    starts = old.pair.sending.period.first_second()
    Contact { pair: old.pair, status: old.status, starts, revision: 0 }
  }
}

// A contact as it was saved before there were refits.
data ContactV1 { pair: Pair, status: Status }
pub ContactV1 is store.Row

// A dish, and the second at which the booking starts.
pub type BookingKey = (DishId, Int)

// Returns the second at which the reply ends.
pub fn Contact.end(self) -> Int { @pair.sending.period.end + @pair.round_trip_seconds }

pub spec fn Contact.is_unfinished(self, now: Int) -> Bool {
  @status is :confirmed and now < @pair.end()
}

// Whether this differs from `earlier` only in what a refit may change.
pub fn Contact.is_refit_of(self, earlier: Contact, now: Int) -> Bool {
  earlier.status is :confirmed
    and @status is :confirmed
    and @revision > earlier.revision
    and @starts == earlier.starts
    and @pair.sending.period.seconds() == earlier.pair.sending.period.seconds()
    and @pair.overlap_seconds == earlier.pair.overlap_seconds
    and not earlier.pair.has_begun_listening(now)
    and (@pair.sending == earlier.pair.sending or not earlier.pair.has_begun_sending(now))
}

// Whether this is `earlier` with its end cut off, and still has every second that has been sent.
pub fn Contact.is_shortening_of(self, earlier: Contact, now: Int) -> Bool {
  earlier.status is :confirmed
    and @status is :confirmed
    and @revision == earlier.revision + 1
    and @starts == earlier.starts
    and @pair.is_cut_from(earlier.pair)
    and now < @pair.sending.period.end
}

pub spec fn Contact.can_have_length(self, sending_seconds: Int, now: Int) -> Bool {
  Period { start, end } = @pair.sending.period
  @status is :confirmed and (start + sending_seconds == end or now < start + sending_seconds < end)
}

// Returns the contact's pair with this length, or none if it has that length already.
pub fn Contact.shorter_pair(self, sending_seconds: SendingSeconds, now: Int) -> Pair? {
  sending = @pair.sending.period
  if @status is :released { fail cannot_shorten("That contact has been released.") }
  if sending_seconds == sending.seconds() { return none }
  if @end() <= now { fail cannot_shorten("That contact is over.") }
  if sending_seconds > sending.seconds() {
    fail cannot_shorten("That contact is already shorter than that.")
  }

  // Whatever has been sent will be answered, and that reply has to be heard.
  if sending.start + sending_seconds <= now {
    fail cannot_shorten("That contact has already sent for longer than that.")
  }

  @pair.shortened(sending_seconds)
}

fn cannot_shorten(take reason: error.Sentence) -> error.Error {
  error.conflict(reason, code: "cannot_shorten")
}

pub fn Contact.dishes(self) -> Set<DishId> {
  var dishes = Set.of(@pair.listening.map(leg => leg.dish))
  dishes.add(@pair.sending.dish)
  dishes
}

// Returns the bookings that the contact has while it's confirmed. The wait for the reply has none.
pub fn Contact.bookings(self, spacecraft: Str, id: Str) -> List<(BookingKey, Booking)> {
  claim result.size == @pair.listening.size + 1
  claim result[0] == booking_for(@pair.sending, :sending, spacecraft, id)
  claim every i, leg in @pair.listening {
    result[i + 1] == booking_for(leg, :listening, spacecraft, id)
  }

  var rows: List<(BookingKey, Booking)> = [booking_for(@pair.sending, :sending, spacecraft, id)]
  for leg in @pair.listening { rows.push(booking_for(leg, :listening, spacecraft, id)) }
  rows
}

fn booking_for(slot: Slot, activity: Activity, spacecraft: Str, id: Str) -> (BookingKey, Booking) {
  booking = Booking { period: slot.period, activity, spacecraft, contact_id: id }
  ((slot.dish, slot.period.start), booking)
}
