// Pairs a sending period with the listening that its reply needs.
import server/store
import ./agendas { Agenda, Slot }
import ./handover { is_heard, is_relay, is_within_any, OverlapSeconds }
import ./network { day, RoundTrip, RoundTripSeconds }
import ./periods { Period }

// No booking is longer than this, which bounds how far back a search for clashes has to look.
pub const max_sending_seconds = day

pub type SendingSeconds = Int where 1 <= it <= max_sending_seconds

// A request to send for `sending_seconds`, beginning at any second in `starts`.
pub data Wanted { starts: Period, sending_seconds: SendingSeconds, overlap_seconds: OverlapSeconds }

pub type Pair {
  pub readonly sending: Slot,
  pub readonly listening: List<Slot>,
  pub readonly round_trip_seconds: RoundTripSeconds,
  pub readonly overlap_seconds: OverlapSeconds,
}
  claim is_relay(
    @listening,
    @sending.period.start + @round_trip_seconds,
    @sending.period.end + @round_trip_seconds,
    @overlap_seconds,
  )

pub Pair is store.Row

pub fn Pair.agrees_with(self, round_trips: [RoundTrip]) -> Bool {
  round_trips.any(supplied => {
    supplied.period.contains(@sending.period) and supplied.seconds == @round_trip_seconds
  })
}

// Returns a period that includes every second which a pair for this request could use.
pub fn Wanted.horizon(self, round_trips: [RoundTrip]) -> Period {
  longest = round_trips.map(round_trip => round_trip.seconds).max() else 0
  Period { start: @starts.start, end: @starts.end + @sending_seconds + longest }
}

// Returns whether the sending could lie inside `period`.
pub fn Wanted.fits_in(self, period: Period) -> Bool {
  start = max(@starts.start, period.start)
  @starts.has(start) and start + @sending_seconds <= period.end
}

pub spec fn is_available(slot: Slot, agendas: [Agenda]) -> Bool {
  any agenda in agendas {
    agenda.dish == slot.dish and agenda.is_free_during(slot.period.start, slot.period.end)
  }
}

// However long any dish stays free from the slot's start, the slot's own dish does too. If that
// other dish comes first by name, the slot's stays free for at least a second more.
pub spec fn has_best_dish(slot: Slot, agendas: [Agenda]) -> Bool {
  start = slot.period.start
  every rival in agendas {
    every end: Int {
      if start < end and rival.is_free_during(start, end) {
        needed = if rival.dish < slot.dish { end + 1 } else { end }
        any own in agendas { own.dish == slot.dish and own.is_free_during(start, needed) }
      }
    }
  }
}

// Returns the pair that starts first, or none if none fits. The round trips have to be in order.
pub fn earliest_pair(wanted: Wanted, round_trips: [RoundTrip], agendas: [Agenda]) -> Pair? {
  claim if result is some(pair) {
    wanted.starts.has(pair.sending.period.start)
      and pair.sending.period.end == pair.sending.period.start + wanted.sending_seconds
      and pair.overlap_seconds == wanted.overlap_seconds
  }

  claim if result is some(pair) {
    any supplied in round_trips {
      supplied.period.contains(pair.sending.period) and supplied.seconds == pair.round_trip_seconds
    }
  }

  // Whichever second of the command is answered, somebody is listening when the answer arrives.
  claim if result is some(pair) {
    every sent in pair.sending.period.start..pair.sending.period.end {
      is_heard(pair.listening, sent + pair.round_trip_seconds)
    }
  }

  claim if result is some(pair) {
    is_available(pair.sending, agendas)
      and every leg in pair.listening { is_available(leg, agendas) }
  }

  claim if result is some(pair) {
    has_best_dish(pair.sending, agendas)
      and every leg in pair.listening { has_best_dish(leg, agendas) }
  }

  openings = handover.outermost(openings_in(agendas, wanted.horizon(round_trips)))
  sendable = long_enough(openings.map(opening => opening.period), wanted)
  hearable = long_enough(handover.unbroken_stretches(openings, wanted.overlap_seconds), wanted)
  for round_trip in round_trips {
    start = earliest_start(wanted, round_trip, sendable, hearable) else continue
    sending = Period { start, end: start + wanted.sending_seconds }
    return pair_for(sending, round_trip.seconds, wanted.overlap_seconds, openings)
      else panic("the search only finds starts that have dishes")
  }

  none
}

// Each run of free seconds that starts in `range` lies inside one of the dish's openings.
spec fn is_listed(agenda: Agenda, range: Period, openings: [Slot]) -> Bool {
  every start: Int, end: Int {
    if range.has(start) and start < end and agenda.is_free_during(start, end) {
      any opening in openings {
        opening.dish == agenda.dish and opening.period.start <= start and end <= opening.period.end
      }
    }
  }
}

fn openings_in(agendas: [Agenda], range: Period) -> List<Slot> {
  claim every opening in result { is_available(opening, agendas) }
  claim every agenda in agendas { is_listed(agenda, range, result) }

  var openings = List<Slot>()
  for agenda in agendas { openings.append(openings_of(agenda, range)) }

  openings
}

// An opening that outlasts the range keeps its real end, since that decides which dish is chosen.
fn openings_of(agenda: Agenda, range: Period) -> List<Slot> {
  claim every opening in result {
    opening.dish == agenda.dish and agenda.is_free_during(opening.period.start, opening.period.end)
  }

  claim is_listed(agenda, range, result)

  free = agenda.free_periods(Period { start: range.start, end: Int.max_value() })
  free.filter(period => period.start < range.end).map(period => Slot { dish: agenda.dish, period })
}

fn long_enough(periods: [Period], wanted: Wanted) -> List<Period> {
  periods.filter(period => period.end - period.start >= wanted.sending_seconds)
}

// Puts the start off until the command can be sent, then until its reply can be heard, and so on
// until both are true at once.
fn earliest_start(
  wanted: Wanted,
  round_trip: RoundTrip,
  sendable: [Period],
  hearable: [Period],
) -> Int? {
  claim if result is some(start) {
    wanted.starts.has(start)
      and round_trip.period.start <= start <= round_trip.period.end - wanted.sending_seconds
  }

  seconds = wanted.sending_seconds
  var start = max(wanted.starts.start, round_trip.period.start)
  while start < wanted.starts.end and start + seconds <= round_trip.period.end {
    sent = try first_fit(sendable, start, seconds)
    heard = try first_fit(hearable, sent + round_trip.seconds, seconds)
    if heard == start + round_trip.seconds { return start }
    start = heard - round_trip.seconds
  }

  none
}

// Returns the first second, from `from` on, at which `seconds` fit in one of the periods. They all
// have to be long enough, and in order of both start and end.
fn first_fit(periods: [Period], from: Int, seconds: Int) -> Int? {
  period = try periods.get(periods.partition_point(period => period.end < from + seconds))
  max(period.start, from)
}

fn pair_for(
  period: Period,
  round_trip_seconds: RoundTripSeconds,
  overlap_seconds: OverlapSeconds,
  openings: [Slot],
) -> Pair? {
  sender = try handover.longest_from(openings, period.start)
  if not sender.period.contains(period) { return none }

  reply = Period { start: period.start + round_trip_seconds, end: period.end + round_trip_seconds }
  listening = try handover.relay(openings, reply, overlap_seconds)
  Pair {
    sending: Slot { dish: sender.dish, period },
    listening,
    round_trip_seconds,
    overlap_seconds,
  }
}
