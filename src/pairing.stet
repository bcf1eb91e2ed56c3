// Pairs a sending period with the listening that its reply needs.
import server/store
import ./agendas { Agenda, Slot }
import ./handover { are_spanned, can_hear, is_heard, is_ranked, is_relay, OverlapSeconds }
import ./network { day, is_in_order, RoundTrip, RoundTripSeconds }
import ./periods { is_inside_any, is_rising, Period }

// No booking is longer than this, which bounds how far back a search for clashes has to look.
pub const max_sending_seconds = day

pub type SendingSeconds = Int where 1 <= it <= max_sending_seconds

// A request to send for `sending_seconds`, beginning at any second in `starts`.
pub data Wanted { starts: Period, sending_seconds: SendingSeconds, overlap_seconds: OverlapSeconds }

pub type Pair {
  pub readonly sending: Slot,
  pub readonly listening: List<Slot>,
  pub readonly round_trip_seconds: RoundTripSeconds,
  pub readonly overlap_seconds: OverlapSeconds,
}
  claim is_relay(
    @listening,
    @sending.period.start + @round_trip_seconds,
    @sending.period.end + @round_trip_seconds,
    @overlap_seconds,
  )

pub Pair is store.Row

pub spec fn Pair.has_round_trip_from(self, round_trips: [RoundTrip]) -> Bool {
  any supplied in round_trips {
    supplied.period.start <= @sending.period.start
      and @sending.period.end <= supplied.period.end
      and supplied.seconds == @round_trip_seconds
  }
}

pub fn Pair.agrees_with(self, round_trips: [RoundTrip]) -> Bool {
  claim result == @has_round_trip_from(round_trips)

  round_trips.any(supplied => {
    supplied.period.contains(@sending.period) and supplied.seconds == @round_trip_seconds
  })
}

// The pair is what was asked for, and its round trip is supplied for all of its sending.
pub spec fn Pair.answers(self, wanted: Wanted, round_trips: [RoundTrip]) -> Bool {
  wanted.starts.has(@sending.period.start)
    and @sending.period.end == @sending.period.start + wanted.sending_seconds
    and @overlap_seconds == wanted.overlap_seconds
    and @has_round_trip_from(round_trips)
}

// The second at which the reply ends.
pub spec fn Pair.end(self) -> Int { @sending.period.end + @round_trip_seconds }

pub spec fn Pair.sends_for(self, seconds: Int) -> Bool {
  @sending.period.end == @sending.period.start + seconds
}

pub fn Pair.has_begun_sending(self, now: Int) -> Bool { @sending.period.start <= now }

pub fn Pair.has_begun_listening(self, now: Int) -> Bool { @listening[0].period.start <= now }

pub spec fn Pair.has_slot(self, slot: Slot) -> Bool { slot == @sending or @listening.has(slot) }

pub spec fn Pair.is_inside(self, range: Period) -> Bool {
  range.contains(@sending.period) and every leg in @listening { range.contains(leg.period) }
}

// It starts sooner than the other, or else at the same second and with no more handovers.
pub spec fn Pair.is_as_good_as(self, other: Pair) -> Bool {
  @sending.period.start < other.sending.period.start
    or (@sending.period.start == other.sending.period.start
      and @listening.size <= other.listening.size)
}

// Whether this is `earlier` with its end cut off, so that it needs no time which that didn't.
pub fn Pair.is_cut_from(self, earlier: Pair) -> Bool {
  @sending.is_start_of(earlier.sending)
    and @sending.period.end < earlier.sending.period.end
    and @round_trip_seconds == earlier.round_trip_seconds
    and @overlap_seconds == earlier.overlap_seconds
    and @listening.size <= earlier.listening.size
    and every i in 0..@listening.size { @listening[i].is_start_of(earlier.listening[i]) }
}

pub fn Pair.shortened(self, sending_seconds: SendingSeconds) -> Pair {
  require sending_seconds < @sending.period.seconds()
  claim result.is_cut_from(self) and result.sends_for(sending_seconds)

  end = @sending.period.start + sending_seconds
  listening = handover.cut_back(@listening, end + @round_trip_seconds)
  Pair { ..self, sending: @sending.until(end), listening }
}

// Returns a period that includes every second which a pair for this request could use.
pub fn Wanted.horizon(self, round_trips: [RoundTrip]) -> Period {
  claim every pair: Pair {
    if pair.answers(self, round_trips) { pair.is_inside(result) }
  }

  longest = round_trips.map(round_trip => round_trip.seconds).max() else 0
  Period { start: @starts.start, end: @starts.end + @sending_seconds + longest }
}

// Returns whether the sending could lie inside `period`.
pub fn Wanted.fits_in(self, period: Period) -> Bool {
  start = max(@starts.start, period.start)
  @starts.has(start) and start + @sending_seconds <= period.end
}

pub spec fn is_available(slot: Slot, agendas: [Agenda]) -> Bool {
  any agenda in agendas {
    agenda.dish == slot.dish and agenda.is_free_during(slot.period.start, slot.period.end)
  }
}

pub spec fn Pair.has_free_dishes(self, agendas: [Agenda]) -> Bool {
  is_available(@sending, agendas) and every leg in @listening { is_available(leg, agendas) }
}

// However long any dish stays free from the slot's start, the slot's own dish does too. If that
// other dish comes first by name, the slot's stays free for at least a second more.
pub spec fn has_best_dish(slot: Slot, agendas: [Agenda]) -> Bool {
  start = slot.period.start
  every rival in agendas {
    every end: Int {
      if start < end and rival.is_free_during(start, end) {
        needed = if rival.dish < slot.dish { end + 1 } else { end }
        any own in agendas { own.dish == slot.dish and own.is_free_during(start, needed) }
      }
    }
  }
}

// No dish is free for all of the slot and for a second more.
pub spec fn is_longest(slot: Slot, agendas: [Agenda]) -> Bool {
  every agenda in agendas {
    not agenda.is_free_during(slot.period.start, slot.period.end + 1)
  }
}

// Returns the pair that starts first, or none if none fits. The round trips have to be in order.
pub fn earliest_pair(wanted: Wanted, round_trips: [RoundTrip], agendas: [Agenda]) -> Pair? {
  claim if result is some(pair) { pair.answers(wanted, round_trips) }

  // Whichever second of the command is answered, somebody is listening when the answer arrives.
  claim if result is some(pair) {
    every sent in pair.sending.period.start..pair.sending.period.end {
      is_heard(pair.listening, sent + pair.round_trip_seconds)
    }
  }

  claim if result is some(pair) { pair.has_free_dishes(agendas) }

  claim if result is some(pair) {
    has_best_dish(pair.sending, agendas)
      and every leg in pair.listening { has_best_dish(leg, agendas) }
  }

  claim if result is some(pair) {
    every leg in pair.listening { leg.period.end == pair.end() or is_longest(leg, agendas) }
  }

  // A request that fits is never refused. No pair starts sooner, or as soon with fewer handovers.
  claim every other: Pair {
    if is_in_order(round_trips)
        and other.answers(wanted, round_trips)
        and other.has_free_dishes(agendas) {
      result is some(pair) and pair.is_as_good_as(other)
    }
  }

  claim terminates

  horizon = wanted.horizon(round_trips)
  openings = best_openings(agendas, horizon)

  // Whatever the agendas could serve, these openings could too, so the search needs no others.
  prove every other: Pair {
    if other.answers(wanted, round_trips) and other.has_free_dishes(agendas) {
      other.is_spanned(openings)
    }
  }

  found = earliest_among(wanted, round_trips, openings)
  prove if found is some(pair) { pair.is_inside(horizon) }
  found
}

spec fn Pair.is_for(self, sending: Slot, round_trip_seconds: Int, overlap_seconds: Int) -> Bool {
  @sending == sending
    and @round_trip_seconds == round_trip_seconds
    and @overlap_seconds == overlap_seconds
}

pub spec fn Pair.can_listen(self, agendas: [Agenda]) -> Bool {
  every leg in @listening { is_available(leg, agendas) }
}

// Returns a pair with this very sending, or none if its reply can't be heard.
pub fn with_sending(
  sending: Slot,
  round_trip_seconds: RoundTripSeconds,
  overlap_seconds: OverlapSeconds,
  agendas: [Agenda],
) -> Pair? {
  claim if result is some(pair) {
    pair.is_for(sending, round_trip_seconds, overlap_seconds) and every leg in pair.listening {
      is_available(leg, agendas)
        and has_best_dish(leg, agendas)
        and (leg.period.end == pair.end() or is_longest(leg, agendas))
    }
  }

  claim every other: Pair {
    if other.is_for(sending, round_trip_seconds, overlap_seconds) and other.can_listen(agendas) {
      result is some(pair) and pair.listening.size <= other.listening.size
    }
  }

  reply = sending.period.shifted(round_trip_seconds)
  openings = best_openings(agendas, reply)
  prove every other: Pair {
    if other.is_for(sending, round_trip_seconds, overlap_seconds) and other.can_listen(agendas) {
      are_spanned(other.listening, openings)
        and can_hear(openings, reply.start, reply.end, overlap_seconds)
    }
  } by {
    handover.relay_is_heard(other.listening, openings, reply.start, reply.end, overlap_seconds)
  }

  listening = try handover.relay(openings, reply, overlap_seconds)
  Pair { sending, listening, round_trip_seconds, overlap_seconds }
}

// Each of its slots could go to one of the openings, though perhaps on another dish.
spec fn Pair.is_spanned(self, openings: [Slot]) -> Bool {
  (any opening in openings { opening.period.contains(@sending.period) })
    and are_spanned(@listening, openings)
}

fn earliest_among(wanted: Wanted, round_trips: [RoundTrip], openings: [Slot]) -> Pair? {
  proved require is_ranked(openings)
  claim if result is some(pair) {
    pair.answers(wanted, round_trips) and pair.is_best_of(openings)
  }

  claim if result is some(pair) {
    every sent in pair.sending.period.start..pair.sending.period.end {
      is_heard(pair.listening, sent + pair.round_trip_seconds)
    }
  }

  claim every other: Pair {
    if is_in_order(round_trips)
        and other.answers(wanted, round_trips)
        and other.is_spanned(openings) {
      result is some(pair) and pair.is_as_good_as(other)
    }
  }

  seconds = wanted.sending_seconds
  stretches = handover.unbroken_stretches(openings, wanted.overlap_seconds)
  periods = openings.map(opening => opening.period)
  sendable = long_enough(periods, wanted)
  hearable = long_enough(stretches, wanted)
  prove every other: Pair {
    if other.answers(wanted, round_trips) and other.is_spanned(openings) {
      is_possible(other.sending.period.start, seconds, other.round_trip_seconds, sendable, hearable)
    }
  } by {
    spec start = other.sending.period.start
    spec arrival = start + other.round_trip_seconds
    handover.relay_is_heard(
      other.listening,
      openings,
      arrival,
      arrival + seconds,
      wanted.overlap_seconds,
    )
    handover.heard_in_one_stretch(
      stretches,
      openings,
      arrival,
      arrival + seconds,
      wanted.overlap_seconds,
    )
    prove is_inside_any(sendable, start, start + seconds)
    prove is_inside_any(hearable, arrival, arrival + seconds)
  }

  for done, round_trip in round_trips {
    invariant every i in 0..done {
      every start: Int {
        if wanted.can_start(start, round_trips[i].period) {
          not is_possible(start, seconds, round_trips[i].seconds, sendable, hearable)
        }
      }
    }

    start = earliest_start(wanted, round_trip, sendable, hearable) else continue
    sending = Period { start, end: start + seconds }
    return pair_for(sending, round_trip.seconds, wanted.overlap_seconds, openings)
  }

  none
}

spec fn Pair.is_best_of(self, openings: [Slot]) -> Bool {
  handover.is_within_best(@sending, openings) and every leg in @listening {
    handover.is_within_best(leg, openings)
      and (leg.period.end == @end() or handover.is_longest(leg, openings))
  }
}

// Returns the free periods that start in `range`, less those that would never be chosen.
fn best_openings(agendas: [Agenda], range: Period) -> List<Slot> {
  claim is_ranked(result)
  claim every slot: Slot {
    if range.has(slot.period.start) and handover.is_within_best(slot, result) {
      is_available(slot, agendas) and has_best_dish(slot, agendas)
    }
  }

  claim every slot: Slot {
    if range.has(slot.period.start) and is_available(slot, agendas) {
      any opening in result { opening.period.contains(slot.period) }
    }
  }

  claim every slot: Slot {
    if range.has(slot.period.start)
        and slot.period.end < range.end
        and handover.is_longest(slot, result) {
      is_longest(slot, agendas)
    }
  }

  handover.outermost(openings_in(agendas, range))
}

// Each run of free seconds that starts in `range` lies inside one of the dish's openings.
spec fn is_listed(agenda: Agenda, range: Period, openings: [Slot]) -> Bool {
  every start: Int, end: Int {
    if range.has(start) and start < end and agenda.is_free_during(start, end) {
      any opening in openings {
        opening.dish == agenda.dish and opening.period.start <= start and end <= opening.period.end
      }
    }
  }
}

fn openings_in(agendas: [Agenda], range: Period) -> List<Slot> {
  claim every opening in result { is_available(opening, agendas) }
  claim every agenda in agendas { is_listed(agenda, range, result) }

  var openings = List<Slot>()
  for agenda in agendas { openings.append(openings_of(agenda, range)) }

  openings
}

// An opening that outlasts the range keeps its real end, since that decides which dish is chosen.
fn openings_of(agenda: Agenda, range: Period) -> List<Slot> {
  claim every opening in result {
    opening.dish == agenda.dish and agenda.is_free_during(opening.period.start, opening.period.end)
  }

  claim is_listed(agenda, range, result)

  free = agenda.free_periods(Period { start: range.start, end: Int.max_value() })
  free.filter(period => period.start < range.end).map(period => Slot { dish: agenda.dish, period })
}

spec fn can_search(periods: [Period], seconds: Int) -> Bool {
  is_rising(periods) and every period in periods { period.end - period.start >= seconds }
}

fn long_enough(periods: [Period], wanted: Wanted) -> List<Period> {
  claim if is_rising(periods) { can_search(result, wanted.sending_seconds) }
  claim every start: Int {
    is_inside_any(result, start, start + wanted.sending_seconds)
      == is_inside_any(periods, start, start + wanted.sending_seconds)
  }

  periods.filter(period => period.end - period.start >= wanted.sending_seconds)
}

spec fn Wanted.can_start(self, start: Int, period: Period) -> Bool {
  @starts.start <= start < @starts.end
    and period.start <= start
    and start + @sending_seconds <= period.end
}

// A command that starts at `start` can be sent, and its reply can be heard.
spec fn is_possible(
  start: Int,
  seconds: Int,
  round_trip_seconds: Int,
  sendable: [Period],
  hearable: [Period],
) -> Bool {
  arrival = start + round_trip_seconds
  is_inside_any(sendable, start, start + seconds)
    and is_inside_any(hearable, arrival, arrival + seconds)
}

// Puts the start off until the command can be sent, then until its reply can be heard, and so on
// until both are true at once.
fn earliest_start(
  wanted: Wanted,
  round_trip: RoundTrip,
  sendable: [Period],
  hearable: [Period],
) -> Int? {
  proved require can_search(sendable, wanted.sending_seconds)
    and can_search(hearable, wanted.sending_seconds)
  claim if result is some(start) {
    wanted.can_start(start, round_trip.period)
      and is_possible(start, wanted.sending_seconds, round_trip.seconds, sendable, hearable)
  }

  claim every other: Int {
    if wanted.can_start(other, round_trip.period)
        and is_possible(other, wanted.sending_seconds, round_trip.seconds, sendable, hearable) {
      result is some(start) and start <= other
    }
  }

  seconds = wanted.sending_seconds
  var start = max(wanted.starts.start, round_trip.period.start)
  while start < wanted.starts.end and start + seconds <= round_trip.period.end {
    // No start that would work has been passed over.
    invariant every other: Int {
      if wanted.can_start(other, round_trip.period)
          and is_possible(other, seconds, round_trip.seconds, sendable, hearable) {
        start <= other
      }
    }

    sent = try first_fit(sendable, start, seconds)
    heard = try first_fit(hearable, sent + round_trip.seconds, seconds)
    if heard == start + round_trip.seconds { return start }
    start = heard - round_trip.seconds
  }

  none
}

// Returns the first second, from `from` on, at which `seconds` fit in one of the periods. They all
// have to be long enough, and in order of both start and end.
fn first_fit(periods: [Period], from: Int, seconds: Int) -> Int? {
  proved require can_search(periods, seconds)
  claim if result is some(start) {
    from <= start and is_inside_any(periods, start, start + seconds)
  }

  claim every other: Int {
    if from <= other and is_inside_any(periods, other, other + seconds) {
      result is some(start) and start <= other
    }
  }

  end = from + seconds
  period = try periods.get(periods.partition_point(period => period.end < end))
  max(period.start, from)
}

fn pair_for(
  period: Period,
  round_trip_seconds: RoundTripSeconds,
  overlap_seconds: OverlapSeconds,
  openings: [Slot],
) -> Pair? {
  proved require is_ranked(openings)
  claim if result is some(pair) {
    pair.sending.period == period
      and pair.round_trip_seconds == round_trip_seconds
      and pair.overlap_seconds == overlap_seconds
      and pair.is_best_of(openings)
  }

  claim if result is some(pair) {
    every sent in period.start..period.end { is_heard(pair.listening, sent + round_trip_seconds) }
  }

  claim if (any opening in openings { opening.period.contains(period) })
      and can_hear(
        openings,
        period.start + round_trip_seconds,
        period.end + round_trip_seconds,
        overlap_seconds,
      ) {
    result is not none
  }

  claim every other: Pair {
    if result is some(pair)
        and other.sending.period == period
        and other.round_trip_seconds == round_trip_seconds
        and other.overlap_seconds == overlap_seconds
        and are_spanned(other.listening, openings) {
      pair.listening.size <= other.listening.size
    }
  }

  sender = try handover.longest_from(openings, period.start)
  if not sender.period.contains(period) { return none }

  reply = period.shifted(round_trip_seconds)
  listening = try handover.relay(openings, reply, overlap_seconds)
  Pair {
    sending: Slot { dish: sender.dish, period },
    listening,
    round_trip_seconds,
    overlap_seconds,
  }
}
