// Finds the pair for a request. The claims here speak of all that's stored, and not of what the
// search chooses to fetch.
part proofs/search

import error
import ./agendas { Agenda, Slot }
import ./network { DishId }
import ./pairing { Pair, Wanted }
import ./periods { Period }
import ./state { State }
import ./valid { is_searchable }

pub spec fn is_available(slot: Slot, state: State, spacecraft: Str, now: Int) -> Bool {
  state.is_free_during(spacecraft, slot.dish, now, slot.period.start, slot.period.end)
}

// The pair is what was asked for, has the stored round trip, and uses dishes only while they're
// free.
pub spec fn fits(pair: Pair, wanted: Wanted, state: State, spacecraft: Str, now: Int) -> Bool {
  state.spacecraft.row(spacecraft) is some(found)
    and pair.answers(wanted, found.round_trips)
    and is_available(pair.sending, state, spacecraft, now)
    and every leg in pair.listening { is_available(leg, state, spacecraft, now) }
}

// However long any dish stays free from the slot's start, the slot's own dish does too. If that
// other dish comes first by name, the slot's stays free for at least a second more.
spec fn has_best_dish(slot: Slot, state: State, spacecraft: Str, now: Int) -> Bool {
  start = slot.period.start
  every rival: DishId, end: Int {
    if start < end and state.is_free_during(spacecraft, rival, now, start, end) {
      needed = if rival < slot.dish { end + 1 } else { end }
      state.is_free_during(spacecraft, slot.dish, now, start, needed)
    }
  }
}

spec fn has_best_dishes(pair: Pair, state: State, spacecraft: Str, now: Int) -> Bool {
  has_best_dish(pair.sending, state, spacecraft, now)
    and every leg in pair.listening { has_best_dish(leg, state, spacecraft, now) }
}

// No dish is free for all of the slot and for a second more.
spec fn is_longest(slot: Slot, state: State, spacecraft: Str, now: Int) -> Bool {
  every dish: DishId {
    not state.is_free_during(spacecraft, dish, now, slot.period.start, slot.period.end + 1)
  }
}

spec fn hands_over_late(pair: Pair, state: State, spacecraft: Str, now: Int) -> Bool {
  every leg in pair.listening {
    leg.period.end == pair.end() or is_longest(leg, state, spacecraft, now)
  }
}

pub fn find_pair(state: State, spacecraft: Str, wanted: Wanted, now: Int) -> Pair {
  claim if is_searchable(state) and succeeds { fits(result, wanted, state, spacecraft, now) }
  claim if is_searchable(state) and succeeds { has_best_dishes(result, state, spacecraft, now) }
  claim if is_searchable(state) and succeeds { hands_over_late(result, state, spacecraft, now) }

  // A dish is never handed its own reception.
  claim if is_searchable(state) and succeeds {
    every i in 1..result.listening.size { result.listening[i - 1].dish != result.listening[i].dish }
  }

  // A request that fits is never refused. No pair starts sooner, or as soon with fewer handovers.
  claim every other: Pair {
    if is_searchable(state) and fits(other, wanted, state, spacecraft, now) {
      succeeds and result.is_as_good_as(other)
    }
  }

  prove every other: Pair {
    if fits(other, wanted, state, spacecraft, now) { now < other.sending.period.start }
  } by {
    // The sending's first second is free, and no second is free until after now.
    prove state.is_free(spacecraft, other.sending.dish, now, other.sending.period.start)
  }

  if wanted.starts.end - 1 <= now {
    fail error.conflict("That time has passed.", code: "too_late")
  }

  round_trips = state.round_trips(spacecraft)
  if not round_trips.any(round_trip => wanted.fits_in(round_trip.period)) {
    fail error.conflict(
      "No one round trip has been supplied for the whole of the sending.",
      code: "no_round_trip",
    )
  }

  horizon = wanted.horizon(round_trips)
  agendas = state.agendas(spacecraft, horizon, now)
  proof if is_searchable(state) { agendas_serve(agendas, horizon, state, spacecraft, now) }
  prove every other: Pair {
    if is_searchable(state) and fits(other, wanted, state, spacecraft, now) {
      other.has_free_dishes(agendas)
    }
  }

  pair = pairing.earliest_pair(wanted, round_trips, agendas)
    else fail error.conflict("No dishes are free to both send and listen.", code: "no_antenna_time")
  prove pair.is_inside(horizon)
  prove if is_searchable(state) {
    fits(pair, wanted, state, spacecraft, now) and hands_over_late(pair, state, spacecraft, now)
  }

  proof if is_searchable(state) { handovers_change_dish(pair, wanted, state, spacecraft, now) }
  pair
}

// The pair has `earlier`'s sending and overlap, and the stored round trip, and listens on free
// dishes.
spec fn can_replace(pair: Pair, earlier: Pair, state: State, spacecraft: Str, now: Int) -> Bool {
  pair.sending == earlier.sending
    and pair.overlap_seconds == earlier.overlap_seconds
    and state.spacecraft.row(spacecraft) is some(found)
    and pair.has_round_trip_from(found.round_trips)
    and every leg in pair.listening { is_available(leg, state, spacecraft, now) }
}

// Keeps `earlier`'s sending and overlap, and finds the listening for the round trip that's now
// supplied. It doesn't ask whether the sending's dish is free.
pub fn find_listening(state: State, spacecraft: Str, earlier: Pair, now: Int) -> Pair? {
  claim if result is some(pair) {
    pair.sending == earlier.sending and pair.overlap_seconds == earlier.overlap_seconds
  }

  claim if is_searchable(state) and result is some(pair) {
    can_replace(pair, earlier, state, spacecraft, now)
      and hands_over_late(pair, state, spacecraft, now)
      and every leg in pair.listening { has_best_dish(leg, state, spacecraft, now) }
  }

  // A reply that can be heard is never lost, and has the fewest handovers that it could.
  claim every other: Pair {
    if is_searchable(state) and can_replace(other, earlier, state, spacecraft, now) {
      result is some(pair) and pair.listening.size <= other.listening.size
    }
  }

  sending = earlier.sending
  round_trip_seconds = try network.round_trip_for(sending.period, state.round_trips(spacecraft))
  reply = sending.period.shifted(round_trip_seconds)
  agendas = state.agendas(spacecraft, reply, now)
  proof if is_searchable(state) { agendas_serve(agendas, reply, state, spacecraft, now) }
  prove every other: Pair {
    if is_searchable(state) and can_replace(other, earlier, state, spacecraft, now) {
      other.round_trip_seconds == round_trip_seconds and other.can_listen(agendas)
    }
  }

  pairing.with_sending(sending, round_trip_seconds, earlier.overlap_seconds, agendas)
}

// On the same schedule, requests that get the same sending and overlap get the same dishes.
pub proof fn window_is_ignored(
  state: State,
  spacecraft: Str,
  one: Wanted,
  other: Wanted,
  now: Int,
) {
  require is_searchable(state), one.overlap_seconds == other.overlap_seconds
  claim if find_pair(state, spacecraft, one, now) returns a
      and find_pair(state, spacecraft, other, now) returns b {
    a.sending.period != b.sending.period or a == b
  }

  if find_pair(state, spacecraft, one, now) returns a
      and find_pair(state, spacecraft, other, now) returns b
      and a.sending.period == b.sending.period {
    same_start_same_dish(a.sending, b.sending, state, spacecraft, now)
    same_legs(a, b, min(a.listening.size, b.listening.size), state, spacecraft, now)
  }
}
