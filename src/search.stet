// Finds the pair for a request. The claims here speak of all that's stored, and not of what the
// search chooses to fetch.
import error
import ./agendas { Agenda, Slot }
import ./network { DishId }
import ./pairing { Pair, Wanted }
import ./periods { Period }
import ./state { State }
import ./valid { is_searchable }

pub spec fn is_available(slot: Slot, state: State, spacecraft: Str, now: Int) -> Bool {
  state.is_free_during(spacecraft, slot.dish, now, slot.period.start, slot.period.end)
}

// The pair is what was asked for, has the stored round trip, and uses dishes only while they're
// free.
pub spec fn fits(pair: Pair, wanted: Wanted, state: State, spacecraft: Str, now: Int) -> Bool {
  state.spacecraft.row(spacecraft) is some(found)
    and pair.answers(wanted, found.round_trips)
    and is_available(pair.sending, state, spacecraft, now)
    and every leg in pair.listening { is_available(leg, state, spacecraft, now) }
}

// However long any dish stays free from the slot's start, the slot's own dish does too. If that
// other dish comes first by name, the slot's stays free for at least a second more.
spec fn has_best_dish(slot: Slot, state: State, spacecraft: Str, now: Int) -> Bool {
  start = slot.period.start
  every rival: DishId, end: Int {
    if start < end and state.is_free_during(spacecraft, rival, now, start, end) {
      needed = if rival < slot.dish { end + 1 } else { end }
      state.is_free_during(spacecraft, slot.dish, now, start, needed)
    }
  }
}

spec fn has_best_dishes(pair: Pair, state: State, spacecraft: Str, now: Int) -> Bool {
  has_best_dish(pair.sending, state, spacecraft, now)
    and every leg in pair.listening { has_best_dish(leg, state, spacecraft, now) }
}

// No dish is free for all of the slot and for a second more.
spec fn is_longest(slot: Slot, state: State, spacecraft: Str, now: Int) -> Bool {
  every dish: DishId {
    not state.is_free_during(spacecraft, dish, now, slot.period.start, slot.period.end + 1)
  }
}

spec fn hands_over_late(pair: Pair, state: State, spacecraft: Str, now: Int) -> Bool {
  every leg in pair.listening {
    leg.period.end == pair.end() or is_longest(leg, state, spacecraft, now)
  }
}

pub fn find_pair(state: State, spacecraft: Str, wanted: Wanted, now: Int) -> Pair {
  claim if is_searchable(state) and succeeds { fits(result, wanted, state, spacecraft, now) }
  claim if is_searchable(state) and succeeds { has_best_dishes(result, state, spacecraft, now) }
  claim if is_searchable(state) and succeeds { hands_over_late(result, state, spacecraft, now) }

  // A dish is never handed its own reception.
  claim if is_searchable(state) and succeeds {
    every i in 1..result.listening.size { result.listening[i - 1].dish != result.listening[i].dish }
  }

  // A request that fits is never refused. No pair starts sooner, or as soon with fewer handovers.
  claim every other: Pair {
    if is_searchable(state) and fits(other, wanted, state, spacecraft, now) {
      succeeds and result.is_as_good_as(other)
    }
  }

  prove every other: Pair {
    if fits(other, wanted, state, spacecraft, now) { now < other.sending.period.start }
  } by {
    prove state.is_free(spacecraft, other.sending.dish, now, other.sending.period.start)
  }

  if wanted.starts.end - 1 <= now {
    fail error.conflict("That time has passed.", code: "too_late")
  }

  round_trips = state.round_trips(spacecraft)
  if not round_trips.any(round_trip => wanted.fits_in(round_trip.period)) {
    fail error.conflict(
      "No one round trip has been supplied for the whole of the sending.",
      code: "no_round_trip",
    )
  }

  horizon = wanted.horizon(round_trips)
  agendas = state.agendas(spacecraft, horizon, now)
  proof if is_searchable(state) { agendas_serve(agendas, horizon, state, spacecraft, now) }
  prove every other: Pair {
    if is_searchable(state) and fits(other, wanted, state, spacecraft, now) {
      other.has_free_dishes(agendas)
    }
  } by {
    prove other.is_inside(horizon)
  }

  pair = pairing.earliest_pair(wanted, round_trips, agendas)
    else fail error.conflict("No dishes are free to both send and listen.", code: "no_antenna_time")
  prove pair.is_inside(horizon)
  prove if is_searchable(state) {
    fits(pair, wanted, state, spacecraft, now) and hands_over_late(pair, state, spacecraft, now)
  }

  proof if is_searchable(state) { handovers_change_dish(pair, wanted, state, spacecraft, now) }
  pair
}

// On the same schedule, requests that get the same sending and overlap get the same dishes.
pub proof fn window_is_ignored(
  state: State,
  spacecraft: Str,
  one: Wanted,
  other: Wanted,
  now: Int,
) {
  require is_searchable(state), one.overlap_seconds == other.overlap_seconds
  claim if find_pair(state, spacecraft, one, now) returns a
      and find_pair(state, spacecraft, other, now) returns b {
    a.sending.period != b.sending.period or a == b
  }

  if find_pair(state, spacecraft, one, now) returns a
      and find_pair(state, spacecraft, other, now) returns b
      and a.sending.period == b.sending.period {
    same_start_same_dish(a.sending, b.sending, state, spacecraft, now)
    same_legs(a, b, min(a.listening.size, b.listening.size), state, spacecraft, now)
  }
}

spec fn is_chosen(slot: Slot, state: State, spacecraft: Str, now: Int) -> Bool {
  is_available(slot, state, spacecraft, now) and has_best_dish(slot, state, spacecraft, now)
}

proof fn same_start_same_dish(a: Slot, b: Slot, state: State, spacecraft: Str, now: Int) {
  require is_chosen(a, state, spacecraft, now),
    is_chosen(b, state, spacecraft, now),
    a.period.start == b.period.start
  claim a.dish == b.dish

  if a.dish < b.dish { never_outlasts(b, a, a.period.end, state, spacecraft, now) }
  if b.dish < a.dish { never_outlasts(a, b, b.period.end, state, spacecraft, now) }
}

// If `first` comes first by name, the two would each have to outlast the other for ever.
proof fn never_outlasts(
  slot: Slot,
  first: Slot,
  end: Int,
  state: State,
  spacecraft: Str,
  now: Int,
) {
  require has_best_dish(slot, state, spacecraft, now), has_best_dish(first, state, spacecraft, now)
  require first.dish < slot.dish,
    first.period.start == slot.period.start,
    slot.period.start < end <= Int.max_value()
  claim not state.is_free_during(spacecraft, first.dish, now, slot.period.start, end)
  decreases Int.max_value() - end

  if state.is_free_during(spacecraft, first.dish, now, slot.period.start, end) {
    never_outlasts(slot, first, end + 1, state, spacecraft, now)
  }
}

proof fn same_legs(a: Pair, b: Pair, count: Int, state: State, spacecraft: Str, now: Int) {
  require a.sending == b.sending,
    a.round_trip_seconds == b.round_trip_seconds,
    a.overlap_seconds == b.overlap_seconds
  require hands_over_late(a, state, spacecraft, now), hands_over_late(b, state, spacecraft, now)
  require every leg in a.listening { is_chosen(leg, state, spacecraft, now) }
  require every leg in b.listening { is_chosen(leg, state, spacecraft, now) }
  require 0 <= count <= min(a.listening.size, b.listening.size)
  claim every i in 0..count { a.listening[i] == b.listening[i] }
  decreases count

  if count > 0 {
    same_legs(a, b, count - 1, state, spacecraft, now)
    (one, other) = (a.listening[count - 1], b.listening[count - 1])
    same_start_same_dish(one, other, state, spacecraft, now)
    prove one.period.end >= other.period.end
      or state.is_free_during(spacecraft, one.dish, now, one.period.start, one.period.end + 1)
  }
}

proof fn handovers_change_dish(
  pair: Pair,
  wanted: Wanted,
  state: State,
  spacecraft: Str,
  now: Int,
) {
  require fits(pair, wanted, state, spacecraft, now), hands_over_late(pair, state, spacecraft, now)
  claim every i in 1..pair.listening.size {
    pair.listening[i - 1].dish != pair.listening[i].dish
  } by {
    (leg, next) = (pair.listening[i - 1], pair.listening[i])
    prove is_longest(leg, state, spacecraft, now)
  }
}

// What's true of a slot by the agendas is true of it by the store.
proof fn agendas_serve(agendas: [Agenda], range: Period, state: State, spacecraft: Str, now: Int) {
  require state.is_described_by(agendas, spacecraft, range, now)
  claim every slot: Slot {
    if range.contains(slot.period) {
      pairing.is_available(slot, agendas) == is_available(slot, state, spacecraft, now)
        and (not pairing.has_best_dish(slot, agendas)
          or has_best_dish(slot, state, spacecraft, now))
    }
  } by {
    agendas_serve_slot(slot, agendas, range, state, spacecraft, now)
  }
}

proof fn agendas_serve_slot(
  slot: Slot,
  agendas: [Agenda],
  range: Period,
  state: State,
  spacecraft: Str,
  now: Int,
) {
  require state.is_described_by(agendas, spacecraft, range, now), range.contains(slot.period)
  claim pairing.is_available(slot, agendas) == is_available(slot, state, spacecraft, now)
  claim if pairing.has_best_dish(slot, agendas) { has_best_dish(slot, state, spacecraft, now) }

  spec start = slot.period.start
  prove every rival: DishId, end: Int {
    if pairing.has_best_dish(slot, agendas)
        and start < end
        and state.is_free_during(spacecraft, rival, now, start, end) {
      state.is_free_during(
        spacecraft,
        slot.dish,
        now,
        start,
        if rival < slot.dish { end + 1 } else { end },
      )
    }
  } by {
    if rival < slot.dish {
      prove every own in agendas {
        if own.is_free_during(start, end + 1) { end < Int.max_value() }
      }
    }
  }
}
