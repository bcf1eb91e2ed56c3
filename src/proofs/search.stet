// The lemmas behind the claims in search.stet.
part of search

spec fn is_chosen(slot: Slot, state: State, spacecraft: Str, now: Int) -> Bool {
  is_available(slot, state, spacecraft, now) and has_best_dish(slot, state, spacecraft, now)
}

proof fn same_start_same_dish(a: Slot, b: Slot, state: State, spacecraft: Str, now: Int) {
  require is_chosen(a, state, spacecraft, now),
    is_chosen(b, state, spacecraft, now),
    a.period.start == b.period.start
  claim a.dish == b.dish

  if a.dish < b.dish { never_outlasts(b, a, a.period.end, state, spacecraft, now) }
  if b.dish < a.dish { never_outlasts(a, b, b.period.end, state, spacecraft, now) }
}

// If `first` comes first by name, the two would each have to outlast the other for ever.
proof fn never_outlasts(
  slot: Slot,
  first: Slot,
  end: Int,
  state: State,
  spacecraft: Str,
  now: Int,
) {
  require has_best_dish(slot, state, spacecraft, now), has_best_dish(first, state, spacecraft, now)
  require first.dish < slot.dish,
    first.period.start == slot.period.start,
    slot.period.start < end <= Int.max_value()
  claim not state.is_free_during(spacecraft, first.dish, now, slot.period.start, end)
  decreases Int.max_value() - end

  if state.is_free_during(spacecraft, first.dish, now, slot.period.start, end) {
    never_outlasts(slot, first, end + 1, state, spacecraft, now)
  }
}

proof fn same_legs(a: Pair, b: Pair, count: Int, state: State, spacecraft: Str, now: Int) {
  require a.sending == b.sending,
    a.round_trip_seconds == b.round_trip_seconds,
    a.overlap_seconds == b.overlap_seconds
  require hands_over_late(a, state, spacecraft, now), hands_over_late(b, state, spacecraft, now)
  require every leg in a.listening { is_chosen(leg, state, spacecraft, now) }
  require every leg in b.listening { is_chosen(leg, state, spacecraft, now) }
  require 0 <= count <= min(a.listening.size, b.listening.size)
  claim every i in 0..count { a.listening[i] == b.listening[i] }
  decreases count

  if count > 0 {
    same_legs(a, b, count - 1, state, spacecraft, now)
    (one, other) = (a.listening[count - 1], b.listening[count - 1])
    same_start_same_dish(one, other, state, spacecraft, now)
    prove one.period.end >= other.period.end
      or state.is_free_during(spacecraft, one.dish, now, one.period.start, one.period.end + 1)
  }
}

proof fn handovers_change_dish(
  pair: Pair,
  wanted: Wanted,
  state: State,
  spacecraft: Str,
  now: Int,
) {
  require fits(pair, wanted, state, spacecraft, now), hands_over_late(pair, state, spacecraft, now)
  claim every i in 1..pair.listening.size {
    pair.listening[i - 1].dish != pair.listening[i].dish
  } by {
    (leg, next) = (pair.listening[i - 1], pair.listening[i])
    prove is_longest(leg, state, spacecraft, now)
  }
}

// What's true of a slot by the agendas is true of it by the store.
proof fn agendas_serve(agendas: [Agenda], range: Period, state: State, spacecraft: Str, now: Int) {
  require state.is_described_by(agendas, spacecraft, range, now)
  claim every slot: Slot {
    if range.contains(slot.period) {
      pairing.is_available(slot, agendas) == is_available(slot, state, spacecraft, now)
        and (not pairing.has_best_dish(slot, agendas)
          or has_best_dish(slot, state, spacecraft, now))
    }
  }
}
