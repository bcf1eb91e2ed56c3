// Finds new places for the contacts that the scheduler's new figures have spoiled.
part proofs/refit

import ./agendas { Booking, Slot }
import ./conflicts { ContactId }
import ./network { DishId }
import ./pairing { Pair, Wanted }
import ./periods { Period }
import ./search
import ./state { State }
import ./valid { books_only_free_time, is_sound, is_valid, uses_supplied_round_trips }

pub data Refitted { spacecraft: Text, id: Text, moved: Bool }

// These contacts have no place under the new figures.
pub data NoPlace { contacts: List<ContactId> }

// What a contact is offered, in order. Each contact has its turn in one round before any has its
// turn in the next.
type Round = same_sending | same_start | whole_window

// Refits all of the contacts, and lists them in the order of booking, or else changes nothing.
pub fn refit_all(edit state: State, spoiled: [ContactId], now: Int) -> List<Refitted> {
  claim if fails { identical(state, old state) }
  claim if is_valid(old state) and are_spoiled(spoiled, old state, now) {
    is_valid(state)
      and is_refit(old state, state, spoiled, now)
      and valid.refits_only_spoiled(old state, state, now)
  }

  spec is_ready = is_valid(state) and are_spoiled(spoiled, state, now)
  in_order = spoiled.sorted_by(contact => contact.id[..])  // A later booking has a later id.
  var draft = copy state, waiting = in_order
  proof if is_ready { no_change_is_refit(state, spoiled, now) }
  for contact in in_order {
    invariant if is_ready { is_refit(state, draft, spoiled, now) }

    spec earlier = draft
    give_up_spoiled(edit draft, contact, now)
    proof if is_ready {
      refits_add_up(state, earlier, draft, spoiled, [contact], now)
    }
  }

  for round in Round.all {
    invariant if is_ready { is_refit(state, draft, spoiled, now) }
    invariant every contact in waiting { spoiled.has(contact) }
    invariant if is_ready {
      every contact in spoiled { waiting.has(contact) or is_whole(contact, draft) }
    }

    spec earlier = draft
    spec offered = waiting
    waiting = run_round(edit draft, round, waiting, now)
    proof if is_ready { refits_add_up(state, earlier, draft, spoiled, offered, now) }
    proof if is_ready { others_stay_whole(earlier, draft, offered, now) }
  }

  proof if is_ready { others_stay_whole(state, draft, spoiled, now) }
  if not waiting.is_empty() { fail NoPlace { contacts: waiting } }

  refitted = in_order.map((ContactId { spacecraft, id }) => {
    (earlier, later) = (state.contact(spacecraft, id).pair, draft.contact(spacecraft, id).pair)
    Refitted { spacecraft, id, moved: earlier.sending.period != later.sending.period }
  })

  state = draft
  refitted
}

fn give_up_spoiled(edit state: State, contact: ContactId, now: Int) {
  claim if is_sound(old state) { is_refit(old state, state, [contact], now) }

  ContactId { spacecraft, id } = contact
  pair = state.contact(spacecraft, id).pair
  if pair.has_begun_listening(now) { return }

  state.give_up(pair.listening, spacecraft, id)
  if not pair.has_begun_sending(now) and not figures_allow_sending(state, spacecraft, pair, now) {
    state.give_up([pair.sending], spacecraft, id)
  }
}

fn figures_allow_sending(state: State, spacecraft: Str, pair: Pair, now: Int) -> Bool {
  Slot { dish, period } = pair.sending
  network.round_trip_for(period, state.round_trips(spacecraft)) is not none
    and (period.end <= now
      or periods.is_during_any(period, state.visible_periods(spacecraft, dish)))
}

// Returns the contacts that still have no place.
fn run_round(edit state: State, round: Round, waiting: [ContactId], now: Int) -> List<ContactId> {
  claim every contact in result { waiting.has(contact) }
  claim if is_sound(old state) and are_confirmed(waiting, old state) {
    is_refit(old state, state, waiting, now)
      and every contact in waiting { result.has(contact) or is_whole(contact, state) }
  }

  spec before = state
  spec is_ready = is_sound(state) and are_confirmed(waiting, state)
  proof if is_ready { no_change_is_refit(state, waiting, now) }
  var left = List<ContactId>()
  for done, contact in waiting {
    invariant if is_ready { is_refit(before, state, waiting, now) }
    invariant if is_ready {
      every i in 0..done { left.has(waiting[i]) or is_whole(waiting[i], state) }
    }

    spec earlier = state
    if not take_turn(edit state, round, contact, now) { left.push(contact) }
    proof if is_ready {
      refits_add_up(before, earlier, state, waiting, [contact], now)
    }

    proof if is_ready { others_stay_whole(earlier, state, [contact], now) }
  }

  left
}

// Returns whether the contact has found a place.
fn take_turn(edit state: State, round: Round, contact: ContactId, now: Int) -> Bool {
  claim is_turn(old state, state, contact, result, now)

  stored = state.contact(contact.spacecraft, contact.id)
  match round {
    :same_sending => keep_sending(edit state, contact, now)
    :same_start => ask_again(edit state, contact, stored.pair.sending.period.first_second(), now)
    :whole_window => ask_again(edit state, contact, stored.starts, now)
  }
}

fn keep_sending(edit state: State, contact: ContactId, now: Int) -> Bool {
  claim is_turn(old state, state, contact, result, now)

  ContactId { spacecraft, id } = contact
  earlier = state.contact(spacecraft, id).pair
  if earlier.has_begun_listening(now)
      or not state.is_held_by(earlier.sending, spacecraft, id)
      or not figures_allow_sending(state, spacecraft, earlier, now) {
    return false
  }

  spec before = state
  pair = state.find_listening(spacecraft, earlier, now) else {
    if not earlier.has_begun_sending(now) { state.give_up([earlier.sending], spacecraft, id) }
    proof if is_sound(before) { giving_up_is_refit(before, state, contact, now) }
    return false
  }

  state.rebook(spacecraft, id, pair)
  proof if is_sound(before) and is_confirmed(contact, before) {
    rebooking_is_refit(before, state, contact, pair, now)
  }

  true
}

// Gives the contact what a new request would get for these starts.
fn ask_again(edit state: State, contact: ContactId, starts: Period, now: Int) -> Bool {
  claim is_turn(old state, state, contact, result, now)

  spec before = state
  ContactId { spacecraft, id } = contact
  earlier = state.contact(spacecraft, id).pair
  if earlier.has_begun_sending(now) { return false }

  sending_seconds = earlier.sending.period.seconds()
  wanted = Wanted { starts, sending_seconds, overlap_seconds: earlier.overlap_seconds }
  pair = search.find_pair(state, spacecraft, wanted, now) catch _ { return false }
  proof if is_sound(state) { valid.free_slots_have_room(state, spacecraft, id, now) }
  state.rebook(spacecraft, id, pair)
  proof if is_sound(before) and is_confirmed(contact, before) {
    rebooking_is_refit(before, state, contact, pair, now)
  }

  true
}
