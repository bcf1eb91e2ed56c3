// Finds new places for the contacts that the scheduler's new figures have spoiled.
import ./agendas { Slot }
import ./conflicts { ContactId }
import ./network
import ./pairing { Pair, Wanted }
import ./search
import ./state { State }

pub data Refitted { spacecraft: Text, id: Text, moved: Bool }

// These contacts have no place under the new figures.
pub data NoPlace { contacts: List<ContactId> }

// What a contact is offered, in order. Each contact has its turn in one round before any has its
// turn in the next.
type Round = same_sending | same_start | whole_window

// Refits all of the contacts, and lists them in the order of booking, or else changes nothing.
pub fn refit_all(edit state: State, spoiled: [ContactId], now: Int) -> List<Refitted> {
  in_order = spoiled.sorted_by(contact => contact.id[..])  // A later booking has a later id.
  var draft = copy state, waiting = in_order
  for contact in in_order { give_up_spoiled(edit draft, contact, now) }
  for round in Round.all { waiting = run_round(edit draft, round, waiting, now) }
  if not waiting.is_empty() { fail NoPlace { contacts: waiting } }

  refitted = in_order.map((ContactId { spacecraft, id }) => {
    (earlier, later) = (state.contact(spacecraft, id).pair, draft.contact(spacecraft, id).pair)
    Refitted { spacecraft, id, moved: earlier.sending.period != later.sending.period }
  })

  state = draft
  refitted
}

fn give_up_spoiled(edit state: State, contact: ContactId, now: Int) {
  ContactId { spacecraft, id } = contact
  pair = state.contact(spacecraft, id).pair
  if pair.has_begun_listening(now) { return }

  state.give_up(pair.listening, spacecraft, id)
  if not pair.has_begun_sending(now) and not figures_allow_sending(state, spacecraft, pair, now) {
    state.give_up([pair.sending], spacecraft, id)
  }
}

fn figures_allow_sending(state: State, spacecraft: Str, pair: Pair, now: Int) -> Bool {
  Slot { dish, period } = pair.sending
  network.round_trip_for(period, state.round_trips(spacecraft)) is not none
    and (period.end <= now
      or conflicts.is_during_any(period, state.visible_periods(spacecraft, dish)))
}

// Returns the contacts that still have no place.
fn run_round(edit state: State, round: Round, waiting: [ContactId], now: Int) -> List<ContactId> {
  var left = List<ContactId>()
  for contact in waiting {
    if not take_turn(edit state, round, contact.spacecraft, contact.id, now) { left.push(contact) }
  }

  left
}

// Returns whether the contact has found a place.
fn take_turn(edit state: State, round: Round, spacecraft: Str, id: Str, now: Int) -> Bool {
  contact = state.contact(spacecraft, id)
  starts = match round {
    :same_sending => return keep_sending(edit state, spacecraft, id, now)
    :same_start => contact.pair.sending.period.first_second()
    :whole_window => contact.starts
  }

  if contact.pair.has_begun_sending(now) { return false }
  wanted = Wanted {
    starts,
    sending_seconds: contact.pair.sending.period.seconds(),
    overlap_seconds: contact.pair.overlap_seconds,
  }

  pair = search.find_pair(state, spacecraft, wanted, now) catch _ { return false }
  state.rebook(spacecraft, id, pair)
  true
}

fn keep_sending(edit state: State, spacecraft: Str, id: Str, now: Int) -> Bool {
  earlier = state.contact(spacecraft, id).pair
  if earlier.has_begun_listening(now)
      or not state.is_held_by(earlier.sending, spacecraft, id)
      or not figures_allow_sending(state, spacecraft, earlier, now) {
    return false
  }

  pair = state.find_listening(spacecraft, earlier, now) else {
    if not earlier.has_begun_sending(now) { state.give_up([earlier.sending], spacecraft, id) }
    return false
  }

  state.rebook(spacecraft, id, pair)
  true
}
