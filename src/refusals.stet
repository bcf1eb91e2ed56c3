// The reply to figures that would spoil confirmed contacts, and its advice to the scheduler. Like
// any 4xx, it undoes the change.
import json { Json }
import server/http { Response }
import ./agendas { Slot }
import ./conflicts { ContactId }
import ./network { DishId, Forecast }
import ./periods { is_during_any, Period }
import ./state { State }
import ./times { timestamp_of }

data Refusal is Json { error: Text, message: Text, contacts: List<ContactId> }

fn refusal(contacts: List<ContactId>, message: Text) -> Response {
  http.json(409, json.encode(Refusal { error: "contacts_affected", message, contacts }))
}

pub fn advise_release(contacts: List<ContactId>) -> Response {
  refusal(contacts, "These confirmed contacts wouldn't fit the new figures. Release them first.")
}

// Refuses the forecast that has just been put in `state`. If it leaves out a sending that has
// begun, a release would lose that reply for nothing, so the advice is to cover the sending.
pub fn refuse_forecast(
  state: State,
  spacecraft: Str,
  forecast: Forecast,
  contacts: List<ContactId>,
  now: Int,
) -> Response {
  sendings = contacts.map(contact => state.contact(contact.spacecraft, contact.id).pair.sending)
  begun = sendings.filter(sending => sending.period.start <= now)
  left_out = match forecast {
    :visibility(dish) => left_out_of_visibility(begun, state, spacecraft, dish, now)
    :round_trips => left_out_of_round_trips(begun, state, spacecraft)
  }

  start = left_out.map(sending => sending.period.start).min() else return advise_release(contacts)
  refusal(
    contacts,
    "The list has to cover what has been sent, starting at {timestamp_of(start)}, "
      + "and the rest of any sending that's under way.",
  )
}

// The sendings that are under way on the dish, and in its sight from now on but not from their
// start. One that the dish can't finish isn't listed, since an earlier start wouldn't save it.
fn left_out_of_visibility(
  begun: [Slot],
  state: State,
  spacecraft: Str,
  dish: DishId,
  now: Int,
) -> List<Slot> {
  visible = state.visible_periods(spacecraft, dish)
  begun.filter(sending => {
    sending.dish == dish
      and now < sending.period.end
      and is_during_any(Period { start: now, end: sending.period.end }, visible)
      and not is_during_any(sending.period, visible)
  })
}

// The sendings of which some part has no round trip.
fn left_out_of_round_trips(begun: [Slot], state: State, spacecraft: Str) -> List<Slot> {
  covered = periods.merged(state.round_trips(spacecraft).map(supplied => supplied.period))
  begun.filter(sending => not is_during_any(sending.period, covered))
}
