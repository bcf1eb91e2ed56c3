// The routes for a spacecraft's visibility periods and round trips. A PUT replaces a whole list.
import error
import json { Json }
import server/http { Request, Response, SignedIn, Staff }
import server/verbs { Verbs }
import ./access
import ./conflicts { ContactId }
import ./network { DishId, Name, RoundTrip, RoundTripSeconds, Spacecraft, Visibility }
import ./periods { Period }
import ./refit { NoPlace, refit_all, Refitted }
import ./state { database, State }
import ./times { period_between, Time, timestamp_of }
import ./valid { is_valid }

pub fn add_routes(edit router: http.Router<Text>) {
  router.read("GET /spacecraft/:spacecraft/visibility/:station/:dish", show_visibility)
  router.write("PUT /spacecraft/:spacecraft/visibility/:station/:dish", save_visibility)
  router.read("GET /spacecraft/:spacecraft/round-trips", show_round_trips)
  router.write("PUT /spacecraft/:spacecraft/round-trips", save_round_trips)
}

// These bound the work of finding a contact, which other writers wait for.
const max_periods = 1_000
const max_dishes_per_spacecraft = 100

// Deals with the contacts that new figures spoil. Returns none if no refit was asked for.
fn settle(edit state: State, affected: List<ContactId>, refit: Bool, now: Int) -> List<Refitted>? {
  if refit { return refit_all(edit state, affected, now) }
  if not affected.is_empty() { fail NoPlace { contacts: affected } }
  none
}

// ## Visibility

data PeriodJson { start: Time, end: Time }
type PeriodList = List<PeriodJson> where it.size <= max_periods
data VisibilityBody is Json { periods: PeriodList, refit: Bool = false }
data VisibilityJson is Json { periods: PeriodList, refitted: List<Refitted>? = none }

fn visibility_json(visible: [Period]) -> VisibilityJson {
  VisibilityJson {
    periods: visible.map(period => {
      PeriodJson { start: timestamp_of(period.start), end: timestamp_of(period.end) }
    }),
  }
}

fn show_visibility(
  caller: SignedIn<Text>,
  request: Request,
  spacecraft: Name,
  station: Name,
  dish: Name,
) -> VisibilityJson {
  database.read(request, state => {
    access.check_sees_spacecraft(state, caller.id, caller.role, spacecraft)
    id = DishId { station, name: dish }
    if not state.dishes.has(id) { fail error.not_found("There's no such dish.") }
    visibility_json(state.visible_periods(spacecraft, id))
  })
}

fn save_visibility(
  caller: Staff<Text>,
  request: Request,
  spacecraft: Name,
  station: Name,
  dish: Name,
  body: VisibilityBody,
) -> Response {
  visible = periods.merged(body.periods.map(given => period_between(given.start, given.end)))
  database.write(request, caller, (state, tx) => {
    spec before = state
    access.check_sees_spacecraft(state, tx.user_id, tx.role, spacecraft)
    id = DishId { station, name: dish }
    if not state.dishes.has(id) { fail error.not_found("There's no such dish.") }

    if visible.is_empty() {
      state.visibility.remove((spacecraft, id))
    } else {
      state.visibility.put((spacecraft, id), Visibility { periods: visible })
    }

    if state.visibility.count_under(spacecraft) > max_dishes_per_spacecraft {
      fail error.conflict(
        "At most {max_dishes_per_spacecraft} dishes can see one spacecraft.",
        code: "too_many_dishes",
      )
    }

    prove if is_valid(before) { is_valid(state) }
    now = tx.now.seconds()
    affected = conflicts.out_of_sight(state, spacecraft, id, conflicts.from_now(now))
    refitted = settle(edit state, affected, body.refit, now) catch e {
      left_out = conflicts.left_out_of_visibility(state, spacecraft, id, e.contacts, now)
      return conflicts.refusal(e.contacts, left_out)
    }

    http.json_of(200, VisibilityJson { ..visibility_json(visible), refitted })
  })
}

// ## Round trips

data RoundTripJson { start: Time, end: Time, seconds: RoundTripSeconds }
type RoundTripList = List<RoundTripJson> where it.size <= max_periods
data RoundTripsBody is Json { round_trips: RoundTripList, refit: Bool = false }
data RoundTripsJson is Json { round_trips: RoundTripList, refitted: List<Refitted>? = none }

fn round_trips_json(round_trips: [RoundTrip]) -> RoundTripsJson {
  RoundTripsJson {
    round_trips: round_trips.map((RoundTrip { period, seconds }) => {
      RoundTripJson { start: timestamp_of(period.start), end: timestamp_of(period.end), seconds }
    }),
  }
}

fn show_round_trips(caller: SignedIn<Text>, request: Request, spacecraft: Name) -> RoundTripsJson {
  database.read(request, state => {
    access.check_sees_spacecraft(state, caller.id, caller.role, spacecraft)
    round_trips_json(state.round_trips(spacecraft))
  })
}

fn save_round_trips(
  caller: Staff<Text>,
  request: Request,
  spacecraft: Name,
  body: RoundTripsBody,
) -> Response {
  supplied = body.round_trips.map(given => {
    RoundTrip { period: period_between(given.start, given.end), seconds: given.seconds }
  })

  round_trips = network.tidy_round_trips(supplied)
    else fail error.bad_request("The periods of two round trips overlap.")
  database.write(request, caller, (state, tx) => {
    spec before = state
    access.check_sees_spacecraft(state, tx.user_id, tx.role, spacecraft)
    state.spacecraft.put(spacecraft, Spacecraft { round_trips })
    prove if is_valid(before) { is_valid(state) }
    now = tx.now.seconds()
    affected = conflicts.mistimed(state, spacecraft, now)
    refitted = settle(edit state, affected, body.refit, now) catch e {
      left_out = conflicts.left_out_of_round_trips(state, spacecraft, e.contacts, now)
      return conflicts.refusal(e.contacts, left_out)
    }

    http.json_of(200, RoundTripsJson { ..round_trips_json(round_trips), refitted })
  })
}
