// The routes for a spacecraft's visibility periods and round trips. A PUT replaces a whole list.
import error
import json { Json }
import server/http { Request, Response, SignedIn, Staff }
import server/verbs { Verbs }
import ./access
import ./conflicts
import ./network { DishId, Forecast, Name, RoundTrip, RoundTripSeconds, Spacecraft, Visibility }
import ./periods { Period }
import ./refit { refit_all, Refitted }
import ./refusals { refuse_forecast }
import ./state { database, State }
import ./times { period_between, Time, timestamp_of }
import ./valid { is_valid }

pub fn add_routes(edit router: http.Router<Text>) {
  router.read("GET /spacecraft/:spacecraft/visibility/:station/:dish", show_visibility)
  router.write("PUT /spacecraft/:spacecraft/visibility/:station/:dish", save_visibility)
  router.read("GET /spacecraft/:spacecraft/round-trips", show_round_trips)
  router.write("PUT /spacecraft/:spacecraft/round-trips", save_round_trips)
}

// These bound the work of finding a contact, which other writers wait for.
const max_periods = 1_000
const max_dishes_per_spacecraft = 100

// Deals with the contacts that are spoiled by the forecast that has just been put in `state`, and
// returns the reply. `accept` is given those that were refitted, or none if no refit was asked for.
fn settle(
  edit state: State,
  spacecraft: Str,
  forecast: Forecast,
  refit: Bool,
  now: Int,
  accept: fn(List<Refitted>?) -> Response,
) -> Response {
  spoiled = match forecast {
    :visibility(dish) => conflicts.out_of_sight(state, spacecraft, dish, conflicts.from_now(now))
    :round_trips => conflicts.mistimed(state, spacecraft, now)
  }

  if not refit {
    if spoiled.is_empty() { return accept(none) }
    return refuse_forecast(state, spacecraft, forecast, spoiled, now)
  }

  refitted = refit_all(edit state, spoiled, now) catch no_place {
    return refuse_forecast(state, spacecraft, forecast, no_place.contacts, now)
  }

  accept(refitted)
}

// ## Visibility

data PeriodJson { start: Time, end: Time }
type PeriodList = List<PeriodJson> where it.size <= max_periods
data VisibilityBody is Json { periods: PeriodList, refit: Bool = false }
data VisibilityJson is Json { periods: PeriodList, refitted: List<Refitted>? = none }

fn visibility_json(visible: [Period]) -> VisibilityJson {
  VisibilityJson {
    periods: visible.map(period => {
      PeriodJson { start: timestamp_of(period.start), end: timestamp_of(period.end) }
    }),
  }
}

fn show_visibility(
  caller: SignedIn<Text>,
  request: Request,
  spacecraft: Name,
  station: Name,
  dish: Name,
) -> VisibilityJson {
  database.read(request, state => {
    access.check_sees_spacecraft(state, caller.id, caller.role, spacecraft)
    id = DishId { station, name: dish }
    if not state.dishes.has(id) { fail error.not_found("There's no such dish.") }
    visibility_json(state.visible_periods(spacecraft, id))
  })
}

fn save_visibility(
  caller: Staff<Text>,
  request: Request,
  spacecraft: Name,
  station: Name,
  dish: Name,
  body: VisibilityBody,
) -> Response {
  visible = periods.merged(body.periods.map(given => period_between(given.start, given.end)))
  database.write(request, caller, (state, tx) => {
    spec before = state
    access.check_sees_spacecraft(state, tx.user_id, tx.role, spacecraft)
    id = DishId { station, name: dish }
    if not state.dishes.has(id) { fail error.not_found("There's no such dish.") }

    if visible.is_empty() {
      state.visibility.remove((spacecraft, id))
    } else {
      state.visibility.put((spacecraft, id), Visibility { periods: visible })
    }

    if state.visibility.count_under(spacecraft) > max_dishes_per_spacecraft {
      fail error.conflict(
        "At most {max_dishes_per_spacecraft} dishes can see one spacecraft.",
        code: "too_many_dishes",
      )
    }

    prove if is_valid(before) { is_valid(state) }
    settle(edit state, spacecraft, :visibility(id), body.refit, tx.now.seconds(), refitted => {
      http.json_of(200, VisibilityJson { ..visibility_json(visible), refitted })
    })
  })
}

// ## Round trips

data RoundTripJson { start: Time, end: Time, seconds: RoundTripSeconds }
type RoundTripList = List<RoundTripJson> where it.size <= max_periods
data RoundTripsBody is Json { round_trips: RoundTripList, refit: Bool = false }
data RoundTripsJson is Json { round_trips: RoundTripList, refitted: List<Refitted>? = none }

fn round_trips_json(round_trips: [RoundTrip]) -> RoundTripsJson {
  RoundTripsJson {
    round_trips: round_trips.map((RoundTrip { period, seconds }) => {
      RoundTripJson { start: timestamp_of(period.start), end: timestamp_of(period.end), seconds }
    }),
  }
}

fn show_round_trips(caller: SignedIn<Text>, request: Request, spacecraft: Name) -> RoundTripsJson {
  database.read(request, state => {
    access.check_sees_spacecraft(state, caller.id, caller.role, spacecraft)
    round_trips_json(state.round_trips(spacecraft))
  })
}

fn save_round_trips(
  caller: Staff<Text>,
  request: Request,
  spacecraft: Name,
  body: RoundTripsBody,
) -> Response {
  supplied = body.round_trips.map(given => {
    RoundTrip { period: period_between(given.start, given.end), seconds: given.seconds }
  })

  round_trips = network.tidy_round_trips(supplied)
    else fail error.bad_request("The periods of two round trips overlap.")
  database.write(request, caller, (state, tx) => {
    spec before = state
    access.check_sees_spacecraft(state, tx.user_id, tx.role, spacecraft)
    state.spacecraft.put(spacecraft, Spacecraft { round_trips })
    prove if is_valid(before) { is_valid(state) }
    settle(edit state, spacecraft, :round_trips, body.refit, tx.now.seconds(), refitted => {
      http.json_of(200, RoundTripsJson { ..round_trips_json(round_trips), refitted })
    })
  })
}
