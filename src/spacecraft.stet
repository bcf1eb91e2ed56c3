// The routes for spacecraft, and for who plans each one's contacts.
import error
import json { Json }
import server/http { Request, Response, SignedIn, Staff }
import server/verbs { Verbs }
import ./access
import ./network { Name, Planner, Spacecraft }
import ./paging { PageQuery }
import ./state { database, State }

pub fn add_routes(edit router: http.Router<Text>) {
  router.read("GET /spacecraft", list_spacecraft)
  router.read("GET /spacecraft/:spacecraft", show_spacecraft)
  router.write("PUT /spacecraft/:spacecraft", add_spacecraft)
  router.write("PUT /spacecraft/:spacecraft/planners/:name", add_planner)
  router.write("DELETE /spacecraft/:spacecraft/planners/:name", remove_planner)
}

data SpacecraftView is Json { spacecraft: Text, planners: List<Text> }

fn spacecraft_view(state: State, spacecraft: Str) -> SpacecraftView {
  planners = state.planners.all().under(spacecraft).map(row => row.value().name)
  SpacecraftView { spacecraft, planners }
}

fn show_spacecraft(caller: SignedIn<Text>, request: Request, spacecraft: Name) -> SpacecraftView {
  database.read(request, state => {
    access.check_sees_spacecraft(state, caller.id, caller.role, spacecraft)
    spacecraft_view(state, spacecraft)
  })
}

data SpacecraftPage { spacecraft: List<SpacecraftView>, next: Text? }
SpacecraftPage is Json { writes_null = true }

fn list_spacecraft(_: Staff<Text>, request: Request, query: PageQuery) -> SpacecraftPage {
  database.read(request, state => {
    rows = state.spacecraft.all()
    page = rows.page(query.cursor, query.limit, (name, _) => spacecraft_view(state, name))
    SpacecraftPage { spacecraft: page.items, next: page.next }
  })
}

fn add_spacecraft(caller: Staff<Text>, request: Request, spacecraft: Name) -> Response {
  database.write(request, caller, (state, _) => {
    if not state.spacecraft.has(spacecraft) { state.spacecraft.insert(spacecraft, Spacecraft {}) }
    http.empty(204)
  })
}

fn add_planner(caller: Staff<Text>, request: Request, spacecraft: Name, name: Str) -> Response {
  database.write(request, caller, (state, tx) => {
    access.check_sees_spacecraft(state, tx.user_id, tx.role, spacecraft)
    member = tx.members.any_by_name(name) else fail error.not_found("Nobody has that name.")
    state.planners.put((spacecraft, member.id), Planner { name: member.name })
    http.empty(204)
  })
}

// The contacts that they booked are the mission's, and so they stay.
fn remove_planner(caller: Staff<Text>, request: Request, spacecraft: Name, name: Str) -> Response {
  database.write(request, caller, (state, tx) => {
    member = tx.members.any_by_name(name) else fail error.not_found("Nobody has that name.")
    if not state.planners.has((spacecraft, member.id)) { fail error.not_found() }
    state.planners.remove((spacecraft, member.id))

    // Otherwise they could still fetch an old reply by its idempotency key.
    tx.withhold_stored_responses(member.id)
    http.empty(204)
  })
}
