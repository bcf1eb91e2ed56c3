// Who may do what, apart from the routes that are only for the scheduler, which take a `Staff`.
import error
import ./state { scheduler_role, State }

// The dishes and their schedules are shared by every mission.
pub fn check_sees_network(state: State, member_id: Str, role: Int) {
  plans_any = state.planners.count_by(it => it.member, member_id) > 0
  if role < scheduler_role and not plans_any {
    fail error.forbidden("You aren't a planner for any spacecraft yet.", code: "not_a_planner")
  }
}

// Another mission's spacecraft gets 404, as if it didn't exist.
pub fn check_sees_spacecraft(state: State, member_id: Str, role: Int, spacecraft: Str) {
  is_allowed = role >= scheduler_role or state.planners.has((spacecraft, member_id))
  if not (is_allowed and state.spacecraft.has(spacecraft)) { fail error.not_found() }
}

pub fn check_is_planner(state: State, member_id: Str, role: Int, spacecraft: Str) {
  check_sees_spacecraft(state, member_id, role, spacecraft)
  if not state.planners.has((spacecraft, member_id)) {
    fail error.forbidden("Only the spacecraft's planners can book for it.", code: "not_a_planner")
  }
}
