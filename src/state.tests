// These tests break each rule in `State.rules` on purpose. The routes never do, so nothing else
// would notice if a rule were weakened or removed.

const madrid = DishId { station: "madrid", name: "dss-63" }

// Returns the name of the rule that stops this user's edit, or "" if it's allowed.
fn broken_rule(before: State, user_id: Str, make_edit: fn(edit State)) -> Text {
  role = if user_id == "scheduler" { scheduler_role } else { 0 }
  var after = copy before, tx = saved_state.fake_tx(user_id, Moment.epoch(), role)
  make_edit(edit after)
  saved_state.run_rules(before, after, edit tx)
  if tx.broken_rule is some(rule) { "{rule.text()}" } else { "" }
}

test "only the scheduler changes the network" {
  dish = Dish { turning_seconds: 60 }
  expect broken_rule(State {}, "scheduler", state => state.dishes.put(madrid, dish)) == ""
  expect broken_rule(State {}, "ann", state => state.dishes.put(madrid, dish))
    == "only the scheduler changes the network"

  expect broken_rule(State {}, "ann", state => state.spacecraft.put("juno", Spacecraft {}))
    == "only the scheduler changes the network"

  seen = Visibility { periods: [] }
  expect broken_rule(State {}, "ann", state => state.visibility.put(("juno", madrid), seen))
    == "only the scheduler changes the network"

  planner = Planner { name: "ann" }
  expect broken_rule(State {}, "ann", state => state.planners.put(("juno", "ann"), planner))
    == "only the scheduler changes the network"
}
