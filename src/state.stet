// The stored data, and the rules that every change to it has to pass.
import server/saved_state { Tx }
import server/store
import ./network { Dish, DishId, Planner, Spacecraft, Visibility }
import ./periods { Period }

pub const scheduler_role = 1

pub data PlannerIndexes { member: store.Index<Text> }

pub PlannerIndexes is store.Indexes<(Text, Text), Planner> {
  fn add_keys(edit self, key: (Text, Text), _planner: Planner) { @member.add(key.1) }
}

pub type State {
  pub dishes: store.Table<DishId, Dish> = store.Table(),
  pub spacecraft: store.Table<Text, Spacecraft> = store.Table(),

  // By spacecraft and dish. A dish that never sees the spacecraft has no row.
  pub visibility: store.Table<(Text, DishId), Visibility> = store.Table(),

  // By spacecraft and member id.
  pub planners: store.Table<(Text, Text), Planner, store.InMemory, PlannerIndexes> = store.Table(),
}

pub State is store.Tables

pub const database = saved_state.Database<State>.new()

pub State is saved_state.Stored {
  keeps_members = true

  // The routes refuse a bad request themselves. These rules are for the day that one has a bug.
  fn rules(before: State, after: State, edit tx: Tx) {
    // A new table won't compile until it's listed here.
    State { dishes, spacecraft, visibility, planners } = after

    same_network = dishes.all_changes(before.dishes, (_, _, _) => false)
      and spacecraft.all_changes(before.spacecraft, (_, _, _) => false)
      and visibility.all_changes(before.visibility, (_, _, _) => false)
      and planners.all_changes(before.planners, (_, _, _) => false)
    tx.guard_rule(
      "only the scheduler changes the network",
      tx.role >= scheduler_role or same_network,
    )
  }
}

pub fn State.visible_periods(self, spacecraft: Str, dish: DishId) -> List<Period> {
  if @visibility.get((spacecraft, dish)) is some(found) { found.periods } else { [] }
}
