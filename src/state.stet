// The stored data, and the rules that every change to it has to pass.
import server/saved_state { Tx }
import server/store
import ./network { Dish, DishId }

pub const scheduler_role = 1

pub type State { pub dishes: store.Table<DishId, Dish> = store.Table() }
pub State is store.Tables

pub const database = saved_state.Database<State>.new()

pub State is saved_state.Stored {
  keeps_members = true

  // The routes refuse a bad request themselves. These rules are for the day that one has a bug.
  fn rules(before: State, after: State, edit tx: Tx) {
    State { dishes } = after  // A new table won't compile until it's listed here.

    same_network = dishes.all_changes(before.dishes, (_, _, _) => false)
    tx.guard_rule(
      "only the scheduler changes the network",
      tx.role >= scheduler_role or same_network,
    )
  }
}
