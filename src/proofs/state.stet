// The lemmas behind the claims in state.stet.
part of state

// The store's claims about a walk speak of `follows`, and the prover needs to be told what that
// means for a dish and a second. That's the key of a booking, where the second is its start, and of
// `UseIndexes.dish_by_end`, where it's a released use's end.
proof fn keys_go_by_second(dish: DishId, limit: Int) {
  require Int.min_value() <= limit <= Int.max_value()
  claim every second: Int { follows((dish, limit), (dish, second)) == (second < limit) } by {
    key_goes_by_second(dish, limit, second)
  }
}

proof fn key_goes_by_second(dish: DishId, limit: Int, second: Int) {
  require Int.min_value() <= limit <= Int.max_value(), Int.min_value() <= second <= Int.max_value()
  claim follows((dish, limit), (dish, second)) == (second < limit)
}

spec fn follows(limit: store.Prefix<(DishId, Int)>, key: (DishId, Int)) -> Bool {
  limit.follows(key)
}
