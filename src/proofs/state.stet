// The lemmas behind the claims in state.stet.
part of state

// The store's claims about a walk speak of `follows`, and the prover needs to be told what that
// means for these keys.
proof fn keys_go_by_start(dish: DishId, limit: Int) {
  require Int.min_value() <= limit <= Int.max_value()
  claim every start: Int { follows((dish, limit), (dish, start)) == (start < limit) } by {
    key_goes_by_start(dish, limit, start)
  }
}

proof fn key_goes_by_start(dish: DishId, limit: Int, start: Int) {
  require Int.min_value() <= limit <= Int.max_value(), Int.min_value() <= start <= Int.max_value()
  claim follows((dish, limit), (dish, start)) == (start < limit)
}

spec fn follows(limit: store.Prefix<BookingKey>, key: BookingKey) -> Bool { limit.follows(key) }
