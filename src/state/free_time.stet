// What counts as a free second on a dish, and the agendas that tell the search about those.
part of state

// Whether a new contact could have this second, going by every booking that the dish has ever had.
pub spec fn State.is_free(self, spacecraft: Str, dish: DishId, now: Int, second: Int) -> Bool {
  @visibility.row((spacecraft, dish)) is some(visible)
    and includes(visible.periods, second)
    and @dishes.row(dish) is some(Dish { turning_seconds })
    and @may_turn(spacecraft, dish, now, second - turning_seconds)
    and every start: Int {
      if @bookings.row((dish, start)) is some(booking) {
        booking.leaves(second, spacecraft, turning_seconds)
      }
    }
}

pub spec fn State.is_free_during(
  self,
  spacecraft: Str,
  dish: DishId,
  now: Int,
  start: Int,
  end: Int,
) -> Bool {
  every second in start..end { @is_free(spacecraft, dish, now, second) }
}

pub spec fn State.sees(self, spacecraft: Str, slot: Slot) -> Bool {
  @visibility.row((spacecraft, slot.dish)) is some(visible)
    and is_inside_any(visible.periods, slot.period.start, slot.period.end)
}

// The slot is in sight, and its dish has time to turn from now, from another spacecraft's released
// use, and to and from each booking but this contact's own.
pub spec fn State.has_room_for(self, slot: Slot, spacecraft: Str, id: Str, now: Int) -> Bool {
  @sees(spacecraft, slot)
    and @dishes.row(slot.dish) is some(Dish { turning_seconds })
    and @may_turn(spacecraft, slot.dish, now, slot.period.start - turning_seconds)
    and every start: Int {
      if @bookings.row((slot.dish, start)) is some(other) {
        other.is_for(spacecraft, id) or other.leaves_all(slot.period, spacecraft, turning_seconds)
      }
    }
}

// The contact could have the pair, whose sending it may hold already.
pub spec fn State.can_take(self, pair: Pair, spacecraft: Str, id: Str, now: Int) -> Bool {
  (@holds(pair.sending, spacecraft, id) or @has_room_for(pair.sending, spacecraft, id, now))
    and (every leg in pair.listening { @has_room_for(leg, spacecraft, id, now) })
    and @spacecraft.row(spacecraft) is some(found)
    and pair.has_round_trip_from(found.round_trips)
}

// ## Agendas

// From any second in `range`, the agenda has its dish free for just as long as the store does.
spec fn State.agrees_with(self, agenda: Agenda, spacecraft: Str, range: Period, now: Int) -> Bool {
  every start: Int, end: Int {
    if range.has(start) {
      agenda.is_free_during(start, end) == @is_free_during(spacecraft, agenda.dish, now, start, end)
    }
  }
}

pub spec fn State.is_described_by(
  self,
  agendas: [Agenda],
  spacecraft: Str,
  range: Period,
  now: Int,
) -> Bool {
  (every agenda in agendas { @agrees_with(agenda, spacecraft, range, now) })
    and every dish: DishId {
      if @visibility.row((spacecraft, dish)) is not none {
        any agenda in agendas { agenda.dish == dish }
      }
    }
}

// Returns an agenda for each dish that ever sees the spacecraft. It's complete within `range`, and
// for as long after that as the dish stays free.
pub fn State.agendas(self, spacecraft: Str, range: Period, now: Int) -> List<Agenda> {
  claim if is_searchable(self) { @is_described_by(result, spacecraft, range, now) }

  @visibility.all()
    .under(spacecraft)
    .keys()
    .map(((_, dish)) => @agenda(spacecraft, dish, range, now))
}

fn State.agenda(self, spacecraft: Str, dish: DishId, range: Period, now: Int) -> Agenda {
  claim result.dish == dish
  claim if is_searchable(self) { @agrees_with(result, spacecraft, range, now) }

  // The dish's free time is over by the start of its next booking, so no later second matters.
  next = @next_start(dish, range.end)
  known = Period { start: range.start, end: (next else range.end) + 1 }
  turning_seconds = @turning_seconds(dish)
  booked = @bookings_during(dish, known.widened(turning_seconds))
  passes = @visible_periods(spacecraft, dish)
  visible = passes.filter(pass => pass.start < range.end)
  turns_from = @turns_from(spacecraft, dish, now)
  agenda = Agenda { dish, spacecraft, turns_from, turning_seconds, visible, booked }
  prove every start: Int, end: Int {
    if is_searchable(self)
        and range.has(start)
        and start < end
        and agenda.is_free_during(start, end) {
      @is_free_during(spacecraft, dish, now, start, end)
    }
  } by {
    prove if next is some(first) { not agenda.is_free(first) and end <= first }
    prove every second in start..end { @is_free(spacecraft, dish, now, second) }
  }

  prove every start: Int, end: Int {
    if is_searchable(self)
        and range.has(start)
        and start < end
        and @is_free_during(spacecraft, dish, now, start, end) {
      agenda.is_free_during(start, end)
    }
  } by {
    periods.run_is_in_one(passes, start, end)
  }

  agenda
}
