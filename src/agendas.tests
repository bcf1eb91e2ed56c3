fn period(start: Int, end: Int) -> Period { Period { start, end } }

fn booking(spacecraft: Str, start: Int, end: Int) -> Booking {
  Booking { period: period(start, end), activity: :sending, spacecraft, contact_id: "c" }
}

fn juno_agenda(visible: List<Period>, booked: List<Booking>, now: Int = -100) -> Agenda {
  dish = DishId { station: "madrid", name: "dss-63" }
  Agenda { dish, spacecraft: "juno", turns_from: now + 1, turning_seconds: 10, visible, booked }
}

test "a dish is free only while it can see the spacecraft" {
  agenda = juno_agenda([period(0, 50), period(80, 200)], [])
  expect agenda.free_periods(period(20, 100)) == [period(20, 50), period(80, 100)]
  expect juno_agenda([], []).free_periods(period(20, 100)).is_empty()
}

test "a dish turns before and after another spacecraft, but not its own" {
  agenda = juno_agenda([period(0, 200)], [booking("juno", 120, 140), booking("lucy", 40, 60)])
  expect agenda.free_periods(period(0, 200)) == [period(0, 30), period(70, 120), period(140, 200)]
}

test "a dish needs its turning time from now" {
  expect juno_agenda([period(0, 200)], [], now: 50).free_periods(period(0, 200))
    == [period(61, 200)]
}
