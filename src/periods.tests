fn period(start: Int, end: Int) -> Period { Period { start, end } }

test "gaps are what's left around unsorted, nested and touching periods" {
  taken = [period(60, 70), period(0, 20), period(30, 50), period(35, 40), period(50, 55)]
  expect gaps(period(10, 100), taken) == [period(20, 30), period(55, 60), period(70, 100)]
}

test "a range may be all gap, or have none" {
  expect gaps(period(10, 20), []) == [period(10, 20)]
  expect gaps(period(10, 20), [period(0, 10), period(20, 30)]) == [period(10, 20)]
  expect gaps(period(10, 20), [period(10, 20)]).is_empty()
}

test "periods that touch or overlap are merged, and those a second apart aren't" {
  periods = [period(31, 40), period(10, 20), period(0, 10), period(15, 30)]
  expect merged(periods) == [period(0, 30), period(31, 40)]
  expect merged([]).is_empty()
}
