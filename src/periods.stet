// Periods of time, counted in whole seconds since the start of 1970 (UTC).

// A period includes its start but not its end, so two that touch share no second.
pub data Period { start: Int, end: Int } where start < end

pub fn Period.seconds(self) -> Int { @end - @start }

pub fn Period.has(self, second: Int) -> Bool { @start <= second < @end }

pub fn Period.contains(self, other: Period) -> Bool { @start <= other.start and other.end <= @end }

pub spec fn Period.overlaps(self, other: Period) -> Bool {
  @start < other.end and other.start < @end
}

pub fn Period.first_second(self) -> Period { Period { start: @start, end: @start + 1 } }

pub fn Period.shifted(self, seconds: Int) -> Period {
  Period { start: @start + seconds, end: @end + seconds }
}

pub fn Period.widened(self, seconds: Size) -> Period {
  Period { start: @start - seconds, end: @end + seconds }
}

pub spec fn includes(periods: [Period], second: Int) -> Bool {
  any period in periods { period.start <= second < period.end }
}

pub spec fn is_inside_any(periods: [Period], start: Int, end: Int) -> Bool {
  any period in periods { period.start <= start and end <= period.end }
}

// The periods are in order of both their starts and their ends.
pub spec fn is_rising(periods: [Period]) -> Bool {
  every j in 0..periods.size {
    every i in 0..j {
      periods[i].start <= periods[j].start and periods[i].end <= periods[j].end
    }
  }
}

// The periods are in order, and no two of them touch.
pub spec fn is_merged(periods: [Period]) -> Bool {
  every j in 0..periods.size {
    every i in 0..j { periods[i].end < periods[j].start }
  }
}

// Whether one of the passes, which have to be merged, contains all of the period.
pub fn is_during_any(period: Period, passes: [Period]) -> Bool {
  claim if is_merged(passes) { result == is_inside_any(passes, period.start, period.end) }

  pass = passes.get(passes.partition_point(pass => pass.end < period.end))
  pass is some(found) and found.contains(period)
}

pub proof fn run_is_in_one(periods: [Period], start: Int, end: Int) {
  require is_merged(periods), start < end, every second in start..end { includes(periods, second) }
  claim is_inside_any(periods, start, end)

  prove every period in periods { not includes(periods, period.end) }
}

// Returns the parts of `range` that are in none of `taken`, which may be unsorted and may overlap.
pub fn gaps(range: Period, taken: [Period]) -> List<Period> {
  claim every second: Int {
    includes(result, second) == (range.has(second) and not includes(taken, second))
  }

  // They're in order, and each is as long as it can be.
  claim every i in 1..result.size { result[i - 1].end < result[i].start }
  claim every gap in result { not includes(result, gap.end) }

  sorted = taken.sorted_by(period => period.start)
  var found = List<Period>(), from = range.start
  for done, period in sorted {
    invariant range.start <= from
    invariant every i in 0..done { sorted[i].end <= from }
    invariant every gap in found { gap.end < from }
    invariant every second: Int {
      includes(found, second)
        == (second < from and range.has(second) and not includes(taken, second))
    }

    until = min(period.start, range.end)
    if from < until { found.push(Period { start: from, end: until }) }
    from = max(from, period.end)
  }

  if from < range.end { found.push(Period { start: from, end: range.end }) }
  found
}

const all_time = Period { start: Int.min_value(), end: Int.max_value() }

// Returns the same seconds in order, with the periods that touch or overlap joined into one.
pub fn merged(periods: [Period]) -> List<Period> {
  claim every second: Int { includes(result, second) == includes(periods, second) }
  claim is_merged(result)

  gaps(all_time, gaps(all_time, periods))
}
