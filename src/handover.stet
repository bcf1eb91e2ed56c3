// Shares one reply between dishes, each of which starts listening before the one before it stops.
import ./agendas { Slot }
import ./network { day }
import ./periods { is_inside_any, is_rising, Period }

pub type OverlapSeconds = Int where 1 <= it <= day

// The legs run from the reply's first second to its last, and neighbors overlap by exactly
// `overlap`.
pub spec fn is_relay(legs: [Slot], start: Int, end: Int, overlap: Int) -> Bool {
  legs.size > 0
    and legs[0].period.start == start
    and legs[legs.size - 1].period.end == end
    and legs.all(leg => start <= leg.period.start and leg.period.end <= end)
    and every i in 1..legs.size {
      legs[i - 1].period.end < legs[i].period.end
        and legs[i].period.start == legs[i - 1].period.end - overlap
    }
}

pub spec fn is_heard(legs: [Slot], second: Int) -> Bool {
  any leg in legs { leg.period.start <= second < leg.period.end }
}

pub spec fn is_within_any(slot: Slot, openings: [Slot]) -> Bool {
  any opening in openings {
    opening.dish == slot.dish and opening.period.contains(slot.period)
  }
}

// The opening that ends later is preferred, and in a tie, the first by station and then by dish.
fn is_preferred(opening: Slot, other: Slot) -> Bool {
  opening.period.end > other.period.end
    or (opening.period.end == other.period.end and opening.dish < other.dish)
}

// The openings are in order of their starts, and each is preferred to all of those before it.
pub spec fn is_ranked(openings: [Slot]) -> Bool {
  every j in 0..openings.size {
    every i in 0..j {
      openings[i].period.start <= openings[j].period.start
        and is_preferred(openings[j], openings[i])
    }
  }
}

// No opening that has begun by `second` is preferred to `chosen`.
pub spec fn is_best_at(chosen: Slot, second: Int, openings: [Slot]) -> Bool {
  every other in openings {
    other.period.start > second or not is_preferred(other, chosen)
  }
}

pub spec fn is_within_best(slot: Slot, openings: [Slot]) -> Bool {
  any opening in openings {
    opening.dish == slot.dish
      and opening.period.contains(slot.period)
      and is_best_at(opening, slot.period.start, openings)
  }
}

// No opening that has begun by the slot's start lasts beyond its end.
pub spec fn is_longest(slot: Slot, openings: [Slot]) -> Bool {
  every opening in openings {
    opening.period.start > slot.period.start or opening.period.end <= slot.period.end
  }
}

// One of `kept` begins no later than the opening, and is at least as good.
pub spec fn is_covered(opening: Slot, kept: [Slot]) -> Bool {
  any other in kept {
    other.period.start <= opening.period.start and not is_preferred(opening, other)
  }
}

// A dish that began in time for a handover at `second` is still listening then. One that's open
// from the reply's `start` needs no handover.
pub spec fn is_carried(openings: [Slot], start: Int, overlap: Int, second: Int) -> Bool {
  any opening in openings {
    opening.period.start <= max(start, second - overlap) and second < opening.period.end
  }
}

pub spec fn can_hear(openings: [Slot], start: Int, end: Int, overlap: Int) -> Bool {
  every second in start..end { is_carried(openings, start, overlap, second) }
}

// Each leg could go to one of the openings, though perhaps on another dish.
pub spec fn are_spanned(legs: [Slot], openings: [Slot]) -> Bool {
  every leg in legs {
    any opening in openings { opening.period.contains(leg.period) }
  }
}

// Drops each opening that would never be chosen, as a preferred one has begun by its start. The
// rest are in order of both their starts and their ends, which the other functions here rely on.
pub fn outermost(openings: [Slot]) -> List<Slot> {
  claim every kept in result { openings.has(kept) }
  claim is_ranked(result)
  claim every opening in openings { is_covered(opening, result) }

  sorted = openings.sorted_by(slot => (slot.period.start, -slot.period.end))
  var kept = List<Slot>()
  for done, opening in sorted {
    invariant every earlier in kept { sorted[..done].has(earlier) }
    invariant every i in 0..done { is_covered(sorted[i], kept) }

    if kept.last() is some(last) and not is_preferred(opening, last) { continue }
    kept.push(opening)
  }

  kept
}

// Of the `outermost` openings that have begun by `second`, returns the preferred one.
pub fn longest_from(openings: [Slot], second: Int) -> Slot? {
  claim if result is some(found) { openings.has(found) and found.period.start <= second }
  claim if is_ranked(openings) and result is some(found) { is_best_at(found, second, openings) }

  claim if is_ranked(openings) and result is none {
    every opening in openings { second < opening.period.start }
  }

  begun = openings.partition_point(opening => opening.period.start <= second)
  if begun > 0 { openings[begun - 1] } else { none }
}

// Returns the legs in which the `outermost` openings can hear the reply, or none if they can't.
// Each dish listens for as long as it can, which makes the fewest handovers.
pub fn relay(openings: [Slot], reply: Period, overlap: OverlapSeconds) -> List<Slot>? {
  claim if result is some(legs) { is_relay(legs, reply.start, reply.end, overlap) }
  claim if result is some(legs) {
    every leg in legs { is_within_any(leg, openings) }
  }

  claim if is_ranked(openings) and result is some(legs) {
    every leg in legs { is_within_best(leg, openings) }
  }

  claim if result is some(legs) {
    every second in reply.start..reply.end { is_heard(legs, second) }
  }

  claim if is_ranked(openings) and can_hear(openings, reply.start, reply.end, overlap) {
    result is not none
  }

  claim if is_ranked(openings) and result is some(legs) {
    every leg in legs { leg.period.end == reply.end or is_longest(leg, openings) }
  }

  // No other way of sharing the reply between these openings has fewer legs.
  claim if is_ranked(openings) and result is some(legs) {
    every other: List<Slot> {
      if is_relay(other, reply.start, reply.end, overlap) and are_spanned(other, openings) {
        legs.size <= other.size
      }
    }
  }

  var legs = List<Slot>(), start = reply.start, heard_until = reply.start
  while heard_until < reply.end {
    invariant if legs.is_empty() {
      start == reply.start and heard_until == reply.start
    } else {
      legs[0].period.start == reply.start
        and legs[legs.size - 1].period.end == heard_until
        and start == heard_until - overlap
    }

    // Each leg starts no later than the one before it ends, so what's been heard has no holes.
    invariant every second in reply.start..heard_until { is_heard(legs, second) }

    invariant if is_ranked(openings) and not legs.is_empty() and heard_until < reply.end {
      every opening in openings {
        opening.period.start > reply.start or opening.period.end <= heard_until
      }
    }

    // After any number of legs, no other relay has heard more than this one.
    invariant every other: List<Slot> {
      if is_ranked(openings)
          and is_relay(other, reply.start, reply.end, overlap)
          and are_spanned(other, openings)
          and not legs.is_empty() {
        legs.size <= other.size and other[legs.size - 1].period.end <= heard_until
      }
    }

    opening = try longest_from(openings, start)
    end = min(opening.period.end, reply.end)
    if start < reply.start or end <= heard_until { return none }
    legs.push(Slot { dish: opening.dish, period: Period { start, end } })
    heard_until = end
    start = end - overlap
  }

  legs
}

// Returns the legs for a reply that now stops at `end`. The first leg that lasts until then is the
// last that's needed, even if the next would have begun to overlap it.
pub fn cut_back(legs: [Slot], end: Int) -> List<Slot> {
  last = legs.find_where(leg => end <= leg.period.end) else panic("a reply is never lengthened")
  legs[..last] + [legs[last].until(end)]
}

// Whatever a relay hears, the openings that span its legs can hear.
pub proof fn relay_is_heard(legs: [Slot], openings: [Slot], start: Int, end: Int, overlap: Int) {
  require is_relay(legs, start, end, overlap), are_spanned(legs, openings)
  claim can_hear(openings, start, end, overlap)

  prove every i in 0..legs.size { can_hear(openings, start, legs[i].period.end, overlap) }
}

// Each stretch can be heard, each opening is in a stretch, and no two stretches could be joined.
pub spec fn are_stretches(stretches: [Period], openings: [Slot], overlap: Int) -> Bool {
  is_rising(stretches)
    and (every stretch in stretches { can_hear(openings, stretch.start, stretch.end, overlap) })
    and (every opening in openings {
      any stretch in stretches { stretch.contains(opening.period) }
    })
    and every j in 0..stretches.size {
      every i in 0..j { stretches[i].end < stretches[j].start + overlap }
    }
}

pub proof fn heard_in_one_stretch(
  stretches: [Period],
  openings: [Slot],
  start: Int,
  end: Int,
  overlap: Int,
) {
  require are_stretches(stretches, openings, overlap), start < end, overlap > 0
  claim can_hear(openings, start, end, overlap) == is_inside_any(stretches, start, end)

  if can_hear(openings, start, end, overlap) {
    if stretches.find_last_where(stretch => stretch.start <= start) is some(last) {
      prove if stretches[last].end < end {
        is_carried(openings, start, overlap, stretches[last].end)
      }
    }
  }
}

// Joins the `outermost` openings that overlap enough for a handover. A reply can be relayed if and
// only if it lies inside one of these periods, which are also in order of both start and end.
pub fn unbroken_stretches(openings: [Slot], overlap: OverlapSeconds) -> List<Period> {
  claim if is_ranked(openings) { are_stretches(result, openings, overlap) }

  var stretches = List<Period>()
  for done, opening in openings {
    // These are the stretches of the openings so far, and only the last of them can still grow.
    invariant if is_ranked(openings) { are_stretches(stretches, openings[..done], overlap) }
    invariant if done == 0 {
      stretches.is_empty()
    } else {
      stretches.size > 0
        and stretches[stretches.size - 1].end == openings[done - 1].period.end
        and (not is_ranked(openings)
          or stretches[stretches.size - 1].start <= openings[done - 1].period.start)
    }

    if edit stretches.last() is some(last) and opening.period.start + overlap <= last.end {
      last = Period { start: last.start, end: opening.period.end }
    } else {
      stretches.push(opening.period)
    }
  }

  stretches
}
