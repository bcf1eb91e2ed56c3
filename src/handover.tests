import ./network { DishId }

fn slot(name: Str, start: Int, end: Int) -> Slot {
  Slot { dish: DishId { station: "s", name }, period: Period { start, end } }
}

fn legs_for(openings: [Slot], start: Int, end: Int, overlap: OverlapSeconds) -> List<Slot>? {
  relay(outermost(openings), Period { start, end }, overlap)
}

test "one dish hears the whole reply if it can" {
  openings = [slot("a", 0, 50), slot("b", 10, 100), slot("c", 15, 30), slot("d", 40, 200)]
  expect legs_for(openings, 20, 100, 5) == some([slot("b", 20, 100)])
}

test "reception is handed over as few times as possible" {
  openings = [slot("d", 90, 200), slot("b", 30, 70), slot("a", 0, 50), slot("c", 45, 100)]
  expect legs_for(openings, 10, 150, 5)
    == some([slot("a", 10, 50), slot("c", 45, 100), slot("d", 95, 150)])
}

test "a handover needs the whole overlap" {
  expect legs_for([slot("a", 0, 50), slot("b", 45, 100)], 10, 90, 5) is not none
  expect legs_for([slot("a", 0, 50), slot("b", 46, 100)], 10, 90, 5) is none
}

test "a reply that's shorter than the overlap needs only one dish" {
  expect legs_for([slot("a", 0, 50)], 10, 12, 5) == some([slot("a", 10, 12)])
}

test "no part of the reply may go unheard" {
  expect legs_for([], 10, 20, 5) is none
  expect legs_for([slot("a", 11, 50)], 10, 20, 5) is none
  expect legs_for([slot("a", 0, 19)], 10, 20, 5) is none
}

test "a reply that's cut back keeps a dish only if the one before it stops too soon" {
  legs = [slot("a", 10, 50), slot("b", 45, 100), slot("a", 95, 150)]
  expect cut_back(legs, 101) == [slot("a", 10, 50), slot("b", 45, 100), slot("a", 95, 101)]
  for end in [100, 96, 95, 51] {
    expect cut_back(legs, end) == [slot("a", 10, 50), slot("b", 45, end)]
  }

  for end in [50, 46, 45, 11] { expect cut_back(legs, end) == [slot("a", 10, end)] }
}

type Small = Int where 1 <= it <= 12

test "a reply can be relayed just when it's inside a stretch" (
  spans: List<(Small, Small)>,
  start: Small,
  length: Small,
  overlap: Small,
) {
  openings = outermost(spans.map(((from, seconds)) => slot("a", from, from + seconds)))
  reply = Period { start, end: start + length }
  expect (relay(openings, reply, overlap) is not none)
    == unbroken_stretches(openings, overlap).any(stretch => stretch.contains(reply))
}

test "cutting a relay back gives the relay for the shorter reply" (
  lengths: [Small; 6],
  overlap: Small,
) {
  var openings = List<Slot>(), start = 0
  for i, length in lengths {
    openings.push(slot("{i}", start, start + length + overlap))
    start += length
  }

  legs = legs_for(openings, 0, start + overlap, overlap) else panic("each overlaps the next")
  for end in 1..=start + overlap {
    expect legs_for(openings, 0, end, overlap) == some(cut_back(legs, end))
  }
}
