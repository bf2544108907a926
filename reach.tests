import ./helpers { gaps, limited }

fn reached(picture: Str, actions: [Action]) -> List<List<Int>> {
  require picture.starts_with("|"), picture.ends_with("|")

  can_cut = gaps(picture)
  positions = List.filled_by(can_cut.size, at => at)
  reachable_edges(can_cut, actions).map(reach => positions.filter(at => reach.has(can_cut, at)))
}

test "with no maximum, a band can end at any edge that gives it its minimum" {
  expect reached("|.|||", [limited(1), limited(1)]) == [[0], [2, 3, 4], [3, 4]]
}

test "each action takes its minimum, and any examples that tie with those" {
  expect reached("|||||", [limited(1), limited(0), limited(3)])
    == [[0], [1, 2, 3, 4], [1, 2, 3, 4], [4]]
  expect reached("|.|||", [limited(1), limited(1), limited(0)]) == [[0], [2, 3, 4], [3, 4], [3, 4]]
  expect reached("|.||", [limited(1), limited(0), limited(0)]) == [[0], [2, 3], [2, 3], [2, 3]]
}

test "a maximum can rule out an edge between two that it allows" {
  expect reached("||..|||", [limited(0), limited(2, 2), limited(0)])[2] == [6]
  expect reached("||..|||", [limited(0), limited(1, 2), limited(0)])[2] == [1, 5, 6]
}

test "the list stops short at a band that can't end, or at a last one that can't take the rest" {
  expect reached("||||", [limited(1), limited(3), limited(0)]) == [[0], [1, 2, 3]]
  expect reached("|||||", [limited(0, 1), limited(0, 2)]) == [[0], [0, 1]]
}
