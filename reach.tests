import ./helpers { at_least, desk, gaps, limited }

fn reached(picture: Str, actions: [Action]) -> List<List<Int>> {
  require picture.starts_with("|"), picture.ends_with("|")

  can_cut = gaps(picture)
  positions = List.filled_by(can_cut.size, at => at)
  reachable_edges(can_cut, actions).map(reach => positions.filter(at => reach.has(can_cut, at)))
}

test "with no maximum, a band can end at any edge that gives it its minimum" {
  expect reached("|.|||", [limited(1), limited(1)]) == [[0], [2, 3, 4], [3, 4]]
}

test "each action takes its minimum, and any examples that tie with those" {
  expect reached("|||||", [limited(1), limited(0), limited(3)])
    == [[0], [1, 2, 3, 4], [1, 2, 3, 4], [4]]
  expect reached("|.|||", [limited(1), limited(1), limited(0)]) == [[0], [2, 3, 4], [3, 4], [3, 4]]
  expect reached("|.||", [limited(1), limited(0), limited(0)]) == [[0], [2, 3], [2, 3], [2, 3]]
}

test "a maximum can rule out an edge between two that it allows" {
  expect reached("||..|||", [limited(0), limited(2, 2), limited(0)])[2] == [6]
  expect reached("||..|||", [limited(0), limited(1, 2), limited(0)])[2] == [1, 5, 6]
}

test "limits between two sizes that a band can have are refused with both" {
  expect reached("||..||", [limited(0), limited(2, 2), limited(0)]) fails :no_size_fits(Misfit {
    position: 1,
    below: some(1),
    above: 3,
    ..,
  })
}

test "the last band has to take all that's left" {
  expect reached("|||||", [limited(0, 1), limited(0, 2)]) fails :no_size_fits(Misfit {
    position: 1,
    below: none,
    above: 3,
    ..,
  })
}

test "with no size above the maximum, it's a shortfall" {
  expect reached("|||||", [limited(1, 2), limited(4, 5), limited(9)]) fails :band_too_small(
    Shortfall { position: 1, available: 3, .. }
  )
}

test "limits that ask for more examples than there are can't be met" {
  expect reached("||||", desk(at_least(1), at_least(3))) fails :band_too_small(Shortfall {
    position: 1,
    action: "review",
    min_size: 3,
    available: 2,
  })
}

test "limits that would split a tie can't be met" {
  expect reached("||.||", desk(at_least(1), at_least(1), at_least(2))) fails :band_too_small(
    Shortfall { position: 2, action: "reject", min_size: 2, available: 1 }
  )
}
