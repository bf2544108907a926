import ./helpers { at_least, desk, gaps, limited }
import ./reach { reachable_edges }

fn refused(picture: Str, actions: [Action]) -> Problem {
  require picture.starts_with("|"), picture.ends_with("|")

  can_cut = gaps(picture)
  reaches = reachable_edges(can_cut, actions)
  expect reaches.size <= actions.size
  refusal(can_cut, actions, reaches)
}

test "limits between two sizes that a band can have are refused with both" {
  problem = refused("||..||", [limited(0), limited(2, 2), limited(0)])
  expect problem is :no_size_fits(Misfit { position: 1, below: some(1), above: 3, .. })
}

test "the last band has to take all that's left" {
  problem = refused("|||||", [limited(0, 1), limited(0, 2)])
  expect problem is :no_size_fits(Misfit { position: 1, below: none, above: 3, .. })
}

test "with no size above the maximum, it's a shortfall" {
  problem = refused("|||||", [limited(1, 2), limited(4, 5), limited(9)])
  expect problem is :band_too_small(Shortfall { position: 1, available: 3, .. })
}

test "limits that ask for more examples than there are can't be met" {
  expect refused("||||", desk(accept: at_least(1), review: at_least(3)))
    == :band_too_small(Shortfall { position: 1, action: "review", min_size: 3, available: 2 })
}

test "limits that would split a tie can't be met" {
  expect refused("||.||", desk(at_least(1), at_least(1), at_least(2)))
    == :band_too_small(Shortfall { position: 2, action: "reject", min_size: 2, available: 1 })
}
