import ./samples { stamp }

fn page(number: Int, version: Version = 1) -> Page { Page { stamp: stamp(number), version } }

test "each citation is marked by its own page and version" {
  in_force = Map.of([page(1), page(2, 3)], current => (current.stamp, current.version))
  moves = by_page([Move { from: page(2), to: stamp(9) }, Move { from: page(3), to: none }])
  rewordings = Map.of([page(2)], moved => (moved, Version(4)))
  cited = [page(3), page(1), page(2, 3), page(2), page(3, 2)]
  expect review(cited, in_force, moves, rewordings) == [
    Citation { stamp: stamp(3), version: 1, reissued: :changed_or_dropped },
    Citation { stamp: stamp(1), version: 1 },
    Citation { stamp: stamp(2), version: 3 },
    Citation {
      stamp: stamp(2),
      version: 1,
      replaced_by: 3,
      reissued: :renumbered,
      new_stamp: stamp(9),
      new_stamp_replaced_by: 4,
    },
    Citation { stamp: stamp(3), version: 2 },
  ]
}

test "the later of two moves counts, and a page that stays put hasn't moved" {
  moves = [stamp(5), stamp(7), stamp(1)].map(to => Move { from: page(1), to })
  expect by_page(moves) == Map.of_pairs([(page(1), some(stamp(7)))])
  expect by_page(moves[2..]).is_empty()
}
