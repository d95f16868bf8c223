import ./samples { stamp }

fn pages_of(pairs: [(Int, Version)]) -> List<Page> {
  pairs.map(((number, version)) => Page { stamp: stamp(number), version })
}

fn versions(pairs: [(Int, Version)]) -> Versions {
  Map.of(pairs, ((number, version)) => (stamp(number), version))
}

// Page 1 is sent again unchanged, 2 has new text, 3 comes with two texts, and 4 comes twice alike.
fn settle_sample(rulings: [(Int, Version)]) -> Versions {
  pages = pages_of([(3, 2), (1, 1), (4, 1), (2, 3), (3, 1), (4, 1)])
  settle(pages, versions([(1, 1), (2, 2)]), versions(rulings))
}

test "the attorney may keep the text in force, or take any that was delivered" {
  rulings: List<(Int, Version)> = [(2, each(2, 3)), (3, each(1, 2))]
  expect settle_sample(rulings) == versions(rulings + [(1, 1), (4, 1)])
}

test "rulings have to match the conflicts" {
  expect settle_sample([(3, 1)]) fails BadRuling { stamp: Stamp { number: 2, .. }, fault: :unruled }
  expect settle_sample([(2, 3)]) fails BadRuling { stamp: Stamp { number: 3, .. }, fault: :unruled }
  expect settle_sample([(2, 1), (3, 1)]) fails BadRuling { fault: :not_offered, .. }
  expect settle_sample([(1, 1), (2, 3), (3, 1)]) fails BadRuling { fault: :not_disputed, .. }
}
