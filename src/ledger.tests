import ./samples { range }

test "a page is counted once, though it's promised twice, or both sent and withheld" {
  ledger = Coverage {
    promised: [range(5, 10), range(1, 6)],
    withheld: [range(3, 5)],
    delivered: [range(10, 12), range(1, 3), range(2, 2)],
  }.ledger()

  expect ledger.received.ranges() == [range(1, 3), range(10, 10)]
  expect ledger.withheld.ranges() == [range(4, 5)]
  expect ledger.missing.ranges() == [range(6, 9)]
}

test "a page of one series doesn't stand in for another's" {
  ledger =
    Coverage { promised: [range(1, 2, "PD"), range(1, 3)], delivered: [range(1, 2)] }.ledger()
  expect ledger.missing.ranges() == [range(3, 3), range(1, 2, "PD")]
}

expect Coverage {}.ledger().missing.ranges().is_empty()
