import ./samples { range }

test "each disagreement is found" {
  earlier = Coverage { promised: [range(3, 11)], delivered: [range(3, 10)] }
  new = Coverage {
    promised: [range(10, 15), range(15, 20)],
    withheld: [range(4, 4), range(19, 21)],
    indexed: [range(10, 13), range(12, 17)],
    delivered: [range(10, 16), range(16, 16), range(19, 19), range(25, 25)],
  }

  found = Findings.of(new, earlier)
  expect found.gaps == Tally { count: 5, ranges: [range(1, 2), range(22, 24)] }
  expect found.promised_twice.ranges == [range(15, 15)]
  expect found.indexed_twice.ranges == [range(12, 13)]
  expect found.delivered_twice.ranges == [range(16, 16)]
  expect found.promised_before.ranges == [range(10, 11)]
  expect found.delivered_before.ranges == [range(10, 10)]
  expect found.delivered_not_promised.ranges == [range(25, 25)]
  expect found.delivered_not_indexed.ranges == [range(19, 19), range(25, 25)]
  expect found.indexed_not_delivered.ranges == [range(17, 17)]
  expect found.withheld_but_delivered.ranges == [range(4, 4), range(19, 19)]
  expect found.withheld_not_promised.ranges == [range(4, 4), range(21, 21)]
}

test "each series has its own gaps, and page 0 is never one" {
  new = Coverage { delivered: [range(0, 0, "A"), range(3, 3, "B"), range(1, 9)] }
  expect Findings.of(new, Coverage {}).gaps.ranges == [range(1, 2, "B")]
}
