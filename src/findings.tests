import ./manifests { IndexEntry, Page, Scan, Withholding }
import ./samples { range }

fn scans_of(numbers: [Int], series: Str = "DA") -> List<Scan> {
  numbers.map(number => {
    Scan { page: Page { stamp: Stamp { series, number }, version: 1 }, fingerprint: :blank }
  })
}

test "each disagreement is found" {
  earlier = Coverage { promised: [range(3, 11)], delivered: [range(3, 10)] }
  new = Manifest {
    promised: [range(10, 15), range(15, 20)],
    withheld: [range(4, 4), range(19, 21)].map(kept => Withholding { range: kept, reason: "Memo" }),
    index: [range(10, 13), range(12, 17)].map(part => IndexEntry { range: part, title: "Report" }),
    scans: scans_of([10, 11, 12, 13, 14, 15, 16, 16, 19, 25]),
  }

  found = Findings.of(new, earlier)
  expect found.gaps == Tally { count: 5, ranges: [range(1, 2), range(22, 24)] }
  expect found.promised_twice.ranges == [range(15, 15)]
  expect found.indexed_twice.ranges == [range(12, 13)]
  expect found.delivered_twice.ranges == [range(16, 16)]
  expect found.promised_before.ranges == [range(10, 11)]
  expect found.delivered_before.ranges == [range(10, 10)]
  expect found.delivered_not_promised.ranges == [range(25, 25)]
  expect found.delivered_not_indexed.ranges == [range(19, 19), range(25, 25)]
  expect found.indexed_not_delivered.ranges == [range(17, 17)]
  expect found.withheld_but_delivered.ranges == [range(4, 4), range(19, 19)]
  expect found.withheld_not_promised.ranges == [range(4, 4), range(21, 21)]
}

test "each series has its own gaps, and page 0 is never one" {
  scans = scans_of([0], "A") + scans_of([3], "B") + scans_of([1, 2, 3, 4, 5, 6, 7, 8, 9])
  new = Manifest { promised: [], withheld: [], index: [], scans }
  expect Findings.of(new, Coverage {}).gaps.ranges == [range(1, 2, "B")]
}
