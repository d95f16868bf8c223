import ./samples { range }

test "each absent page is asked for once, with its reason" {
  coverage = Coverage {
    promised: [range(3, 8)],
    withheld: [range(4, 5), range(12, 12)],
    indexed: [range(3, 10)],
    delivered: [range(3, 4)],
  }

  expect to_request(coverage, Starts {}) == [
    Wanted { range: range(1, 2), count: 2, reason: :gap },
    Wanted { range: range(5, 5), count: 1, reason: :withheld },
    Wanted { range: range(6, 8), count: 3, reason: :missing },
    Wanted { range: range(9, 10), count: 2, reason: :indexed },
    Wanted { range: range(11, 11), count: 1, reason: :gap },
    Wanted { range: range(12, 12), count: 1, reason: :withheld },
  ]
}

expect to_request(Coverage {}, Starts {}).is_empty()

test "a series may start at 0 or at the last number, and another series doesn't fill its gap" {
  last = 999_999_999_999
  coverage = Coverage {
    indexed: [range(0, 0, "PD")],
    delivered: [range(last, last), range(2, 2, "PD")],
  }

  expect to_request(coverage, Starts {}) == [
    Wanted { range: range(1, last - 1), count: last - 1, reason: :gap },
    Wanted { range: range(0, 0, "PD"), count: 1, reason: :indexed },
    Wanted { range: range(1, 1, "PD"), count: 1, reason: :gap },
  ]
}

test "the lowest start takes off page 0, and the highest leaves the last number" {
  last = 999_999_999_999
  coverage = Coverage { indexed: [range(0, last)] }
  start = each(2, last)
  expect to_request(coverage, Starts {}.after_setting(samples.stamp(start)))
    == [Wanted { range: range(start, last), count: last - start + 1, reason: :indexed }]
}
