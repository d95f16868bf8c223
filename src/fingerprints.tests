import tasks
import ./samples { stamp }

test "case, spacing and the page's own stamp make no difference" {
  text = each("A  BLUE\ncar", "a blue car DA-000021", "DA - 21 a blue car", "a blue [DA 0021] car")
  expect of_page(stamp(21), text) == of_page(stamp(1), "a blue car\nDA-000001")
}

test "any other word makes one" {
  text = each("a red car", "a blue car 21", "a blue car DA-000022", "a blue car PD-21", "ablue car")
  expect of_page(stamp(21), text) != of_page(stamp(1), "a blue car")
}

test "a stamp with no series isn't confused with a small number" {
  (one, nine) = (Stamp { series: "", number: 1 }, Stamp { series: "", number: 9 })
  expect of_page(one, "page 1 of 3 000001") == of_page(nine, "page 1 of 3 000009")
  expect of_page(one, "1 gram") != of_page(nine, "9 gram")
}

expect of_page(stamp(1), " DA-000001\n") == :blank

test "a series of several parts is recognized however it's spaced" {
  long = Stamp { series: "24CR12-BWC", number: 7 }
  expect of_page(long, each("car 24CR12_BWC-0007", "car 24cr12 - bwc 7"))
    == of_page(stamp(1), "car")
  expect of_page(long, "car bwc 7") != of_page(stamp(1), "car")
}

test "a page that's full of its own number keeps it" {
  text = "1 ".repeat(125_000)
  expect of_page(Stamp { series: "A-".repeat(31) + "A", number: 1 }, text)
    == of_page(stamp(2), text)
}

// The largest page takes about 10 ms.
fn of_page_in_time(stamp: Stamp, text: Str) -> Fingerprint {
  tasks.isolated(limits: tasks.Limits { cpu: :total(1s) }, () => of_page(stamp, text))
}

test "a page of dashes and then copies of its stamp is read in time" {
  dashes = "- ".repeat(62_500)
  expect of_page_in_time(Stamp { series: "1", number: 1 }, dashes + "1 ".repeat(62_500))
    == of_page(stamp(2), dashes)
}
