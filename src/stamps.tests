test "a stamp is the same however it's spelled" {
  spelling = each("DA-000123", "da123", "DA 0123", " Da_123 ", "DA - 0000000000000000000000123")
  expect parse(spelling) == Stamp { series: "DA", number: 123 }
}

test "a series may be empty, or have digits of its own" {
  expect parse("17") == Stamp { series: "", number: 17 }
  expect parse("24cr0012_bwc 7") == Stamp { series: "24CR0012-BWC", number: 7 }
}

test "anything else is refused" {
  expect parse(each("", "DA", "DA-12A", "DA-12-", "DÄ-1", "DA+1", "DA-1000000000000")) is none
  expect parse("{"A".repeat(65)}-1") is none
}

test "a stamp reads back as it's printed" (prefix: Text, number: Number) {
  if parse("{prefix}{number}") is some(stamp) { expect parse("{stamp}") == stamp }
}

test "a range runs upward within one series" {
  expect json.decode<Range>(`{"first":"DA-1","last":"da 3"}`).span().size() == 3
  expect json.try_decode<Range>(`{"first":"DA-3","last":"DA-1"}`) is none
  expect json.try_decode<Range>(`{"first":"DA-1","last":"PD-3"}`) is none
}
