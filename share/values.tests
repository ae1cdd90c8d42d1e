test "spacing and invisible characters don't make a value different" {
  expect Kind.phone.parse(" 020\u{a0}7946  0\u{200b}111\n") == "020 7946 0111"
  expect Kind.other.parse("Cafe\u{301}") == "Caf\u{e9}"
}

test "anything that a reader can see is kept" {
  typed = each("£9,250", "£9250", "12,50 €", "Free")
  expect Kind.fee.parse(typed) == typed
}

test "a date is written out" {
  expect Kind.date.parse(each("2027-01-15", "15 January 2027")) == "15 January 2027"
}

test "a value has to suit its kind" {
  expect Kind.date.parse("soon") is none
  expect Kind.phone.parse("ask at the desk") is none
  expect Kind.fee.parse(each("", " \u{a0}\u{200b}")) is none
  expect Kind.other.parse("é".repeat(200)) is not none and Kind.other.parse("é".repeat(201)) is none
}

// The page sends a value back to confirm it. If that changed it, the page could never be current.
test "reading a value again leaves it as it is" (kind: Kind, typed: Text) {
  if kind.parse(typed) is some(value) { expect kind.parse(value) == value }
}
