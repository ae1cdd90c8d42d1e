expect parse(" uni.example/fees ") == "https://uni.example/fees"
expect parse("http://uni.example/café") == "http://uni.example/caf%C3%A9"

test "only a web address is accepted" {
  expect parse(each("", "fees", "/fees", "our fees page", "javascript:alert(1)")) is none
  expect parse(each("javascript://uni.example/", "ftp://uni.example", "ann@uni.example")) is none
}

test "the usual spellings of an address are one page" {
  spelling = each(
    "http://uni.example/fees/",
    "http://uni.example:80/fees",
    "https://WWW.Uni.Example:443/fees#home",
  )
  expect key(spelling) == key("https://uni.example/fees")
}

test "different pages are kept apart" {
  other = each(
    "uni.example/Fees",
    "uni.example/fees?id=2",
    "uni.example/fees#/2",
    "uni.example:81/fees",
    "law.uni.example/fees",
  )
  expect key("https://{other}") != key("https://uni.example/fees")
}

test "https:// can be left out of an address that has another inside it" {
  typed = "uni.example/apply?from=https://uni.example/fees"
  expect parse(typed) == "https://{typed}"
}

fn key_of(typed: Str) -> Text { key(parse(typed) else panic("that's a web address")) }

test "a site that puts its paths after #! has a page for each" {
  expect key_of("uni.example/#!/fees") != key_of("uni.example/#!/apply")
}

test "a page isn't taken for a new one because of how it was copied" {
  (first, second) = each(
    ("uni.example/#/fees", "uni.example/#/fees/"),
    ("uni.example/#/fees", "uni.example/#/fees#home"),
    ("uni.example/", "uni.example/#/"),
    ("uni.example/café", "uni.example/caf%c3%a9"),
    ("uni.example/fees", "uni.example/fees\u{a0}"),
  )
  expect key_of(first) == key_of(second)
}
