expect parse(" uni.example/fees ") == "https://uni.example/fees"
expect parse("http://uni.example/café") == "http://uni.example/caf%C3%A9"

test "only a web address is accepted" {
  expect parse(each("", "fees", "/fees", "our fees page", "javascript:alert(1)")) is none
  expect parse(each("javascript://uni.example/", "ftp://uni.example", "ann@uni.example")) is none
}

test "the usual spellings of an address are one page" {
  spelling = each(
    "http://uni.example/fees/",
    "http://uni.example:80/fees",
    "https://WWW.Uni.Example:443/fees#home",
  )
  expect key(spelling) == key("https://uni.example/fees")
}

test "different pages are kept apart" {
  other = each(
    "uni.example/Fees",
    "uni.example/fees?id=2",
    "uni.example/fees#/2",
    "uni.example:81/fees",
    "law.uni.example/fees",
  )
  expect key("https://{other}") != key("https://uni.example/fees")
}
