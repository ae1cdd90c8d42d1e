pub fn march(day: Int) -> Date { Date.of(2027, 3, day) else panic("March has no such day") }

expect written(march(9)) == "9 March 2027"
expect parse(each("30 February 2027", "9 Mars 2027", "9 March", "")) is none

expect [6, 8, 9, 10, 12].map(day => relative(march(day), march(9)))
  == ["3 days ago", "yesterday", "today", "tomorrow", "in 3 days"]

test "a day reads back from both of its forms" (day: Date) {
  expect parse(written(day)) == day and parse("{day}") == day
}
