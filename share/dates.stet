// Days are written one way everywhere, since a date that's a fact's value is compared as text.
import time { Date }

pub fn written(day: Date) -> Text { "{day.day} {time.month_names[day.month - 1]} {day.year}" }

// Reads what `written` or a date field gives.
pub fn parse(text: Str) -> Date? {
  [day, month, year] = text.split(' ').list() else return Date.parse(text)
  Date.of(try year.to_int(), (try time.month_names.find(month)) + 1, try day.to_int())
}

pub fn relative(day: Date, today: Date) -> Text {
  days = time.days_between(today, day)
  match days {
    -1 => "yesterday"
    0 => "today"
    1 => "tomorrow"
    else => if days > 0 { "in {days} days" } else { "{-days} days ago" }
  }
}
