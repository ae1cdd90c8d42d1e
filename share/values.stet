// The kinds of fact, and how a value of each is read from what someone typed.
import unicode
import ./dates

pub table Kind | label: Str     | problem: Str {
  fee          | "Fee"          | "Enter the fee, in up to 200 characters."
  date         | "Date"         | "Enter a date."
  phone        | "Phone number" | "Enter a phone number."
  other        | "Other"        | "Enter the value, in up to 200 characters."
}

pub type Value = Text where not it.is_empty() and it.char_count() <= 200

// Official and confirmed values both come through here, so they can be compared with ==.
pub fn Kind.parse(self, typed: Str) -> Value? {
  text = tidy(typed)
  match self {
    :date => Value.of(dates.written(try dates.parse(text)))
    :phone if not text.bytes.any(it => it.is_digit()) => none
    else => Value.of(text)
  }
}

// Removes the differences that a reader can't see, which come with text that's pasted from a page.
pub fn tidy(typed: Str) -> Text {
  var visible = ""
  for c in typed.chars {
    if unicode.is_default_ignorable(c) { continue }
    visible.push_char(if unicode.trim("{c}").is_empty() { ' ' } else { c })
  }

  unicode.nfc(visible.words().list().join(" "))
}
