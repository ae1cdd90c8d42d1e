// The page tests this too, so that it never reads or sends a sheet that's far too large.
import calls

pub const most_bytes = 2_000_000

pub fn check(bytes: Int) {
  if bytes > most_bytes {
    fail calls.invalid("That sheet is over 2 MB. Split it, or remove the columns that aren't read.")
  }
}
