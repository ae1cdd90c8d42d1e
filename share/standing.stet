// How a value that a page shows compares with the official ones, in the words of the screens and
// the download.
pub table Standing | label: Str {
  current          | "Current"
  outdated         | "Out of date"   // It was in force once.
  early            | "Too early"     // It hasn't started yet.
  unofficial       | "Not official"  // The office never entered it, or withdrew it.
}
