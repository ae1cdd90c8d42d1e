import ../share/dates { march }

fn version(value: Str, day: Int, is_withdrawn: Bool = false) -> Version {
  Version { value, starts: march(day), entered_by: "ann", entered_at: Moment.epoch(), is_withdrawn }
}

// These were entered out of order, with a correction on the 10th and one value withdrawn.
fn fees_on(day: Int) -> Schedule {
  versions: List<Version> = [
    version("£10", 2),
    version("£40", 20),
    version("£02", 10),
    version("£30", 15, is_withdrawn: true),
    version("£20", 10),
  ]

  Schedule { versions, today: march(day) }
}

test "a value is in force from its first day until another starts" {
  expect [2, 9, 10, 15, 19, 20, 31].map(day => fees_on(day).in_force().value)
    == ["£10", "£10", "£20", "£20", "£20", "£40", "£40"]
}

test "the first value stays in force if the clock is put back" {
  expect fees_on(1).in_force().value == "£10"
}

test "upcoming values are listed by their start, without those that were withdrawn" {
  expect fees_on(9).upcoming().map(it => it.value) == ["£02", "£20", "£40"]
  expect fees_on(20).upcoming().is_empty()
}

test "only the value in force is current" {
  expect ["£10", "£02", "£20", "£30", "£40", "£50"].map(shown => fees_on(16).standing(shown))
    == [:outdated, :outdated, :current, :unofficial, :early, :unofficial]
}

test "a page that was never changed is current again if its value comes back" {
  versions: List<Version> = [version("£10", 1), version("£20", 2), version("£10", 3)]
  expect Schedule { versions, today: march(3) }.standing("£10") is :current
}
