// The kinds of year, and how each differs from an ordinary one.

// `hoppers` is how many times as often they come, `days_late` is how much later a terrace warms,
// and `percent_gained` is how much of its usual night's growth a duck gets.
pub table YearKind | label: Str      | hoppers: Int | days_late: Int | percent_gained: Int {
  ordinary         | "Ordinary year" | 1            | 0              | 100
  hopper           | "Hopper year"   | 6            | 0              | 100
  cold             | "Cold year"     | 1            | 1              | 60
  dry              | "Dry year"      | 1            | 0              | 100
}
