// The kinds of year, and how each differs from an ordinary one.
import ./luck

// `hoppers` is how many times as often they come, `days_late` is how much later a terrace warms,
// and `percent_gained` is how much of its usual night's growth a duck gets.
pub table YearKind | label: Str      | hoppers: Int | days_late: Int | percent_gained: Int {
  ordinary         | "Ordinary year" | 1            | 0              | 100
  hopper           | "Hopper year"   | 6            | 0              | 100
  cold             | "Cold year"     | 1            | 1              | 60
  dry              | "Dry year"      | 1            | 0              | 100
}

// A kind's effects, and what helps.
pub table describe(kind: YearKind) -> Str {
  :ordinary => "The hoppers, the warmth and the rain are all as usual."
  :hopper   => "Hoppers come six times as often. Appetite helps."
  :cold     => "Each terrace warms a day later, and ducks gain only 60% as much each night. Growth and early hatching help."
  :dry      => "It never rains. The terraces start at 3 cm each, and share 10 cm at most. Gates help, and so does draining a terrace that's unplanted or ripe."
}

// The kind of year that follows one of this kind and this seed.
pub fn YearKind.next(self, seed: u32) -> YearKind {
  claim result != :ordinary and result != self

  var dice = luck.next_kind_dice(seed)
  others = YearKind.all.filter(kind => kind != :ordinary and kind != self)
  others[dice.below(others.size)]
}

test "each hard year that may come next is about as likely as the others" {
  kind = each(YearKind.ordinary, :hopper, :cold, :dry)
  drawn = List.filled_by(3000, seed => kind.next(u32(seed)))
  for next in YearKind.all {
    share = if next == kind or next == :ordinary {
      0
    } else if kind == :ordinary {
      1000
    } else {
      1500
    }

    expect (drawn.count(it => it == next) - share).abs() <= share / 10
  }
}
