// The lie of the land. The hillside is a grid: the yard is its top row, the footpath is its left
// column, and the rest is three terraces of plots. The footpath is the only way between them.
import ./years { YearKind }

pub const columns = 10
pub const rows_per_terrace = 3
pub const plots_per_terrace = columns * rows_per_terrace
pub const plot_count = 3 * plots_per_terrace

// The two percentages say how readily weeds and hoppers turn up on a terrace.
pub table Terrace | label: Str       | usual_warm_day: Int | weediness: Int | bugginess: Int | flaw: Str {
  high            | "High terrace"   | 7                   | 85             | 80             | ""
  middle          | "Middle terrace" | 4                   | 100            | 150            | "full of hoppers"
  low             | "Low terrace"    | 1                   | 125            | 90             | "weedy"
}

pub table Corner | label: Str {
  back_left      | "back left"
  back_right     | "back right"
  front_left     | "front left"
  front_right    | "front right"
}

pub type Area = yard | footpath | paddy(Terrace)

pub type Column = Int where 0 <= it <= columns
pub type Row = Int where 0 <= it <= 3 * rows_per_terrace
pub type PlotIndex = Int where 0 <= it < plot_count

pub data Spot { column: Column, row: Row }

pub const nest = Spot { column: 2, row: 0 }
pub const pond = Spot { column: 6, row: 0 }

// Rice grows poorly on a terrace until the day that it warms up.
pub fn Terrace.warm_day(self, kind: YearKind) -> Int { @usual_warm_day + kind.days_late }

pub fn Terrace.character(self, kind: YearKind) -> Text {
  if @warm_day(kind) == 1 { return "Warm from the start, but {@flaw}" }
  cold = "Cold until day {@warm_day(kind)}"
  if @flaw.is_empty() { cold } else { "{cold}, and {@flaw}" }
}

pub fn Terrace.first_row(self) -> Row { 1 + Int(self) * rows_per_terrace }

pub fn Terrace.first_plot(self) -> PlotIndex { Int(self) * plots_per_terrace }

pub fn Terrace.center(self) -> Spot { Spot { column: columns / 2, row: @first_row() + 1 } }

// A call to a corner is made one plot in from the end, so that the ducks have room all round.
pub fn Terrace.corner(self, corner: Corner) -> Spot {
  is_left = corner is :back_left | :front_left
  is_back = corner is :back_left | :back_right
  Spot {
    column: if is_left { 2 } else { columns - 1 },
    row: @first_row() + (if is_back { 0 } else { rows_per_terrace - 1 }),
  }
}

pub table terrace_of(plot: PlotIndex) -> Terrace {
  0..=29  => :high
  30..=59 => :middle
  else    => :low
}

pub fn spot_of(plot: PlotIndex) -> Spot {
  claim result.plot() == plot

  Spot { column: 1 + plot % columns, row: 1 + plot / columns }
}

// The plot at this spot, or none in the yard and on the footpath.
pub fn Spot.plot(self) -> PlotIndex? {
  if @row == 0 or @column == 0 { return none }
  (@row - 1) * columns + @column - 1
}

pub fn Spot.area(self) -> Area {
  claim every terrace: Terrace {
    (result == :paddy(terrace))
      == (@column > 0 and 0 <= @row - terrace.first_row() < rows_per_terrace)
  }

  if @row == 0 { return :yard }
  :paddy(terrace_of(@plot() else return :footpath))
}

// Distances are in steps, and a step may be diagonal.
pub fn Spot.distance(self, other: Spot) -> Int {
  claim every steps: u8 {
    (result <= steps)
      == (@column - steps <= other.column <= @column + steps
        and @row - steps <= other.row <= @row + steps)
  }

  max((@column - other.column).abs(), (@row - other.row).abs())
}

// It's at most a step away, and not over a wall: the footpath is the only way between two areas.
pub spec fn Spot.is_a_step_from(self, before: Spot) -> Bool {
  @distance(before) <= 1
    and (@area() == before.area() or @area() == :footpath or before.area() == :footpath)
}

fn closer(from: Int, to: Int) -> Int {
  if from < to { from + 1 } else if from > to { from - 1 } else { from }
}

// The next step on the way to `goal`.
pub fn Spot.step_toward(self, goal: Spot) -> Spot {
  claim @distance(result) <= 1

  // Nobody climbs a wall: the only way out of a terrace is onto the footpath.
  claim if @area() is :paddy(_) { result.area() == @area() or result.area() == :footpath }

  // Within one area, it's the shortest way.
  claim if @area() == goal.area() and self != goal {
    result.area() == @area() and result.distance(goal) == @distance(goal) - 1
  }

  if @area() == goal.area() {
    Spot { column: closer(@column, goal.column), row: closer(@row, goal.row) }
  } else if @column > 0 {
    Spot { column: @column - 1, row: @row }
  } else if @row != goal.row {
    Spot { column: 0, row: closer(@row, goal.row) }
  } else {
    Spot { column: 1, row: @row }
  }
}
