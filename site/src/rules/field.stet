// The three terraces together: their plots and their water.
import json { Json }
import ./dice { Dice }
import ./fittings { Fittings }
import ./hillside { PlotIndex, Spot, Terrace, plot_count, plots_per_terrace, terrace_of }
import ./plots { Night, Plot, Plots, Setbacks }
import ./rice { Rice, Stage }
import ./tally { is_tally }
import ./weather { Depth, Weather }
import ./years { YearKind }

fn starting_depth(kind: YearKind) -> Depth {
  if kind == :dry { 3 } else { 4 }
}

// `depths` and `setbacks` have an item for each terrace.
pub data Field {
  plots: Plots,
  depths: [Depth; 3],
  setbacks: [Setbacks; 3],
  fittings: Fittings = Fittings {},
}

pub Field is Json

// The field on day 1. Each terrace's planting day is given in the order of `Terrace.all`.
pub fn Field.new(planting_days: [Int; 3], kind: YearKind, fittings: Fittings) -> Field {
  Field {
    plots: List.filled_by(plot_count, i => Plot {
      rice: Rice(1 - planting_days[Int(terrace_of(i))]),
    }),
    depths: [starting_depth(kind); 3],
    setbacks: [Setbacks {}; 3],
    fittings,
  }
}

pub fn Field.is_within_limits(self) -> Bool {
  @plots.all(plot => is_tally(plot.manure)) and @setbacks.all(it => it.is_within_limits())
}

pub fn Field.depth(self, terrace: Terrace) -> Depth { @depths[Int(terrace)] }

pub fn Field.total_depth(self) -> Int { @depths[0] + @depths[1] + @depths[2] }

// The yard and the footpath count as dry land.
pub fn Field.depth_at(self, spot: Spot) -> Depth { @depth(terrace_of(spot.plot() else return 0)) }

pub fn Field.is_netted(self, plot: PlotIndex) -> Bool { @fittings.has(:net, terrace_of(plot)) }

pub fn Field.plots_of(self, terrace: Terrace) -> [Plot] {
  claim result.size == plots_per_terrace
  claim every i in 0..plot_count {
    if terrace_of(i) == terrace { identical(result[i % plots_per_terrace], @plots[i]) }
  }

  @plots[terrace.first_plot()..terrace.first_plot() + plots_per_terrace]
}

// A terrace is planted all at once, so its plants are all at the same stage.
pub fn Field.stage(self, terrace: Terrace) -> Stage { @plots[terrace.first_plot()].rice.stage() }

// The night after `day` passes, and the next day's weather comes in.
pub fn Field.pass_night(edit self, day: Int, kind: YearKind, tomorrow: Weather, edit dice: Dice) {
  claim every i in 0..plot_count { @plots[i].rice.is_a_night_on_from((old @plots)[i].rice) }
  claim every i in 0..plot_count { @plots[i].is_kept_clean_since((old @plots)[i]) }
  claim @fittings == old @fittings

  // The weather changes the water of just the terraces that have no gate.
  claim every i in 0..3 {
    spec depth = (old @depths)[i]
    @depths[i] == if @fittings.gates[i] { depth } else { tomorrow.depth_after(depth) }
  }

  for i in 0..plot_count {
    terrace = terrace_of(i)
    night = Night { terrace, day, depth: @depth(terrace), kind }
    lost = @plots[i].pass_night(night, edit dice)
    @setbacks[Int(terrace)].add(lost)
  }

  for i, terrace in Terrace.all {
    if not @fittings.has(:gate, terrace) { @depths[i] = tomorrow.depth_after(@depths[i]) }
  }
}

test "each terrace is planted on its own day, and rain tops them all up" {
  var field = Field([3, 2, 1], :ordinary, Fittings {}), dice = Dice { state: 1 }
  expect Terrace.all.map(terrace => field.stage(terrace)) == [:unplanted, :unplanted, :seedling]
  field.depths[0] = 11
  field.pass_night(1, :ordinary, :rain, edit dice)
  expect Terrace.all.map(terrace => field.stage(terrace)) == [:unplanted, :seedling, :seedling]
  expect field.depths == [12, 7, 7]
}
