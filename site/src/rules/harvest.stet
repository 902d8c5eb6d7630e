// Weighing the harvest, and accounting for what was lost.
import ./field { Field }
import ./hillside { Terrace }
import ./plots { Setbacks }
import ./rice { Rice, ripe_age }
import ./weights { Grams, Kilograms }

// The share of its grain that a plant loses for each day that it's short of ripe.
const percent_lost_per_green_day = 15

// What became of the grain that was grown.
pub data Crop { reaped: Grams = 0, flattened: Grams = 0, eaten: Grams = 0, green: Grams = 0 }

spec fn Crop.grown(self) -> Grams { @reaped + @flattened + @eaten + @green }

pub fn Crop.add(edit self, other: Crop) {
  @reaped += other.reaped
  @flattened += other.flattened
  @eaten += other.eaten
  @green += other.green
}

pub fn reap_plant(rice: Rice) -> Crop {
  // Every gram that the plant grew is accounted for, and none is invented.
  claim result.grown() == rice.promise
  claim result.reaped >= 0 and result.flattened >= 0 and result.eaten >= 0 and result.green >= 0
  claim if rice.damage() == 0 and rice.age >= ripe_age { result.reaped == rice.promise }

  // The ducks are blamed for just the share that they spoiled, and ripe grain is never called
  // unripe.
  claim 0 <= rice.promise * rice.flattened - 100 * result.flattened < 100
  claim 0 <= rice.promise * rice.eaten - 100 * result.eaten < 100
  claim if rice.age >= ripe_age { result.green == 0 }

  flattened = rice.promise * rice.flattened / 100
  eaten = rice.promise * rice.eaten / 100
  standing = rice.promise - flattened - eaten
  green = standing * ((ripe_age - rice.age) * percent_lost_per_green_day).clamp(0, 100) / 100
  Crop { reaped: standing - green, flattened, eaten, green }
}

pub fn reap(field: Field, terrace: Terrace) -> Crop {
  spec plots = field.plots_of(terrace)
  claim result.grown() == plots.sum(plot => plot.rice.promise)
  claim result.reaped == plots.sum(plot => reap_plant(plot.rice).reaped)
  claim result.flattened == plots.sum(plot => reap_plant(plot.rice).flattened)
  claim result.eaten == plots.sum(plot => reap_plant(plot.rice).eaten)
  claim 0 <= result.reaped <= 30 * 1_000_000

  var crop = Crop {}
  for plot in field.plots_of(terrace) { crop.add(reap_plant(plot.rice)) }
  crop
}

pub fn weigh(field: Field) -> Kilograms {
  claim result
    == reap(field, :high).reaped.rounded()
      + reap(field, :middle).reaped.rounded()
      + reap(field, :low).reaped.rounded()

  // However heavy its plants are, it fits in the farm's record.
  claim 0 <= result <= 100_000

  Terrace.all.sum(terrace => reap(field, terrace).reaped.rounded())
}

pub table Grade | title: Str         | sheaves: Int | least: Kilograms {
  lean          | "A lean year"      | 0            | 0
  fair          | "A fair harvest"   | 1            | 50
  fine          | "A fine harvest"   | 2            | 75
  bumper        | "A bumper harvest" | 3            | 95
}

pub fn grade_of(weight: Kilograms) -> Grade {
  Grade.all.last_where(grade => weight >= grade.least) else :lean
}

pub table Trouble | advice: Str {
  weeds           | "Weeds cost you most. Call the ducks to the weedy corners, and keep the water as deep as the rice likes."
  bugs            | "Hoppers and snails cost you most. Breed hungry ducks, and call them to the bugs."
  water           | "The wrong depth of water cost you most. Check it after hot days and rain, and as the rice grows."
  cold            | "The cold cost you most. Wait for the higher terraces to warm up before you plant them."
  flattened       | "Trampling cost you most. Hatch later, or carry the larger ducks off the younger rice."
  eaten           | "Raids on the grain cost you most. Call the large ducks away when it comes."
  green           | "Unripe grain cost you most. Rice has to be planted by day 8 to ripen."
}

fn cost(trouble: Trouble, crop: Crop, setbacks: Setbacks) -> Grams {
  match trouble {
    :weeds => setbacks.weeds
    :bugs => setbacks.bugs
    :water => setbacks.water
    :cold => setbacks.cold
    :flattened => crop.flattened
    :eaten => crop.eaten
    :green => crop.green
  }
}

pub fn worst_trouble(field: Field) -> Trouble {
  crops = Terrace.all.map(terrace => reap(field, terrace))
  Trouble.all.max_by(
    trouble => Terrace.all.sum(
      terrace => cost(trouble, crops[Int(terrace)], field.setbacks[Int(terrace)])
    )
  ) else :weeds
}
