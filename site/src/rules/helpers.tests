// Birds and fields for the other tests to use.
import ./ducks { Brood, Duck, DuckSize, Flock, Genes, Grams, brood_size, flock_size }
import ./field { Field }
import ./fittings { Fittings }
import ./hillside { Column, PlotIndex, Row, Spot, nest }
import ./weather { Depth }

pub const ordinary = Genes { appetite: 3, gentleness: 3, growth: 3, plumage: :white }

table typical_grams(size: DuckSize) -> Grams {
  :egg       => 0
  :hatchling => 100
  :duckling  => 400
  :youngster => 900
  :grown     => 1600
}

pub fn duck_of(size: DuckSize, spot: Spot = nest) -> Duck {
  Duck { name: "Mochi", brood: :red, sex: :hen, genes: ordinary, grams: typical_grams(size), spot }
}

// A clean field whose plants are all this old, under this much water.
pub fn field_of(age: Int, depth: Depth) -> Field {
  Field { ..Field([1 - age; 3], :ordinary, Fittings {}), depths: [depth; 3] }
}

pub fn at(column: Column, row: Row) -> Spot { Spot { column, row } }

pub fn plot_at(column: Column, row: Row) -> PlotIndex {
  at(column, row).plot() else panic("that isn't on a terrace")
}

// Twelve ordinary eggs, four to a brood.
pub fn ordinary_eggs() -> Flock {
  List.filled_by(flock_size, bird => {
    Duck { ..duck_of(:egg), name: "Bird {bird}", brood: Brood.all[bird / brood_size] }
  })
}
