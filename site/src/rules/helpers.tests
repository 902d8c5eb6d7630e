// Birds and fields for the other tests to use.
import ./ducks { Duck, DuckSize, Genes, Grams }
import ./hillside { Spot, nest }

pub const ordinary = Genes { appetite: 3, gentleness: 3, growth: 3, plumage: :white }

table typical_grams(size: DuckSize) -> Grams {
  :egg       => 0
  :hatchling => 100
  :duckling  => 400
  :youngster => 900
  :grown     => 1600
}

pub fn duck_of(size: DuckSize, spot: Spot = nest) -> Duck {
  Duck {
    name: "Mochi",
    brood: :red,
    sex: :hen,
    genes: ordinary,
    grams: typical_grams(size),
    spot,
    is_answering_call: false,
  }
}
