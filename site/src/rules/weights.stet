// The units that rice is weighed in.
import ./tally { is_tally }

// Rice that has been harvested. A literal is in kilograms, and it prints as in "94.1".
pub type Kilograms = Decimal(1)

// A save has always had a whole number of tenths.
pub Kilograms is StandIn {
  fn stand_in(self) -> Int { @units }

  fn from_stand_in(take tenths: Int) -> Kilograms? { Kilograms.units(tenths) }
}

pub fn Kilograms.is_within_limits(self) -> Bool { is_tally(@units) }

// The figure without its ".0", for a round one such as a price.
pub fn Kilograms.brief(self) -> Text {
  if self % 1 == 0 { "{@to_int(:down)}" } else { "{self}" }
}

expect [Kilograms(30), 30.5, 0].map(weight => "{weight} {weight.brief()}")
  == ["30.0 30", "30.5 30.5", "0.0 0"]

// Totals are added up from rounded figures, so that the ones on the page always add up.
pub fn rounded(grams: Int) -> Kilograms {
  claim if grams >= 0 { -50 < 100 * result.units - grams <= 50 }

  Kilograms.units((grams + 50) / 100)
}

expect rounded(1249) == 1.2 and rounded(1250) == 1.3
