// The units that rice is weighed in.
import ./tally { is_tally }

// Grain on the plant, and what became of it.
pub type Grams = distinct Int

pub fn Grams.is_within_limits(self) -> Bool { is_tally(Int(self)) }

// The sum, which stops at the limit of a save.
pub fn Grams.added(self, more: Grams) -> Grams { Grams(tally.added(Int(self), Int(more))) }

// Rice that has been harvested. A literal is in kilograms, and it prints as in "94.1".
pub type Kilograms = Decimal(1)

// A save has always had a whole number of tenths.
pub Kilograms is StandIn {
  fn stand_in(self) -> Int { @units }

  fn from_stand_in(take tenths: Int) -> Kilograms? { Kilograms.units(tenths) }
}

pub fn Kilograms.is_within_limits(self) -> Bool { is_tally(@units) }

// The figure without its ".0", for a round one such as a price.
pub fn Kilograms.brief(self) -> Text {
  if self % 1 == 0 { "{@to_int(:down)}" } else { "{self}" }
}

expect [Kilograms(30), 30.5, 0].map(weight => "{weight} {weight.brief()}")
  == ["30.0 30", "30.5 30.5", "0.0 0"]

// Totals are added up from rounded figures, so that the ones on the page always add up.
pub fn Grams.rounded(self) -> Kilograms {
  claim if self >= 0 { -50 < 100 * result.units - Int(self) <= 50 }

  Kilograms.units((Int(self) + 50) / 100)
}

expect Grams(1249).rounded() == 1.2 and Grams(1250).rounded() == 1.3
