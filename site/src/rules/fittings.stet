// The gates and the nets that the terraces have.
import ./ducks { DuckSize }
import ./hillside { Terrace }
import ./rice { Stage, can_damage }
import ./weights { Kilograms }

pub const most_nets = 2

pub table Ware | label: Str | price: Kilograms | effect: Str {
  gate         | "Gate"     | 30               | "The weather no longer changes the terrace's water."
  net          | "Net"      | 60               | "No duck can eat or discover the terrace's grain."
}

// Each has an item for each terrace.
pub data Fittings { gates: [Bool; 3] = [false; 3], nets: [Bool; 3] = [false; 3] }

pub fn Fittings.has(self, ware: Ware, terrace: Terrace) -> Bool {
  match ware {
    :gate => @gates[Int(terrace)]
    :net => @nets[Int(terrace)]
  }
}

pub fn Fittings.set(edit self, ware: Ware, terrace: Terrace, is_fitted: Bool) {
  claim if (old self).has(ware, terrace) != is_fitted {
    @cost() == (old self).cost() + (if is_fitted { ware.price } else { -ware.price })
  }

  match ware {
    :gate => @gates[Int(terrace)] = is_fitted
    :net => @nets[Int(terrace)] = is_fitted
  }
}

pub fn Fittings.count(self, ware: Ware) -> Int { Terrace.all.count(terrace => @has(ware, terrace)) }

pub fn Fittings.is_complete(self) -> Bool { @count(:gate) == 3 and @count(:net) == most_nets }

pub fn Fittings.cost(self) -> Kilograms {
  claim result == Kilograms(30) * @gates.count(it => it) + Kilograms(60) * @nets.count(it => it)

  Ware.gate.price * @count(:gate) + Ware.net.price * @count(:net)
}

// Whether a duck of this size can harm this terrace's rice. A net keeps it only from the grain.
pub fn Fittings.allows_harm(self, terrace: Terrace, size: DuckSize, stage: Stage) -> Bool {
  can_damage(size, stage) and not (stage.has_grain() and @has(:net, terrace))
}
