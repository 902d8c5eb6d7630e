// The gates and the nets that the terraces have.
import ./ducks { DuckSize }
import ./hillside { Terrace }
import ./rice { Stage, can_damage }

pub type Ware = gate | net

// Each has an item for each terrace.
pub data Fittings { gates: [Bool; 3] = [false; 3], nets: [Bool; 3] = [false; 3] }

pub fn Fittings.has(self, ware: Ware, terrace: Terrace) -> Bool {
  match ware {
    :gate => @gates[Int(terrace)]
    :net => @nets[Int(terrace)]
  }
}

// Whether a duck of this size can harm this terrace's rice. A net keeps it only from the grain.
pub fn Fittings.allows_harm(self, terrace: Terrace, size: DuckSize, stage: Stage) -> Bool {
  can_damage(size, stage) and not (stage.has_grain() and @has(:net, terrace))
}
