// Who a call is for.
import ./ducks { Brood }
import ./hillside { Spot, Terrace }
import ./season { Season }

pub type Audience = own_brood | whole_flock | only(Brood)

// The whole flock leaves out the eggs, which would otherwise never get to their own terrace.
pub fn Audience.broods(self, season: Season, spot: Spot) -> List<Brood> {
  // With "Own brood", a call to a terrace is for its brood, and takes no other from where it is.
  claim every terrace: Terrace {
    if self == :own_brood and spot.area() == :paddy(terrace) {
      every brood: Brood { result.has(brood) == (brood.home == terrace) }
    }
  }

  claim if self == :whole_flock or (self == :own_brood and spot.area() == :yard) {
    every brood: Brood { result.has(brood) == season.has_hatched(brood) }
  }

  match (self, spot.area()) {
    (:only(brood), _) => [brood]
    (:own_brood, :paddy(terrace)) => Brood.all.filter(brood => brood.home == terrace)
    else => Brood.all.filter(brood => season.has_hatched(brood))
  }
}
