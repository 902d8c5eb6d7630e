// The dates that the player picks before a season.
import ./hillside { Terrace }

pub const season_days = 30
pub const last_planting_day = 12
pub const last_hatching_day = 24

pub type Day = Int where 1 <= it <= season_days
pub type PlantingDay = Int where 1 <= it <= last_planting_day
pub type HatchingDay = Int where 1 <= it <= last_hatching_day

pub data Dates { planting: PlantingDay, hatching: HatchingDay }

// A plan has the dates for each terrace and its brood, from the highest terrace to the lowest.
pub data Plan { dates: [Dates; 3] }

pub const first_plan = Plan {
  dates: [
    Dates { planting: 7, hatching: 8 },
    Dates { planting: 4, hatching: 5 },
    Dates { planting: 1, hatching: 2 },
  ],
}

pub fn Plan.on(self, terrace: Terrace) -> Dates { @dates[Int(terrace)] }
