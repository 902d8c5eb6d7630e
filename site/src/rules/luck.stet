// All of a year's luck comes from its seed, and this is every way that the seed is used for that.
//
// Dice that started alike would roll alike, and tie the eggs to the weeds or the weather to next
// year's kind. That's why each use scrambles the seed in a different way.
//
// Don't change any of them. A save has the seed and not what comes of it, so a change would give
// every saved farm other eggs, other weather or another year than the one that was foretold.
import ./dice { Dice }

// For the ducks and the pests. These dice are rolled all season, and are saved with it.
pub fn season_dice(seed: u32) -> Dice { Dice { state: seed } }

// The planner lays the eggs again and again, and has to get those that the season will.
pub fn egg_dice(seed: u32) -> Dice { Dice { state: ~seed } }

// Each day has dice of its own, so that it can be forecast, and no move changes it.
pub fn weather_dice(seed: u32, day: Int) -> Dice { Dice { state: seed +% u32.wrap(day) *% 7919 } }

// Nothing else rolls these, so next year's kind is the same however this year is played.
pub fn next_kind_dice(seed: u32) -> Dice { Dice { state: seed ^ 0x5EA50115 } }

// The planner's glimpse is a season with another seed, so that it gives nothing away.
pub fn glimpse_seed(seed: u32) -> u32 { seed +% 1 }

// This generator goes through every u32 before it repeats, so no two years of a farm share a seed.
pub fn next_year_seed(seed: u32) -> u32 { seed *% 1_664_525 +% 1_013_904_223 }
