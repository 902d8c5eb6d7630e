// The weights and counts that a farm keeps. A save with one outside their range can't be read.

const largest_tally = 1_000_000

pub fn is_tally(number: Int) -> Bool { 0 <= number <= largest_tally }

// No season comes near the limit, but an edited save can start at it. A tally then stops there, so
// that the game can still read what it saves.
pub fn added(tally: Int, more: Int) -> Int { min(tally + more, largest_tally) }
