// Dice that can be saved with a game, so that a reload doesn't change anyone's luck.

pub data Dice { state: u32 }

// This is the Mulberry32 generator.
pub fn Dice.below(edit self, limit: Int) -> Int {
  require limit > 0
  claim 0 <= result < limit

  @state = @state +% 0x6D2B79F5
  var mixed = (@state ^ (@state >> 15)) *% (@state | 1)
  mixed = mixed ^ (mixed +% ((mixed ^ (mixed >> 7)) *% (mixed | 61)))
  Int(mixed ^ (mixed >> 14)) % limit
}

pub fn Dice.chance(edit self, percent: Int) -> Bool { @below(100) < percent }

test "a chance comes up about as often as it says" {
  var dice = Dice { state: 1 }, hits = 0
  for _ in 0..10_000 {
    if dice.chance(30) { hits += 1 }
  }

  expect 2850 < hits < 3150
}
