// A linear congruential generator, so that another language can easily make the same weighings.

pub type Dice { state: u64 }

pub fn Dice.new() -> Dice { Dice { state: 1 } }

pub inline fn Dice.below(edit self, limit: Int) -> Int {
  @state = @state *% 6_364_136_223_846_793_005 +% 1_442_695_040_888_963_407
  Int(((@state >> 32) * u64(limit)) >> 32)
}
