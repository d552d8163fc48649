// Where every speck of dirt is. No other file can change that, and this one has only two ways to:
// a foot picks specks up from the glass, or a foot is rinsed.
import ./tower { Spot }

pub const foot_count = 5
pub type Foot = Int where 0 <= it < foot_count

// `pane` is the position, among its tower's panes, of the one that the speck lies on.
pub data Speck { spot: Spot, pane: Int }

// The round patch of glass that a foot covers.
pub data Pad { center: Spot, radius: u8 }

pub fn Pad.covers(self, spot: Spot) -> Bool {
  across = Int(spot.x) - Int(@center.x)
  down = Int(spot.y) - Int(@center.y)
  across * across + down * down <= Int(@radius) * Int(@radius)
}

pub type Dirt {
  pub readonly on_glass: List<Speck>,
  pub readonly on_feet: [Int; foot_count],
  pub readonly rinsed: Int,
  pub readonly total: Int,
}
  // No speck is ever made or lost.
  claim @on_glass.size + @on_feet.sum() + @rinsed == @total
  claim @rinsed >= 0 and every foot: Foot { @on_feet[foot] >= 0 }
  // No speck goes back on the glass or moves about on it, and only a rinse takes one off a foot.
  claim every method {
    @total == old @total and every speck in @on_glass { (old @on_glass).has(speck) }
  }
  claim every method except [rinse] {
    every each_foot: Foot { @on_feet[each_foot] >= old @on_feet[each_foot] }
  }

pub fn Dirt.new(take specks: List<Speck>) -> Dirt {
  claim result.on_glass == specks and result.total == specks.size

  Dirt { total: specks.size, on_glass: specks, on_feet: [0; foot_count], rinsed: 0 }
}

// How many specks have left the glass.
pub fn Dirt.cleaned(self) -> Int { @total - @on_glass.size }

pub fn Dirt.pick_up(edit self, foot: Foot, pad: Pad) {
  // The foot gets every speck that it covers, and no others.
  claim @on_glass == old @on_glass.filter(speck => not pad.covers(speck.spot))
  claim @on_feet[foot] == old @on_feet[foot] + old @on_glass.count(speck => pad.covers(speck.spot))
  claim every other: Foot { other == foot or @on_feet[other] == old @on_feet[other] }
  claim @rinsed == old @rinsed and @total == old @total

  before = @on_glass.size
  @on_glass.retain(speck => not pad.covers(speck.spot))
  @on_feet[foot] += before - @on_glass.size
}

pub fn Dirt.rinse(edit self, foot: Foot) {
  claim @on_feet[foot] == 0 and @rinsed == old @rinsed + old @on_feet[foot]
  claim every other: Foot { other == foot or @on_feet[other] == old @on_feet[other] }
  claim @on_glass == old @on_glass and @total == old @total

  @rinsed += @on_feet[foot]
  @on_feet[foot] = 0
}
