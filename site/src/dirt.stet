// Where every speck of dirt is. No other file can change that, and this one has only three ways
// to: a foot picks specks up, a foot is rinsed, or water carries off what a foot has wiped.
import ./tower { Spot }

pub const foot_count = 5
pub type Foot = Int where 0 <= it < foot_count

// A foot that carries this many specks is full.
pub const foot_capacity = 100

// `pane` is the position, among its tower's panes, of the one that the speck lies on.
pub data Speck { spot: Spot, pane: Int }

// The round patch of glass that a foot covers.
pub data Pad { center: Spot, radius: u8 }

fn Pad.distance_squared(self, spot: Spot) -> Int {
  across = Int(spot.x) - Int(@center.x)
  down = Int(spot.y) - Int(@center.y)
  across * across + down * down
}

pub fn Pad.covers(self, spot: Spot) -> Bool {
  @distance_squared(spot) <= Int(@radius) * Int(@radius)
}

// A foot takes the nearer of two specks first, or else the higher, or else the one further left.
fn Pad.takes_sooner(self, spot: Spot, other: Spot) -> Bool {
  (@distance_squared(spot), spot.y, spot.x) < (@distance_squared(other), other.y, other.x)
}

// The position of the speck that a foot would take next, if it covers any.
fn Pad.next_speck(self, specks: [Speck]) -> Int? {
  claim (result is none) == every speck in specks { not @covers(speck.spot) }
  claim if result is some(at) {
    0 <= at < specks.size
      and @covers(specks[at].spot)
      and every other in specks { not @takes_sooner(other.spot, specks[at].spot) }
  }

  var next: Int? = none
  for at, speck in specks {
    if not @covers(speck.spot) { continue }
    if next is some(so_far) and not @takes_sooner(speck.spot, specks[so_far].spot) { continue }
    next = at
  }

  next
}

pub type Dirt {
  pub readonly on_glass: List<Speck>,
  pub readonly on_feet: [Int; foot_count],
  pub readonly rinsed: Int,
  pub readonly total: Int,
}
  // No speck is ever made or lost.
  claim @on_glass.size + @on_feet.sum() + @rinsed == @total
  claim @rinsed >= 0 and every foot: Foot { 0 <= @on_feet[foot] <= foot_capacity }
  // No speck goes back on the glass or moves about on it, and only a rinse takes one off a foot.
  claim every method {
    @total == old @total and every speck in @on_glass { (old @on_glass).has(speck) }
  }
  claim every method except [rinse] {
    every each_foot: Foot { @on_feet[each_foot] >= old @on_feet[each_foot] }
  }

pub fn Dirt.new(take specks: List<Speck>) -> Dirt {
  claim result.on_glass == specks and result.total == specks.size

  Dirt { total: specks.size, on_glass: specks, on_feet: [0; foot_count], rinsed: 0 }
}

// How many specks have left the glass.
pub fn Dirt.cleaned(self) -> Int { @total - @on_glass.size }

pub fn Dirt.is_full(self, foot: Foot) -> Bool { @on_feet[foot] == foot_capacity }

// What a touch on dry glass does.
pub spec fn Dirt.has_picked_up(self, before: Dirt, foot: Foot, pad: Pad) -> Bool {
  covered = before.on_glass.count(speck => pad.covers(speck.spot))
  @on_feet[foot] == min(before.on_feet[foot] + covered, 100)
    and @on_glass.size == before.on_glass.size - (@on_feet[foot] - before.on_feet[foot])
    and (@is_full(foot) or every speck in @on_glass { not pad.covers(speck.spot) })
    and @has_lost_nearest(before, pad)
}

// Whatever has left the glass was under the pad, and nothing that stays should have gone sooner.
// Specks can share a spot, so this counts them.
spec fn Dirt.has_lost_nearest(self, before: Dirt, pad: Pad) -> Bool {
  every speck: Speck {
    @on_glass.count_of(speck) == before.on_glass.count_of(speck)
      or (@on_glass.count_of(speck) < before.on_glass.count_of(speck)
        and pad.covers(speck.spot)
        and every left in @on_glass { not pad.takes_sooner(left.spot, speck.spot) })
  }
}

pub fn Dirt.pick_up(edit self, foot: Foot, pad: Pad) {
  claim @has_picked_up(old self, foot, pad)
  claim every other: Foot { other == foot or @on_feet[other] == old @on_feet[other] }
  claim @rinsed == old @rinsed and @total == old @total

  // Searching for each speck in turn is slow, so it's only done when the foot has to choose.
  covered = @on_glass.count(speck => pad.covers(speck.spot))
  if covered <= foot_capacity - @on_feet[foot] {
    if covered > 0 { @on_glass.retain(speck => not pad.covers(speck.spot)) }
    @on_feet[foot] += covered
    return
  }

  for carried in @on_feet[foot]..foot_capacity {
    invariant @on_feet[foot] == carried
    invariant carried + @on_glass.count(speck => pad.covers(speck.spot))
      == old @on_feet[foot] + old @on_glass.count(speck => pad.covers(speck.spot))
    invariant @has_lost_nearest(old self, pad)

    at = pad.next_speck(@on_glass) else break
    @on_glass.remove(at)
    @on_feet[foot] += 1
  }
}

// Running water carries specks off as fast as a foot takes them, so they need no room on it.
pub fn Dirt.wash_away(edit self, pad: Pad) {
  claim @on_glass == old @on_glass.filter(speck => not pad.covers(speck.spot))
  claim @rinsed == old @rinsed + old @on_glass.count(speck => pad.covers(speck.spot))
  claim @on_feet == old @on_feet and @total == old @total

  before = @on_glass.size
  @on_glass.retain(speck => not pad.covers(speck.spot))
  @rinsed += before - @on_glass.size
}

pub fn Dirt.rinse(edit self, foot: Foot) {
  claim @on_feet[foot] == 0 and @rinsed == old @rinsed + old @on_feet[foot]
  claim every other: Foot { other == foot or @on_feet[other] == old @on_feet[other] }
  claim @on_glass == old @on_glass and @total == old @total

  @rinsed += @on_feet[foot]
  @on_feet[foot] = 0
}
