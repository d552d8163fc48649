// The toy's five feet on a tower. The physics says where they touch and what they carry, and this
// file decides what follows: what they pick up, whether they hold, and which one lets go.
import ./dirt { Dirt, Foot, Pad, Speck, foot_count }
import ./grip { Grip, Load, Peel, Strain }
import ./tower { Spot, Tower }

pub data Hold { spot: Spot, peeled: Peel = 0 }

pub type Washer {
  pub readonly tower: Tower,
  pub readonly dirt: Dirt,
  pub readonly holds: [Hold?; foot_count],
}
  // Frames, walls and sky offer no hold.
  claim every foot: Foot {
    if @holds[foot] is some(hold) { @tower.has_glass_at(hold.spot) }
  }

pub fn Washer.new(take tower: Tower, take specks: List<Speck>) -> Washer {
  claim result.is_loose() and result.tower == tower and result.dirt.on_glass == specks

  Washer { tower, dirt: Dirt(specks), holds: [none; foot_count] }
}

pub spec fn Washer.is_loose(self) -> Bool {
  every foot: Foot { @holds[foot] is none }
}

pub fn Washer.hold_count(self) -> Int {
  claim (result == 0) == @is_loose()

  @holds.count(hold => hold is not none)
}

pub fn Washer.grip_of(self, foot: Foot) -> Grip {
  claim result == match @holds[foot] {
    some(hold) => grip.remaining_grip(@dirt.on_feet[foot], hold.peeled)
    none => grip.remaining_grip(@dirt.on_feet[foot], 0)
  }

  grip.remaining_grip(@dirt.on_feet[foot], @holds[foot]?.peeled else 0)
}

// What a touch does. In running water, a foot takes all that it covers and comes away clean.
// Anywhere else, it picks up what it has room for.
pub spec fn Washer.has_touched(self, before: Washer, foot: Foot, pad: Pad) -> Bool {
  if before.tower.has_water_at(pad.center) {
    @dirt.on_feet[foot] == 0
      and @dirt.on_glass == before.dirt.on_glass.filter(speck => not pad.covers(speck.spot))
  } else {
    @dirt.has_picked_up(before.dirt, foot, pad)
  }
}

pub fn Washer.touch(edit self, foot: Foot, pad: Pad) {
  claim @has_touched(old self, foot, pad)
  claim every other: Foot {
    other == foot or @dirt.on_feet[other] == old @dirt.on_feet[other]
  }

  claim @holds == old @holds and @tower == old @tower and @dirt.total == old @dirt.total

  // Away from water, a touch never makes a foot stickier.
  claim @tower.has_water_at(pad.center) or @grip_of(foot) <= old @grip_of(foot)

  if @tower.has_water_at(pad.center) {
    @dirt.wash_away(pad)
    @dirt.rinse(foot)
  } else {
    @dirt.pick_up(foot, pad)
  }
}

// A free foot takes hold of glass, and of nothing else. Returns whether it did.
pub fn Washer.take_hold(edit self, foot: Foot, spot: Spot) -> Bool {
  claim result == (old @holds[foot] is none and @tower.has_glass_at(spot))
  claim @holds[foot] == if result { some(Hold { spot }) } else { old @holds[foot] }
  claim every other: Foot { other == foot or @holds[other] == old @holds[other] }
  claim @dirt == old @dirt and @tower == old @tower

  if @holds[foot] is not none or not @tower.has_glass_at(spot) { return false }
  @holds[foot] = Hold { spot }
  true
}

fn Washer.strain_on(self, foot: Foot, loads: [Load; foot_count]) -> Strain? {
  if @holds[foot] is none { return none }
  Strain { load: loads[foot], grip: @grip_of(foot) }
}

// Of the feet that hold on, this one has the most load for its grip. A tie goes to the first.
pub spec fn Washer.is_worst_off(self, foot: Foot, loads: [Load; foot_count]) -> Bool {
  @holds[foot] is not none and every other: Foot {
    @holds[other] is none
      or if other < foot {
        loads[other] * @grip_of(foot) < loads[foot] * @grip_of(other)
      } else {
        loads[other] * @grip_of(foot) <= loads[foot] * @grip_of(other)
      }
  }
}

// What one moment of load does to the feet that were holding on. The one that's worst off lets go
// if it's overloaded, and otherwise peels further. The rest are just as they were.
pub spec fn Washer.has_borne(self, before: Washer, loads: [Load; foot_count]) -> Bool {
  every foot: Foot {
    if before.holds[foot] is some(was) {
      if not before.is_worst_off(foot, loads) {
        @holds[foot] == was
      } else if loads[foot] > before.grip_of(foot) {
        @holds[foot] is none
      } else {
        @holds[foot] is some(now)
          and now.spot == was.spot
          and (now.peeled > was.peeled or now.peeled == grip.fully_peeled)
      }
    }
  }
}

pub spec fn Washer.has_lost_hold(self, before: Washer, foot: Foot) -> Bool {
  before.holds[foot] is some(was) and @holds[foot]?.spot != was.spot
}

pub spec fn Washer.has_loosened(self, before: Washer) -> Bool {
  any foot: Foot {
    before.holds[foot] is some(was) and if @holds[foot] is some(now) { now.peeled > was.peeled }
  }
}

// Puts a moment's load on each foot. The one that has the most for its grip lets go if it's
// overloaded, and is returned. Otherwise it peels by `peel`. Nothing else ever loosens a hold.
pub fn Washer.bear(edit self, loads: [Load; foot_count], peel: Peel) -> Foot? {
  spec before = old self

  // A foot lets go exactly when some foot has more load than grip.
  claim (result is not none) == any foot: Foot {
    before.holds[foot] is not none and loads[foot] > before.grip_of(foot)
  }

  // The one that does was holding on and overloaded, and no foot had more load for its grip.
  claim if result is some(loser) {
    before.holds[loser] is not none
      and @holds[loser] is none
      and loads[loser] > before.grip_of(loser)
      and every foot: Foot {
        before.holds[foot] is none
          or loads[foot] * before.grip_of(loser) <= loads[loser] * before.grip_of(foot)
      }
  }

  claim every foot: Foot {
    (result == foot) == (before.is_worst_off(foot, loads) and loads[foot] > before.grip_of(foot))
  }

  // Only the foot that's worst off peels, and no foot ever peels back on.
  claim every foot: Foot {
    if before.holds[foot] is some(was) and @holds[foot] is some(now) {
      now.peeled
        == if before.is_worst_off(foot, loads) {
          min(was.peeled + peel, grip.fully_peeled)
        } else {
          was.peeled
        }
    }
  }

  // Hanging on never improves a grip.
  claim every foot: Foot { result == foot or @grip_of(foot) <= before.grip_of(foot) }

  // Every other foot stays just where it was, and no dirt is shaken off.
  claim every foot: Foot {
    result == foot or @holds[foot]?.spot == before.holds[foot]?.spot
  }

  claim @dirt == before.dirt and @tower == before.tower

  strains = List.filled_by(foot_count, foot => @strain_on(foot, loads))
  foot = try grip.worst(strains)
  if strains[foot] is some(strain) and strain.is_overloaded() {
    @holds[foot] = none
    return foot
  }

  if edit @holds[foot] is some(hold) { hold.peeled = min(hold.peeled + peel, grip.fully_peeled) }
  none
}

// A dunk in the bucket rinses every foot.
pub fn Washer.dunk(edit self) {
  claim every foot: Foot { @dirt.on_feet[foot] == 0 }
  claim @dirt.on_glass == old @dirt.on_glass and @dirt.total == old @dirt.total
  claim @holds == old @holds and @tower == old @tower

  for foot in 0..foot_count { @dirt.rinse(foot) }
}

// How many specks are left on each pane.
pub fn Washer.specks_by_pane(self) -> List<Int> {
  var counts = List.filled(@tower.panes.size, 0)
  for speck in @dirt.on_glass { counts[speck.pane] += 1 }
  counts
}
