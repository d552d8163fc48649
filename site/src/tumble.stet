// One trip down the tower, from the splat to the street. The toy hangs until its worst foot peels
// away, topples over the foot that's left, and slaps another down below.
import ./body { Body }
import ./dirt { Foot, Pad, foot_count }
import ./fling { Fling }
import ./grip { Load, Peel }
import ./plane { Vector }
import ./pose { Pose }
import ./tower { Spot }
import ./washer { Hold, Washer }

pub const pad_radius: u8 = 20

// A foot that has peeled off springs away from the glass for this many ticks.
const lift_ticks = 36

// The toy leans on the glass below the foot that it hangs from. Any foot that swings within
// `brush_angle` of straight down brushes the glass, and the lowest one is pressed on once the body
// is within `plant_angle`. Both are in radians.
const brush_angle = 0.48
const plant_angle = 0.31

// The part of its spin that the toy keeps after each stride.
const spin_kept = 0.93

// A toy that's dropping faster than this can't catch hold again.
const fastest_catch = 310.0

// Where the middle of the toy is when it's lying in the street.
pub const resting_height = F64(tower.street) - 22.0

pub type Stage = climbing | falling | landed

// Each of these says where it happened.
pub type Happening =
  | hit_tower(Vector)
  | brushed(Pad)
  | stuck(Vector)
  | let_go(Vector)
  | rinsed(Vector)
  | lost_hold(Vector)
  | hit_street(Vector)

pub data Tumble {
  body: Body,
  lean: F64,
  stage: Stage = :climbing,
  loads: [Load; foot_count] = [0; foot_count],
  lifted_for: [Int; foot_count] = [0; foot_count],

  // Which side of its pivot the body is coming down on: 1 for the right, and -1 for the left.
  side: F64 = 1.0,

  // The height at which the toy last had a hold, from which a fall is measured.
  last_held_at: F64,

  // What has happened since someone last took this list.
  news: List<Happening> = [],
}

pub spec fn Tumble.spot_of(self, foot: Foot) -> Spot { plane.nearest_spot(@body.legs[foot].tip) }

// Of the feet that hold on, only a full one can have a speck under it.
pub spec fn is_clean_underfoot(washer: Washer) -> Bool {
  opaque

  every foot: Foot {
    if washer.holds[foot] is some(hold) and not washer.dirt.is_full(foot) {
      every speck in washer.dirt.on_glass {
        not Pad { center: hold.spot, radius: pad_radius }.covers(speck.spot)
      }
    }
  }
}

// Every foot hits at once, and those that hit glass stick.
pub fn splat(edit washer: Washer, pose: Pose, fling: Fling) -> Tumble {
  claim every foot: Foot {
    washer.dirt.on_feet[foot] >= old washer.dirt.on_feet[foot]
      or washer.tower.has_water_at(result.spot_of(foot))
  }

  claim washer.dirt.on_glass.size <= old washer.dirt.on_glass.size
  claim washer.dirt.total == old washer.dirt.total and washer.tower == old washer.tower
  claim result.stage == :climbing
  claim if (old washer).is_loose() {
    is_clean_underfoot(washer) and every foot: Foot {
      spot = result.spot_of(foot)
      washer.holds[foot] == if washer.tower.has_glass_at(spot) { some(Hold { spot }) } else { none }
    }
  }

  body = Body(pose, fling.target, fling.tilt(), splay: fling.splay())
  var tumble = Tumble { body, lean: fling.lean(), last_held_at: fling.target.y }
  tumble.news.push(:hit_tower(fling.target))
  for foot in 0..foot_count {
    invariant if (old washer).is_loose() {
      every other: Foot {
        spot = tumble.spot_of(other)
        washer.holds[other]
          == if other < foot and washer.tower.has_glass_at(spot) {
            some(Hold { spot })
          } else {
            none
          }
      }
    }

    _ = tumble.plant(edit washer, foot, fling.pad_radius())
  }

  tumble
}

// Moves on by one tick.
pub fn Tumble.advance(edit self, edit washer: Washer) {
  // However the toy swings or falls, a foot only loses dirt if it's in running water.
  claim every foot: Foot {
    washer.dirt.on_feet[foot] >= old washer.dirt.on_feet[foot]
      or washer.tower.has_water_at(@spot_of(foot))
  }

  claim washer.dirt.on_glass.size <= old washer.dirt.on_glass.size
  claim washer.dirt.total == old washer.dirt.total and washer.tower == old washer.tower

  // Holds change by the loads that this tick leaves on record. A foot that lets go can't take hold
  // again in the same tick.
  claim old @stage == :landed or washer.has_borne(old washer, @loads)
  claim old @stage == :landed or (old washer).is_loose() or washer.has_loosened(old washer)

  // A foot takes hold just where it is, with nothing peeled, and leaves no dirt under it unless
  // it's full.
  claim every foot: Foot {
    if old washer.holds[foot] is none and washer.holds[foot] is some(hold) {
      hold == Hold { spot: @spot_of(foot) }
    }
  }

  claim if is_clean_underfoot(old washer) { is_clean_underfoot(washer) }

  // A toy only falls or lands once it has no hold, and then it never takes another.
  claim if old @stage == :climbing or (old washer).is_loose() {
    @stage == :climbing or washer.is_loose()
  }

  claim if old @stage != :climbing {
    @stage != :climbing and if (old washer).is_loose() { washer == old washer }
  }

  claim if old @stage != :landed and @stage == :landed { @news.last() is some(:hit_street(_)) }

  if @stage == :landed { return }
  @loads = @body.advance(anchors(washer))
  for edit ticks in @lifted_for { ticks = max(0, ticks - 1) }
  if washer.bear(@loads, peel_rate(washer.hold_count())) is some(foot) {
    @lifted_for[foot] = lift_ticks
    @news.push(:let_go(@body.legs[foot].tip))
  }

  if @stage == :climbing { @climb(edit washer) }
  if washer.hold_count() > 0 {
    @last_held_at = @body.position.y
  } else if @body.position.y >= resting_height {
    @stage = :landed
    @news.push(:hit_street(@body.position))
  }
}

// How many whole floors of the tower the toy has dropped past since it last had a hold.
pub fn Tumble.floors_fallen(self) -> Int {
  drop = min(@body.position.y, F64(tower.lobby_top)) - @last_held_at
  (drop / F64(tower.bay_height)).to_int_clamped(0, tower.floors)
}

fn anchors(washer: Washer) -> [Vector?; foot_count] {
  var found: [Vector?; foot_count] = [none; foot_count]
  for foot, hold in washer.holds { found[foot] = hold.map(it => plane.point_of(it.spot)) }
  found
}

// The more feet there are on the glass, the more there are to lever the worst one off.
table peel_rate(hold_count: Int) -> Peel {
  0..=1 => 4
  2     => 11
  else  => 24
}

// This only ever adds holds. Its claims are all that the proof of `advance` needs to know of it.
fn Tumble.climb(edit self, edit washer: Washer) {
  claim identical(@body, old @body) and @loads == old @loads
  claim @stage == old @stage or (@stage == :falling and washer.is_loose())
  claim washer.dirt.on_glass.size <= old washer.dirt.on_glass.size
  claim washer.dirt.total == old washer.dirt.total and washer.tower == old washer.tower
  claim if is_clean_underfoot(old washer) { is_clean_underfoot(washer) }
  claim every foot: Foot {
    washer.dirt.on_feet[foot] >= old washer.dirt.on_feet[foot]
      or washer.tower.has_water_at(@spot_of(foot))
  }

  claim every foot: Foot {
    washer.holds[foot] == old washer.holds[foot]
      or ((old self).is_free(old washer, foot)
        and washer.holds[foot] == Hold { spot: @spot_of(foot) })
  }

  held = anchors(washer).filter_map(anchor => anchor)
  match held {
    [] => @snatch(edit washer)
    [pivot] => @swing(edit washer, pivot)
    else => return
  }
}

// A toy that has lost its last hold grabs with its lowest foot, until it's going too fast.
fn Tumble.snatch(edit self, edit washer: Washer) {
  if @body.velocity.y > fastest_catch {
    @stage = :falling
    @news.push(:lost_hold(@body.position))
  } else if @lowest_free_foot(washer) is some(foot) {
    _ = @plant(edit washer, foot, pad_radius)
  }
}

fn Tumble.swing(edit self, edit washer: Washer, pivot: Vector) {
  for foot in 0..foot_count {
    if @is_free(washer, foot) and @bearing(pivot, @body.legs[foot].tip).abs() < brush_angle {
      @brush(edit washer, foot, pad_radius)
    }
  }

  bearing = @bearing(pivot, @body.position)
  if bearing.abs() > 1.0 { @side = bearing.sign() }
  if bearing * @side > plant_angle and not @is_dangling(pivot) { return }
  foot = @lowest_free_foot(washer) else return
  if @plant(edit washer, foot, pad_radius) { @lean *= spin_kept }
}

// The angle from the toy's heading to `point`, as seen from the pivot. Positive is to the right.
fn Tumble.bearing(self, pivot: Vector, point: Vector) -> F64 {
  plane.wrapped((point.x - pivot.x).atan2(point.y - pivot.y) - @lean)
}

// Whether the swing has died away below the pivot.
fn Tumble.is_dangling(self, pivot: Vector) -> Bool {
  below = @body.position - pivot
  below.y > 1.5 * below.x.abs() and @body.velocity.x.abs() < 15.0
}

fn Tumble.is_free(self, washer: Washer, foot: Foot) -> Bool {
  washer.holds[foot] is none and @lifted_for[foot] == 0
}

fn Tumble.lowest_free_foot(self, washer: Washer) -> Foot? {
  heading = plane.at(@lean.sin(), @lean.cos())
  List
    .filled_by(foot_count, foot => foot)
    .filter(foot => @is_free(washer, foot))
    .max_by(foot => @body.legs[foot].tip.dot(heading))
}

fn Tumble.brush(edit self, edit washer: Washer, foot: Foot, radius: u8) {
  // It's this foot that gets the dirt, from where this foot is.
  claim washer.has_touched(old washer, foot, Pad { center: (old self).spot_of(foot), radius })

  pad = Pad { center: plane.nearest_spot(@body.legs[foot].tip), radius }
  rinsed_before = washer.dirt.rinsed
  washer.touch(foot, pad)
  @news.push(:brushed(pad))
  if washer.dirt.rinsed > rinsed_before { @news.push(:rinsed(@body.legs[foot].tip)) }
}

// Presses a foot on, so that it picks up the dirt there. Returns whether it took hold.
fn Tumble.plant(edit self, edit washer: Washer, foot: Foot, radius: u8) -> Bool {
  proved require radius >= pad_radius
  spec pad = Pad { center: (old self).spot_of(foot), radius }
  claim washer.has_touched(old washer, foot, pad)
  claim result == (old washer.holds[foot] is none and washer.tower.has_glass_at(pad.center))
  claim every other: Foot {
    washer.holds[other]
      == if result and other == foot {
        some(Hold { spot: pad.center })
      } else {
        old washer.holds[other]
      }
  }

  claim if old washer.holds[foot] is none and is_clean_underfoot(old washer) {
    is_clean_underfoot(washer)
  }

  @brush(edit washer, foot, radius)
  has_stuck = washer.take_hold(foot, plane.nearest_spot(@body.legs[foot].tip))
  if has_stuck { @news.push(:stuck(@body.legs[foot].tip)) }
  has_stuck
}
