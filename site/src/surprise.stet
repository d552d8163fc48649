// Random towers, for "Surprise me".
import random
import ./design { Design, Draft }
import ./tower { Bay, Bays, bay_count, columns, floors }

const fewest_dirty_panes = 20

// Sketches towers until one keeps the rules, has enough to clean, and isn't one of `known`.
pub fn new_design(edit rng: random.Rng, known: [Draft]) -> Design {
  claim result.bays.count(bay => bay.filth > 0) >= 20 and not known.has(result)

  loop {
    found = Design.of(sketch(edit rng)) else continue
    if found.bays.count(bay => bay.filth > 0) >= fewest_dirty_panes and not known.has(found) {
      return found
    }
  }
}

// A skyline, with dirt that thickens toward one floor. Most are the same on both sides.
fn sketch(edit rng: random.Rng) -> Draft {
  heights = List.filled_by(columns, column => {
    is_outer = column == 0 or column == columns - 1
    if is_outer { rng.below(floors + 1) } else { floors - rng.below(3) }
  })

  (filthiest_floor, most_filth) = (rng.below(floors), 4 + rng.below(6))
  is_mirrored = rng.chance(0.7)
  var bays: Bays = [:sky; bay_count]
  for place in 0..bay_count {
    (floor, column) = (place / columns, place % columns)
    if is_mirrored and column >= columns / 2 {
      bays[place] = bays[floor * columns + columns - 1 - column]
    } else if floors - floor <= heights[column] {
      filth = max(1, most_filth - (floor - filthiest_floor).abs() / 2 - rng.below(3))
      bays[place] = match rng.below(14) {
        0 => :wall
        1 => :water
        2 => :glass0
        else => Bay.all[filth]
      }
    }
  }

  Draft { bays, frame: 4 + rng.below(6), flings: 5 + rng.below(4), rinses: 1 + rng.below(4) }
}
