// How dirt is scattered over a tower. Links and saved scores rely on this staying just as it is.
import random
import ./design { specks_per_filth }
import ./dirt { Speck }
import ./tower { Area, Pane, Spot, Tower }

// A landmark has one seed for all its panes. On a tower that a player has built, each pane has its
// own, so that painting one bay moves no speck on another.
pub type Seeding = once(seed: Int) | by_pane

pub fn specks_on(building: Tower, seeding: Seeding) -> List<Speck> {
  var rng = random.new(if seeding is :once(seed) { seed } else { 0 })
  var specks = List<Speck>()
  for index, pane in building.panes {
    if seeding is :by_pane {
      rng = random.new(pane.glass.top * tower.width + pane.glass.left)
    }

    specks.append(soil(pane, index, edit rng))
  }

  specks
}

fn soil(pane: Pane, index: Int, edit rng: random.Rng) -> List<Speck> {
  blotches = List.filled_by(1 + pane.filth / 3, _ => blotch_in(pane.glass, edit rng))
  List.filled_by(pane.filth * specks_per_filth, n => Speck {
    spot: scatter(blotches[n % blotches.size], pane.glass, edit rng),
    pane: index,
  })
}

fn blotch_in(glass: Area, edit rng: random.Rng) -> (Int, Int) {
  (rng.between(glass.left + 15, glass.right - 15), rng.between(glass.top + 15, glass.bottom - 15))
}

// A place near the middle of a blotch, and clear of the frame.
fn scatter(blotch: (Int, Int), glass: Area, edit rng: random.Rng) -> Spot {
  loop {
    x = blotch.0 + (rng.normal() * 10.0).round().to_int_clamped(-99, 99)
    y = blotch.1 + (rng.normal() * 13.0).round().to_int_clamped(-99, 99)
    if glass.left + 2 < x < glass.right - 2 and glass.top + 2 < y < glass.bottom - 2 {
      return Spot { x: i16(x), y: i16(y) }
    }
  }
}
