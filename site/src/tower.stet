// The face of a tower: where its glass is, and where it isn't. Positions are whole units from the
// top left corner of the tower, with y pointing down.

// A tower is built of bays, each of which is a pane in its frame, or else a piece of wall.
pub const bay_width = 80
pub const bay_height = 96
pub const columns = 6
pub const floors = 8

// The lobby is all stone, and stands between the lowest floor and the street.
pub const lobby_top = floors * bay_height
pub const street = lobby_top + 128
pub const width = columns * bay_width

pub data Spot { x: i16, y: i16 }

pub data Area { left: Int, top: Int, right: Int, bottom: Int }

// The edge of an area doesn't count as inside it, so the edge of a pane belongs to its frame.
pub fn Area.surrounds(self, spot: Spot) -> Bool {
  @left < Int(spot.x) < @right and @top < Int(spot.y) < @bottom
}

// `filth` runs from 0 to 9, and says how much dirt the pane starts with. Water runs down a wet one.
pub data Pane { glass: Area, filth: Int = 0, is_wet: Bool = false }

pub data Tower { bays: List<Area>, panes: List<Pane> }

// Reads a plan, which has a row for each floor and a character for each bay. A digit is a pane with
// that much filth, "~" is a wet pane, "#" is wall and "." is sky. `frame` is the width of the frame
// on each side of a pane.
pub fn Tower.new(plan: [Text], frame: Int) -> Tower {
  var tower = Tower { bays: [], panes: [] }
  for floor, row in plan {
    for column, mark in row.bytes {
      if mark == '.' { continue }
      tower.bays.push(bay_at(column, floor, inset: 0))
      if mark == '#' { continue }
      glass = bay_at(column, floor, inset: frame)
      tower.panes.push(Pane { glass, filth: Int(mark.to_digit(10) else 0), is_wet: mark == '~' })
    }
  }

  tower
}

fn bay_at(column: Int, floor: Int, inset: Int) -> Area {
  Area {
    left: column * bay_width + inset,
    top: floor * bay_height + inset,
    right: (column + 1) * bay_width - inset,
    bottom: (floor + 1) * bay_height - inset,
  }
}

pub fn Tower.has_glass_at(self, spot: Spot) -> Bool {
  claim result == any pane in @panes {
    pane.glass.left < Int(spot.x) < pane.glass.right
      and pane.glass.top < Int(spot.y) < pane.glass.bottom
  }

  @panes.any(pane => pane.glass.surrounds(spot))
}

pub fn Tower.has_water_at(self, spot: Spot) -> Bool {
  // Water only runs on glass, and only on a tower that has a wet pane.
  claim if result {
    @has_glass_at(spot) and any pane in @panes { pane.is_wet }
  }

  claim result == any pane in @panes {
    pane.is_wet
      and pane.glass.left < Int(spot.x) < pane.glass.right
      and pane.glass.top < Int(spot.y) < pane.glass.bottom
  }

  @panes.any(pane => pane.is_wet and pane.glass.surrounds(spot))
}
