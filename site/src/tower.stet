// The face of a tower: where its glass is, and where it isn't. Positions are whole units from the
// top left corner of the tower, with y pointing down.
import json { Json }

// A tower is built of bays, each of which is a pane in its frame, or else a piece of wall.
pub const bay_width = 80
pub const bay_height = 96
pub const columns = 6
pub const floors = 8
pub const bay_count = columns * floors

// The lobby is all stone, and stands between the lowest floor and the street.
pub const lobby_top = floors * bay_height
pub const street = lobby_top + 128
pub const width = columns * bay_width

// `mark` is what stands for the bay in a plan. Links and scores know a bay by its place in this
// table, so a new one has to go at the end.
pub table Bay | mark: Str | filth: Size | label: Str {
  glass0      | "0"       | 0           | "Clean glass"
  glass1      | "1"       | 1           | "Filth 1"
  glass2      | "2"       | 2           | "Filth 2"
  glass3      | "3"       | 3           | "Filth 3"
  glass4      | "4"       | 4           | "Filth 4"
  glass5      | "5"       | 5           | "Filth 5"
  glass6      | "6"       | 6           | "Filth 6"
  glass7      | "7"       | 7           | "Filth 7"
  glass8      | "8"       | 8           | "Filth 8"
  glass9      | "9"       | 9           | "Filth 9"
  sky         | "."       | 0           | "Sky"
  wall        | "#"       | 0           | "Wall"
  water       | "~"       | 0           | "Running water"
}

pub Bay is Json

// The bays go from left to right along each floor, from the top floor down.
pub type Bays = [Bay; bay_count]

// Reads a plan, which is how bays are written in the source: a row of marks for each floor.
pub fn bays_of(plan: [Text]) -> Bays {
  require plan.size == floors and plan.all(row => row.size == columns)

  var bays: Bays = [:sky; bay_count]
  for place, edit bay in bays {
    mark = plan[place / columns][place % columns]
    bay = Bay.all.first_where(it => it.mark[0] == mark) else panic("a plan has an unknown mark")
  }

  bays
}

pub data Spot { x: i16, y: i16 }

pub data Area { left: Int, top: Int, right: Int, bottom: Int }

// The edge of an area doesn't count as inside it, so the edge of a pane belongs to its frame.
pub fn Area.surrounds(self, spot: Spot) -> Bool {
  @left < Int(spot.x) < @right and @top < Int(spot.y) < @bottom
}

// `filth` runs from 0 to 9, and says how much dirt the pane starts with. Water runs down a wet one.
pub data Pane { glass: Area, filth: Int = 0, is_wet: Bool = false }

// Where each bay that isn't sky stands, and the panes among them.
pub data Tower { bays: List<Area>, panes: List<Pane> }

// `frame` is the width of the frame on each side of a pane.
pub fn Tower.new(bays: Bays, frame: Int) -> Tower {
  var tower = Tower { bays: [], panes: [] }
  for place, bay in bays {
    if bay == :sky { continue }
    tower.bays.push(bay_at(place, inset: 0))
    if bay == :wall { continue }
    glass = bay_at(place, inset: frame)
    tower.panes.push(Pane { glass, filth: bay.filth, is_wet: bay == :water })
  }

  tower
}

fn bay_at(place: Int, inset: Int) -> Area {
  (floor, column) = (place / columns, place % columns)
  Area {
    left: column * bay_width + inset,
    top: floor * bay_height + inset,
    right: (column + 1) * bay_width - inset,
    bottom: (floor + 1) * bay_height - inset,
  }
}

pub fn Tower.has_glass_at(self, spot: Spot) -> Bool {
  claim result == any pane in @panes {
    pane.glass.left < Int(spot.x) < pane.glass.right
      and pane.glass.top < Int(spot.y) < pane.glass.bottom
  }

  @panes.any(pane => pane.glass.surrounds(spot))
}

pub fn Tower.has_water_at(self, spot: Spot) -> Bool {
  claim result == any pane in @panes {
    pane.is_wet
      and pane.glass.left < Int(spot.x) < pane.glass.right
      and pane.glass.top < Int(spot.y) < pane.glass.bottom
  }

  @panes.any(pane => pane.is_wet and pane.glass.surrounds(spot))
}
