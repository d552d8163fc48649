// The tower itself: its stone, its frames, its glass and its lobby.
import browser
import unicode
import ./paint { Pen, box, noise }
import ./plane { at }
import ./theme { Theme }
import ./tower { Area, Pane, Tower }

const lobby_top = F64(tower.lobby_top)
const street = F64(tower.street)
const middle = F64(tower.width) / 2.0

pub fn draw_walls(pen: Pen, building: Tower, theme: Theme, name: Str) {
  // The stone shows as a rim round the bays, and wherever a bay has no pane.
  pen.fill_style = theme.stone
  for bay in building.bays { paint.fill_area(pen, grown(bay, 9)) }
  for bay in building.bays {
    if building.panes.any(pane => is_in(pane, bay)) {
      pen.fill_style = theme.frame
      paint.fill_area(pen, grown(bay, 1))
    } else {
      draw_masonry(pen, bay)
    }
  }

  draw_lobby(pen, building, theme, name)
}

fn is_in(pane: Pane, bay: Area) -> Bool {
  bay.left <= pane.glass.left < bay.right and bay.top <= pane.glass.top < bay.bottom
}

fn grown(area: Area, by: Int) -> Area {
  Area {
    left: area.left - by,
    top: area.top - by,
    right: area.right + by,
    bottom: area.bottom + by,
  }
}

fn draw_masonry(pen: Pen, bay: Area) {
  for course in 0..4 {
    y = F64(bay.top + course * 24)
    box(pen, F64(bay.left), y, F64(tower.bay_width), 1.5, "#00000018")
    box(pen, F64(bay.left + 20 + course % 2 * 36), y, 1.5, 24.0, "#00000018")
  }
}

fn draw_lobby(pen: Pen, building: Tower, theme: Theme, name: Str) {
  ground_floor = building.bays.filter(bay => bay.bottom == tower.lobby_top)

  // However narrow the tower, its lobby has room for the sign and the door.
  (least_left, least_right) = (tower.bay_width, tower.width - tower.bay_width)
  left = F64(min(ground_floor.first()?.left else least_left, least_left)) - 9.0
  width = F64(max(ground_floor.last()?.right else least_right, least_right)) + 9.0 - left
  box(pen, left, lobby_top + 1.0, width, street - lobby_top - 3.0, theme.stone)
  box(pen, left - 6.0, lobby_top + 1.0, width + 12.0, 10.0, theme.stone, radius: 2.0)
  box(pen, left, lobby_top + 11.0, width, 4.0, "#00000024")
  box(pen, left, street - 20.0, width, 18.0, "#00000020")

  box(pen, middle - 112.0, lobby_top + 22.0, 224.0, 28.0, theme.frame, radius: 5.0)
  paint.load_font(pen, 16.0)
  pen.fill_style = "#fff4d6"
  pen.fill_text(unicode.upper(name), middle, lobby_top + 37.0, 208.0)

  box(pen, middle - 128.0, street - 68.0, 56.0, 66.0, theme.frame, radius: 3.0)
  for x in [middle - 123.0, middle - 98.0] { box(pen, x, street - 63.0, 21.0, 36.0, "#ffe6a1") }
}

pub fn draw_glass(pen: Pen, building: Tower, theme: Theme, time: F64) {
  paint.load_gradient(pen, 0.0, lobby_top, theme.glass.0, theme.glass.1)
  for pane in building.panes { paint.fill_area(pen, pane.glass) }
  for index, pane in building.panes {
    if pane.is_wet { draw_water(pen, pane.glass, time) } else { draw_gleam(pen, pane.glass, index) }
  }
}

fn draw_gleam(pen: Pen, glass: Area, index: Int) {
  (left, top) = (F64(glass.left), F64(glass.top))
  for (start, width) in [(14.0 + noise(index, 8) * 8.0, 14.0), (41.0, 5.0)] {
    end = start + width
    corners = [
      at(left + start, top),
      at(left + end, top),
      at(left, top + end * 1.3),
      at(left, top + start * 1.3),
    ]
    paint.polygon(pen, corners, "#ffffff47")
  }

  box(pen, left, top, F64(glass.right - glass.left), 3.0, "#0000001c")
}

// A wet pane has a leaking pipe along its top, and water running down.
fn draw_water(pen: Pen, glass: Area, time: F64) {
  (left, top) = (F64(glass.left), F64(glass.top))
  (width, height) = (F64(glass.right - glass.left), F64(glass.bottom - glass.top))
  box(pen, left, top, width, height, "#1f8fea")
  for stream in 0..9 {
    x = left + width * (F64(stream) + 0.3) / 9.0
    along =
      (time * (0.7 + noise(stream, 9) * 0.6) + noise(stream, glass.left + glass.top)).floor_mod(1.0)
    length = 24.0 * min(1.0, 4.0 * (1.0 - along))
    box(pen, x, top + along * (height - length), 2.6, length, "#d9f4ffcc", radius: 1.3)
  }

  for bubble in 0..6 {
    size = 4.5 + 1.5 * (time * 5.0 + F64(bubble) * 2.1).sin()
    paint.disc(
      pen,
      at(left + width * (F64(bubble) + 0.5) / 6.0, top + height - 4.0),
      size,
      "#eefaff",
    )
  }

  box(pen, left - 3.0, top - 2.0, width + 6.0, 8.0, "#aeb9c4", radius: 4.0)
}
