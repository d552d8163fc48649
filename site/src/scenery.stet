// Everything round the tower: the sky, the rest of the city and the street.
import browser
import ./paint { Pen, box, disc, noise }
import ./plane { Vector, at }
import ./theme { Theme }
import ./tower

const street = F64(tower.street)

// `from` and `to` are the corners of what's in view, and `time` is in seconds.
pub fn draw(pen: Pen, theme: Theme, from: Vector, to: Vector, time: F64) {
  paint.load_gradient(pen, -100.0, street - 100.0, theme.sky.0, theme.sky.1)
  pen.fill_rect(from.x, from.y, to.x - from.x, to.y - from.y)
  if theme.is_night { draw_stars(pen, time) }
  draw_sun(pen, theme.sun)
  for index in 0..9 { draw_cloud(pen, index, time, theme.cloud) }
  draw_skyline(pen, from.x, to.x, 1, 470.0, theme.far_city, "#ffffff1f")
  windows = if theme.is_night { "#ffd98a73" } else { "#ffffff38" }
  draw_skyline(pen, from.x, to.x, 2, 290.0, theme.near_city, windows)
  draw_street(pen, from, to, theme.is_night)
}

fn draw_stars(pen: Pen, time: F64) {
  for index in 0..90 {
    size = 1.6 + noise(index, 3) * 1.6 + 0.6 * (time * 2.0 + F64(index)).sin()
    box(
      pen,
      noise(index, 1) * 2200.0 - 860.0,
      noise(index, 2) * 700.0 - 140.0,
      size,
      size,
      "#dfe4ff",
    )
  }
}

fn draw_sun(pen: Pen, color: Str) {
  for (radius, alpha) in [(92.0, 0.12), (66.0, 0.2), (44.0, 1.0)] {
    pen.global_alpha = alpha
    disc(pen, at(560.0, 40.0), radius, color)
  }
}

fn draw_cloud(pen: Pen, index: Int, time: F64, color: Str) {
  size = 0.7 + noise(index, 4) * 0.8
  x = (F64(index) * 290.0 + time * 7.0 * size).floor_mod(2600.0) - 1060.0
  y = noise(index, 5) * 420.0 - 20.0
  pen.fill_style = color
  pen.begin_path()
  pen.round_rect(x, y, 150.0 * size, 32.0 * size, 16.0 * size)
  pen.round_rect(x + 24.0 * size, y - 20.0 * size, 52.0 * size, 52.0 * size, 26.0 * size)
  pen.round_rect(x + 56.0 * size, y - 32.0 * size, 64.0 * size, 64.0 * size, 32.0 * size)
  pen.fill()
}

fn draw_skyline(pen: Pen, left: F64, right: F64, salt: Int, tallest: F64, wall: Str, windows: Str) {
  spacing = 96.0
  for index in (left / spacing).to_int_clamped() - 2..=(right / spacing).to_int_clamped() {
    x = (F64(index) + F64(salt) * 0.45) * spacing
    height = tallest * (0.4 + 0.6 * noise(index, salt))
    top = street - height
    box(pen, x, top, 90.0, height, wall)
    box(pen, x + 10.0 + noise(index, 7) * 40.0, top - 14.0, 28.0, 15.0, wall)
    for window in 0..(height / 34.0).to_int_clamped() * 3 {
      if noise(index * 50 + window, salt) < 0.45 { continue }
      box(
        pen,
        x + 14.0 + F64(window % 3) * 24.0,
        top + 16.0 + F64(window / 3) * 34.0,
        14.0,
        18.0,
        windows,
      )
    }
  }
}

fn draw_street(pen: Pen, from: Vector, to: Vector, is_night: Bool) {
  width = to.x - from.x
  box(pen, from.x, street - 8.0, width, 40.0, if is_night { "#5d5d82" } else { "#d9d3c8" })
  box(pen, from.x, street + 30.0, width, 6.0, if is_night { "#45456a" } else { "#b3aca0" })
  box(pen, from.x, street + 36.0, width, max(0.0, to.y - street), "#394056")
  for x in [-430.0, -250.0, -70.0, 550.0, 730.0, 910.0] { draw_tree(pen, x, is_night) }
}

fn draw_tree(pen: Pen, x: F64, is_night: Bool) {
  (shade, leaf) = if is_night { ("#1f4450", "#2a5a5e") } else { ("#3f9466", "#5cb377") }
  box(pen, x - 4.0, street - 60.0, 8.0, 64.0, "#6b4a36", radius: 3.0)
  disc(pen, at(x + 14.0, street - 72.0), 28.0, shade)
  disc(pen, at(x - 16.0, street - 70.0), 26.0, shade)
  disc(pen, at(x - 4.0, street - 92.0), 30.0, leaf)
}
