// Draws the aim: a ghost of the toy where it will hit, and the start of its route.
import browser
import math { tau }
import ./forecast { Footprint, Forecast }
import ./paint { Pen, disc, ring }
import ./plane { Vector, at }
import ./tower
import ./toy { FootColor }

const guide = "#d92672"
const ink = "#2b2140"

pub fn draw(pen: Pen, forecast: Forecast, time: F64) {
  pen.begin_path()
  for pad in forecast.brushed {
    pen.move_to(pad.center.x, pad.center.y)
    pen.arc(pad.center.x, pad.center.y, pad.radius, 0, tau)
  }

  pen.fill_style = "#ffffff73"
  pen.fill()
  draw_route(pen, forecast, time)
  draw_ghost(pen, forecast.route[0], forecast.splat)
}

fn draw_route(pen: Pen, forecast: Forecast, time: F64) {
  pen.set_line_dash([0.1, 11.0])
  pen.line_dash_offset = -time * 22.0
  paint.line(pen, forecast.route, 8.0, "#ffffff")
  paint.line(pen, forecast.route, 5.0, guide)
  pen.set_line_dash([0.0; 0])
  if forecast.falls and forecast.route.last() is some(end) {
    paint.label(pen, "It falls!", end, "#b42318")
  }
}

fn draw_ghost(pen: Pen, center: Vector, prints: [Footprint]) {
  for (width, color) in [(8.0, "#ffffff"), (4.0, guide)] {
    for print in prints { paint.line(pen, [center, print.center], width, color) }
    disc(pen, center, 8.0 + width / 2.0, color)
  }

  for foot, print in prints {
    disc(pen, print.center, 10.0, if print.sticks { FootColor.all[foot].paint } else { "#4a4458" })
    ring(pen, print.center, 10.0, 2.5, "#ffffff")
    if print.sticks { continue }
    for slant in [at(4.0, 4.0), at(4.0, -4.0)] {
      paint.line(pen, [print.center - slant, print.center + slant], 2.5, "#ffffff")
    }
  }
}

// The slingshot's band, from the target to the hand that's pulling it.
pub fn draw_band(pen: Pen, target: Vector, hand: Vector) {
  for side in [-9.0, 9.0] { paint.line(pen, [target + at(side, 0.0), hand], 3.0, ink) }
  disc(pen, hand, 9.0, ink)
}

// The words go above the roof, where they hide no dirt, and are the same size on most screens.
pub fn draw_prompt(pen: Pen, words: Str, scale: F64) {
  paint.label(pen, words, at(F64(tower.width) / 2.0, -38.0), ink, size: min(15.0 / scale, 24.0))
}
