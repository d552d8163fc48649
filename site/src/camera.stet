// Which part of the world the canvas shows.
import ./plane { Vector }
import ./tower

// The part of the world that's always in view when the camera is zoomed out.
const top = -64.0
const bottom = F64(tower.street) + 50.0
const side_margin = 28.0
const wide_width = F64(tower.width) + 2.0 * side_margin
const middle = plane.at(F64(tower.width) / 2.0, (top + bottom) / 2.0)

const close_zoom = 1.65

// A close view stops this far short of sliding the tower behind a panel.
const least_margin = 9.0

// `size` is the canvas's, in CSS pixels. If panels lie over its sides, `clear_width` is how much of
// its middle they leave.
pub data Camera {
  size: Vector = plane.at(1.0, 1.0),
  clear_width: F64? = none,
  center: Vector = middle,
  zoom: F64 = 1.0,
}

// Pixels for each unit of the world.
pub fn Camera.scale(self) -> F64 { @wide_scale() * @zoom }

fn Camera.wide_scale(self) -> F64 { min(@size.y / (bottom - top), @size.x / wide_width) }

pub fn Camera.to_world(self, pixel: Vector) -> Vector { (pixel - @size / 2.0) / @scale() + @center }
pub fn Camera.to_pixel(self, point: Vector) -> Vector { (point - @center) * @scale() + @size / 2.0 }

// Eases toward a close view of `subject`, or back to the whole tower if there isn't one.
pub fn Camera.follow(edit self, subject: Vector?, seconds: F64) {
  step = 1.0 - (-4.0 * seconds).exp()
  closest = @closest_zoom()
  (center, zoom) = if subject is some(point) {
    (framing(point, closest), closest)
  } else {
    (middle, 1.0)
  }

  @center = @center.mix(center, step)
  @zoom += (zoom - @zoom) * step

  // These limits aren't eased, since the window can shrink at any moment.
  @zoom = min(@zoom, closest)
  if @clear_width is some(width) {
    slack = max(0.0, (width / @scale() - F64(tower.width)) / 2.0 - least_margin)
    @center.x = @center.x.clamp(middle.x - slack, middle.x + slack)
  }
}

// Between panels, the camera only closes in until the tower and its margins fill the gap.
fn Camera.closest_zoom(self) -> F64 {
  width = @clear_width else return close_zoom
  (width / wide_width / @wide_scale()).clamp(1.0, close_zoom)
}

// A close view looks a little ahead of its subject, and stops at the roof and the street.
fn framing(subject: Vector, zoom: F64) -> Vector {
  half_height = (bottom - top) / zoom / 2.0
  plane.at(
    middle.x + (subject.x - middle.x) * 0.7,
    (subject.y + 90.0).clamp(top + half_height, bottom - half_height),
  )
}
