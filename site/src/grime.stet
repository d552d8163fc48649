// The dirt on the glass. There can be two thousand specks, so they're kept in a picture of their
// own, and a pane is only painted again when it has lost some.
import browser
import ./dirt { Speck }
import ./paint { Pen, noise }
import ./plane
import ./tower { Area }
import ./washer { Washer }

// Pixels of the picture for each unit of the world, which is enough for the close view.
const sharpness = 2

// `painted` is how many specks the picture shows on each pane.
pub type Grime { canvas: HTMLCanvasElement, painted: List<Int> = [] }

pub fn Grime.new() -> Grime {
  canvas = document.create_element("canvas")
  canvas.width = tower.width * sharpness
  canvas.height = tower.lobby_top * sharpness
  Grime { canvas }
}

// Starts afresh, for a tower whose panes have changed.
pub fn Grime.clear(edit self) {
  @painted = []
  if @canvas.get_context("2d") is some(pen) { pen.clear_rect(0, 0, tower.width, tower.lobby_top) }
}

pub fn Grime.draw(edit self, pen: Pen, washer: Washer) {
  counts = washer.specks_by_pane()
  if counts != @painted and @canvas.get_context("2d") is some(own_pen) {
    own_pen.set_transform(sharpness, 0, 0, sharpness, 0, 0)
    for index, pane in washer.tower.panes {
      if @painted.get(index) == counts[index] { continue }
      paint_pane(own_pen, pane.glass, washer.dirt.on_glass.filter(speck => speck.pane == index))
    }

    @painted = counts
  }

  pen.draw_image(@canvas, 0, 0, tower.width, tower.lobby_top)
}

// Each speck has a faint smudge round it, so that thick dirt dims the glass.
fn paint_pane(pen: Pen, glass: Area, specks: [Speck]) {
  pen.save()
  paint.clip_to(pen, glass)
  pen.clear_rect(0, 0, tower.width, tower.lobby_top)
  for speck in specks {
    paint.disc(pen, plane.point_of(speck.spot), 14.0, "#7a5c2e0f")
    paint.disc(pen, plane.point_of(speck.spot), 7.0, "#6e50281c")
  }

  for speck in specks {
    size = 1.2 + 1.3 * noise(speck.spot.x, speck.spot.y)
    paint.disc(pen, plane.point_of(speck.spot), size, "#54391c")
  }

  pen.restore()
}
