// The dirt on the glass. There can be thousands of specks, so they're kept in a picture of their
// own, and a pane is only painted again when it has lost some, or the builder has changed it.
import browser
import ./dirt { Speck }
import ./paint { Pen, noise }
import ./plane
import ./tower { Area }
import ./washer { Washer }

// Pixels of the picture for each unit of the world, which is enough for the close view.
const sharpness = 2

// `painted` is the panes that the picture shows, and how many specks it shows on each.
pub type Grime { canvas: HTMLCanvasElement, painted: List<(Area, Int)> = [] }

pub fn Grime.new() -> Grime {
  canvas = document.create_element("canvas")
  canvas.width = tower.width * sharpness
  canvas.height = tower.lobby_top * sharpness
  Grime { canvas }
}

pub fn Grime.draw(edit self, pen: Pen, washer: Washer) {
  counts = washer.specks_by_pane()
  panes = List.filled_by(counts.size, index => (washer.tower.panes[index].glass, counts[index]))
  own_pen = @canvas.get_context("2d") else return

  // Not every browser can be asked.
  is_lost = own_pen.is_context_lost() catch _ { false }
  if is_lost { return }

  // A graphics reset wipes the picture, even while it isn't being drawn, and puts its pen back to
  // a scale of 1.
  if own_pen.get_transform().a != F64(sharpness) {
    own_pen.set_transform(sharpness, 0, 0, sharpness, 0, 0)
    @painted = []
  }

  if panes != @painted {
    for (glass, count) in @painted {
      if panes.has((glass, count)) { continue }
      own_pen.clear_rect(glass.left, glass.top, glass.right - glass.left, glass.bottom - glass.top)
    }

    for index, pane in panes {
      if @painted.has(pane) { continue }
      paint_pane(own_pen, pane.0, washer.dirt.on_glass.filter(speck => speck.pane == index))
    }

    @painted = panes
  }

  pen.draw_image(@canvas, 0, 0, tower.width, tower.lobby_top)
}

// Each speck has a faint smudge round it, so that thick dirt dims the glass.
fn paint_pane(pen: Pen, glass: Area, specks: [Speck]) {
  pen.save()
  paint.clip_to(pen, glass)
  for speck in specks {
    paint.disc(pen, plane.point_of(speck.spot), 14.0, "#7a5c2e0f")
    paint.disc(pen, plane.point_of(speck.spot), 7.0, "#6e50281c")
  }

  for speck in specks {
    size = 1.2 + 1.3 * noise(speck.spot.x, speck.spot.y)
    paint.disc(pen, plane.point_of(speck.spot), size, "#54391c")
  }

  pen.restore()
}
