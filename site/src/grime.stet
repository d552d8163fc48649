// The dirt on the glass. There can be thousands of specks, so they're kept in a picture of their
// own. It has a patch for each pane, and only a patch that it doesn't have yet is painted.
import browser
import ./dirt { Speck }
import ./paint { Pen, noise }
import ./plane
import ./tower { Area }
import ./washer { Washer }

// Pixels of the picture for each unit of the world, which is enough for the close view.
const sharpness = 2

// This tells one pane's dirt from any other, more cheaply than comparing specks. In a shift a pane
// only loses specks, and in the builder they follow from its glass and its filth, so there a count
// is enough. But another shift can have as many specks in other places, as a job's copy does.
data Patch { shift_number: Int?, glass: Area, count: Int }

pub type Grime { canvas: HTMLCanvasElement, painted: List<Patch> = [] }

pub fn Grime.new() -> Grime {
  canvas = document.create_element("canvas")
  canvas.width = tower.width * sharpness
  canvas.height = tower.lobby_top * sharpness
  Grime { canvas }
}

// The builder has no `shift_number`.
pub fn Grime.draw(edit self, pen: Pen, washer: Washer, shift_number: Int? = none) {
  own_pen = @canvas.get_context("2d") else return

  // Not every browser can be asked.
  is_lost = own_pen.is_context_lost() catch _ { false }
  if is_lost { return }

  // A graphics reset wipes the picture, even while it isn't being drawn, and leaves it like a new
  // one: blank, with its pen at a scale of 1.
  if own_pen.get_transform().a != F64(sharpness) {
    own_pen.set_transform(sharpness, 0, 0, sharpness, 0, 0)
    @painted = []
  }

  wanted = patches_of(washer, shift_number)
  if wanted != @painted {
    for patch in @painted {
      if not wanted.has(patch) { paint.clear_area(own_pen, patch.glass) }
    }

    for index, patch in wanted {
      if @painted.has(patch) { continue }
      paint_pane(own_pen, patch.glass, washer.dirt.on_glass.filter(speck => speck.pane == index))
    }

    @painted = wanted
  }

  pen.draw_image(@canvas, 0, 0, tower.width, tower.lobby_top)
}

fn patches_of(washer: Washer, shift_number: Int?) -> List<Patch> {
  counts = washer.specks_by_pane()
  List.filled_by(counts.size, index => Patch {
    shift_number,
    glass: washer.tower.panes[index].glass,
    count: counts[index],
  })
}

// Each speck has a faint smudge round it, so that thick dirt dims the glass.
fn paint_pane(pen: Pen, glass: Area, specks: [Speck]) {
  pen.save()
  paint.clip_to(pen, glass)
  for speck in specks {
    paint.disc(pen, plane.point_of(speck.spot), 14.0, "#7a5c2e0f")
    paint.disc(pen, plane.point_of(speck.spot), 7.0, "#6e50281c")
  }

  for speck in specks {
    size = 1.2 + 1.3 * noise(speck.spot.x, speck.spot.y)
    paint.disc(pen, plane.point_of(speck.spot), size, "#54391c")
  }

  pen.restore()
}
