// The tower in the builder: a picture of it, under a grid of bays to paint.
import browser
import page
import extra/data_table/cells { Cell }
import ./blur { on_each_blur }
import ./design { Draft, Place }
import ./facade
import ./grime { Grime }
import ./paint
import ./plane { Vector, at }
import ./scenery
import ./soiling
import ./theme { custom_theme }
import ./tower { Bay, columns, floors }
import ./washer { Washer }

pub view Plot(name: Str, edit draft: Draft, edit brush: Bay) {
  // The one bay that Tab stops at.
  var cursor: Place = 0

  // Where each pointer that's painting was last, counted in bays.
  var strokes = Map<Int, Vector>()

  live floating = design.floating(@draft.bays)

  fn press(event: PointerEvent) {
    if event.button != 0 { return }
    @strokes[event.id] = point_under(event)
    drag(event)
  }

  fn drag(event: PointerEvent) {
    from = copy @strokes.get(event.id) else return
    @strokes[event.id] = point_under(event)
    for place in places_along(from, point_under(event)) { @draft.bays[place] = @brush }
  }

  fn press_key(event: KeyEvent) {
    if event.ctrl or event.meta or event.alt { return }
    if cells.move_for(event.key, false, false) is some(move) {
      from = Cell { line: @cursor / columns, column: @cursor % columns }
      to = from.after(move, Cell { line: floors - 1, column: columns - 1 }, floors)
      Window.focus("bay-{to.line * columns + to.column}")
    } else {
      @brush = brush_for(event.key) else return
      @draft.bays[@cursor] = @brush
    }

    event.prevent_default()
  }

  task lift_on_blur {
    await on_each_blur(() => { @strokes = Map() })
  }

  fn keep_drawn(canvas: HTMLCanvasElement) {
    var grime = Grime(), shown = copy @draft, washer = washer_on(@draft)
    loop {
      now = await Window.next_frame()
      if shown != @draft {
        shown = @draft
        washer = washer_on(shown)
      }

      draw(canvas, name, washer, edit grime, now / 1000.0)
    }
  }

  <div class="plot">
    <canvas id="preview" aria-hidden="true" on.mount={await keep_drawn(element)}></canvas>
    <div
      id="bays"
      role="application"
      aria-label="The bays. Arrow keys move, and Space paints."
      on.pointerdown={press(event)}
      on.pointermove={drag(event)}
      on.pointerup={_ = @strokes.swap_remove(event.id)}
      on.pointercancel={_ = @strokes.swap_remove(event.id)}
      on.keydown={press_key(event)}
    >
      for place, bay in @draft.bays key place {
        is_floating = @floating.has(Place(place))
        <button
          type="button"
          id="bay-{place}"
          class="plain"
          class.sky={bay == :sky}
          class.floating={is_floating}
          tabindex={if place == @cursor { 0 } else { -1 }}
          aria-label="Floor {floors - place / columns}, bay {place % columns + 1}: {bay.label}"
          aria-description={if is_floating { "It has no path to the lowest floor." }}
          on.focus={@cursor = place}
          on.click={@draft.bays[place] = @brush}
        >
          if bay.filth > 0 { <small>{bay.mark}</small> }
        </button>
      }
    </div>
  </div>
}

fn brush_for(key: Str) -> Bay? {
  match key.lower_ascii() {
    "s" => :sky
    "w" => :wall
    "r" => :water
    else => Bay.all.first_where(bay => bay.mark == key)
  }
}

fn point_under(event: PointerEvent) -> Vector {
  at(event.x / event.width * F64(columns), event.y / event.height * F64(floors))
}

// A quick drag reports few points, so this finds the bays between two of them.
fn places_along(from: Vector, to: Vector) -> List<Place> {
  steps = ((to - from).length() * 8.0).to_int_clamped() + 1
  var places = List<Place>()
  for step in 1..=steps {
    point = from.mix(to, F64(step) / F64(steps))
    (column, floor) = (point.x.floor().to_int_clamped(), point.y.floor().to_int_clamped())
    if 0 <= column < columns and 0 <= floor < floors { places.push(floor * columns + column) }
  }

  places
}

fn washer_on(draft: Draft) -> Washer {
  Washer(draft.tower(), soiling.specks_on(draft.tower(), :by_pane))
}

// The style sheet places the grid, and the picture is drawn to fit under it.
fn draw(canvas: HTMLCanvasElement, name: Str, washer: Washer, edit grime: Grime, time: F64) {
  pen = canvas.get_context("2d") else return
  picture = page.rect("#preview") else return
  grid = page.rect("#bays") else return
  _ = paint.fit(canvas)
  scale = grid.width / F64(tower.width)
  from = at(picture.x - grid.x, picture.y - grid.y) / scale
  to = from + at(picture.width, picture.height) / scale
  zoom = scale * paint.pixel_ratio()
  pen.set_transform(zoom, 0, 0, zoom, -from.x * zoom, -from.y * zoom)

  scenery.draw(pen, custom_theme, from, to, time)
  facade.draw_walls(pen, washer.tower, custom_theme, name)
  facade.draw_glass(pen, washer.tower, custom_theme, time)
  grime.draw(pen, washer)
}
