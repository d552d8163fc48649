// The main canvas, and the loop that runs the game and draws it.
import browser
import ./aiming
import ./builder
import ./camera { Camera }
import ./facade
import ./figure { Figure }
import ./game
import ./grime { Grime }
import ./grip
import ./my_pose
import ./paint { Pen }
import ./plane { Vector }
import ./residents
import ./scenery
import ./sights
import ./theme
import ./toy

var camera = Camera {}

pub view Stage() {
  <canvas
    id="stage"
    role="application"
    tabindex="0"
    aria-label="The tower. Arrow keys aim, and Space flings."
    aria-description={describe_aim(game.aim.target)}
    on.pointerdown={aiming.press(event, @camera)}
    on.pointermove={aiming.move(event, @camera)}
    on.pointerup={aiming.release(event, @camera)}
    on.pointercancel={aiming.give_up()}
    on.keydown={aiming.press_key(event)}
    autofocus
    on.mount={await run(element)}
  ></canvas>
}

fn describe_aim(target: Vector) -> Text {
  "Aimed {target.x.to_fixed(0)} across and {target.y.to_fixed(0)} down."
}

fn run(canvas: HTMLCanvasElement) {
  pen = canvas.get_context("2d") else return
  var grime = Grime()
  var last_frame = await Window.next_frame()
  loop {
    now = await Window.next_frame()

    // A hidden tab gets no frames, so a long gap counts as a short one.
    seconds = (now - last_frame).clamp(0.0, 250.0) / 1000.0
    last_frame = now
    game.advance(seconds)
    @camera.size = paint.fit(canvas)
    @camera.clear_width = clear_width()
    @camera.follow(subject(), seconds)

    // The builder covers the whole window.
    if not builder.is_open { draw(pen, edit grime, now / 1000.0) }
  }
}

// The gap between the panels, which is only laid out when they float over the canvas.
fn clear_width() -> F64? {
  width = document.element("div#clearing").client_width
  if width > 0 { some(F64(width)) } else { none }
}

// The camera closes in on the toy while it's on the tower, unless the player prefers less motion.
fn subject() -> Vector? {
  :tumbling(tumble) = game.shift.phase else return none
  if Window.matches_media("(prefers-reduced-motion: reduce)") { none } else { tumble.body.position }
}

fn draw(pen: Pen, edit grime: Grime, time: F64) {
  scale = @camera.scale() * paint.pixel_ratio()
  from = @camera.to_world(plane.at(0.0, 0.0))
  pen.set_transform(scale, 0, 0, scale, -from.x * scale, -from.y * scale)

  colors = theme.theme_of(game.shift.job)
  scenery.draw(pen, colors, from, @camera.to_world(@camera.size), time)
  facade.draw_walls(pen, game.shift.washer.tower, colors, game.shift.job.brief().title)
  facade.draw_glass(pen, game.shift.washer.tower, colors, time)
  for pane, seconds in game.lit_for {
    glass = game.shift.washer.tower.panes[pane].glass
    residents.draw_room(pen, glass, pane, min(1.0, seconds * 2.0), time)
  }

  grime.draw(pen, game.shift.washer, shift_number: game.shift_number)
  game.marks.draw_streaks(pen)
  if game.forecast is some(forecast) { sights.draw(pen, forecast, time) }
  toy.draw(pen, carried_toy() else game.toy_figure())
  toy.draw_bucket(pen, game.shift.rinses_left > 0)
  game.marks.draw_over(pen)
  if game.shift.can_fling() { draw_prompt(pen) }
}

fn carried_toy() -> Figure? {
  drag = try aiming.drag
  if not drag.carries_toy or drag.is_armed(@camera) { return none }
  figure.posed(my_pose.in_use, game.shift.washer, @camera.to_world(drag.to))
}

// Says what to do next, during a drag, before the first fling, and when a rinse is overdue.
fn draw_prompt(pen: Pen) {
  if aiming.drag is some(drag) and drag.is_armed(@camera) {
    if not drag.carries_toy {
      sights.draw_band(pen, game.aim.target, @camera.to_world(drag.to))
    }

    sights.draw_prompt(pen, "Let go to fling", @camera.scale())
  } else if game.shift.report is none {
    sights.draw_prompt(pen, "Press the glass, pull back, let go", @camera.scale())
  } else if game.shift.can_rinse() and game.shift.washer.dirt.on_feet.any(grip.is_filthy) {
    sights.draw_prompt(pen, "Those feet could do with a rinse", @camera.scale())
  }
}
