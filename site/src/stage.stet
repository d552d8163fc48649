// The main canvas, and the loop that runs the game and draws it.
import browser
import ./camera { Camera }
import ./facade
import ./game
import ./grime { Grime }
import ./paint { Pen }
import ./plane { Vector }
import ./scenery
import ./sights
import ./theme
import ./toy

var camera = Camera {}

pub view Stage() {
  <canvas
    id="stage"
    role="img"
    aria-label="The tower"
    key={game.shift_number}
    on.mount={await run(element)}
  ></canvas>
}

fn run(canvas: HTMLCanvasElement) {
  pen = canvas.get_context("2d") else return
  var grime = Grime()
  var last_frame = await Window.next_frame()
  loop {
    now = await Window.next_frame()

    // A hidden tab gets no frames, so a long gap counts as a short one.
    seconds = (now - last_frame).clamp(0.0, 250.0) / 1000.0
    last_frame = now
    game.advance(seconds)
    @camera.follow(subject(), seconds)
    @camera.size = paint.fit(canvas)
    draw(pen, edit grime, now / 1000.0)
  }
}

// The camera closes in on the toy while it's on the tower, unless the player prefers less motion.
fn subject() -> Vector? {
  :tumbling(tumble) = game.shift.phase else return none
  if Window.matches_media("(prefers-reduced-motion: reduce)") { none } else { tumble.body.position }
}

fn draw(pen: Pen, edit grime: Grime, time: F64) {
  scale = @camera.scale() * paint.pixel_ratio()
  from = @camera.to_world(plane.at(0.0, 0.0))
  pen.set_transform(scale, 0, 0, scale, -from.x * scale, -from.y * scale)

  colors = theme.theme_of(game.shift.job)
  scenery.draw(pen, colors, from, @camera.to_world(@camera.size), time)
  facade.draw_walls(pen, game.shift.washer.tower, colors, game.shift.job.brief.title)
  facade.draw_glass(pen, game.shift.washer.tower, colors, time)
  grime.draw(pen, game.shift)
  if game.forecast is some(forecast) { sights.draw(pen, forecast, time) }
  toy.draw(pen, game.toy_figure())
  toy.draw_bucket(pen, game.shift.rinses_left > 0)
}
