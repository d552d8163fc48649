// The main canvas, and the loop that runs the game and draws it.
import browser
import ./camera { Camera }
import ./facade
import ./game
import ./grime { Grime }
import ./paint { Pen }
import ./plane
import ./scenery
import ./theme

var camera = Camera {}

pub view Stage() {
  <canvas
    id="stage"
    role="img"
    aria-label="The tower"
    key={game.shift_number}
    on.mount={await run(element)}
  ></canvas>
}

fn run(canvas: HTMLCanvasElement) {
  pen = canvas.get_context("2d") else return
  var grime = Grime()
  loop {
    now = await Window.next_frame()
    @camera.size = paint.fit(canvas)
    draw(pen, edit grime, now / 1000.0)
  }
}

fn draw(pen: Pen, edit grime: Grime, time: F64) {
  scale = @camera.scale() * paint.pixel_ratio()
  from = @camera.to_world(plane.at(0.0, 0.0))
  pen.set_transform(scale, 0, 0, scale, -from.x * scale, -from.y * scale)

  colors = theme.theme_of(game.shift.job)
  scenery.draw(pen, colors, from, @camera.to_world(@camera.size), time)
  facade.draw_walls(pen, game.shift.washer.tower, colors, game.shift.job.brief.title)
  facade.draw_glass(pen, game.shift.washer.tower, colors, time)
  grime.draw(pen, game.shift)
}
