// The workbench, where the player bends the toy's limbs.
import browser
import ./blur { on_each_blur }
import ./dirt { Foot }
import ./figure
import ./game
import ./my_pose
import ./paint
import ./plane { Vector, at }
import ./pose { Preset }
import ./toy { FootColor }

// The bench is a square, and this is half of its side in the world's units.
const half_side = 76.0

// How near to a foot a press has to be to pick it up.
const grab_distance = 30.0

// The foot that each pointer is holding.
var grabbed = Map<Int, Foot>()

pub view Bench() {
  <div class="bench">
    <div
      id="mat"
      on.pointerdown={grab(event)}
      on.pointermove={bend(event)}
      on.pointerup={drop(event)}
      on.pointercancel={drop(event)}
    >
      <canvas role="img" aria-label="The toy's pose" on.mount={await keep_drawn(element)}></canvas>
      for foot, color in FootColor.all key foot { <Handle foot={foot} label={color.label}/> }
    </div>
    <div class="presets" role="group" aria-label="Poses">
      for preset in Preset.all {
        <button
          aria-pressed={my_pose.in_use == preset.pose()}
          on.click={my_pose.choose(preset.pose())}
        >
          {preset.label}
        </button>
      }
      <button
        aria-pressed={my_pose.mine == my_pose.in_use}
        disabled={my_pose.mine is none}
        on.click={if my_pose.mine is some(mine) { my_pose.choose(mine) }}
      >
        "Mine"
      </button>
    </div>
  </div>
}

// This lies over a foot, so that the keyboard can reach it.
view Handle(foot: Foot, label: Str) {
  live place = (my_pose.in_use.tip(foot) / half_side + at(1.0, 1.0)) * 50.0
  live limb = my_pose.in_use.limbs[foot]

  <button
    class="handle plain"
    aria-label="{label} foot"
    aria-description="Bent {@limb.bend} degrees, and {@limb.reach} long. Arrow keys change it."
    style.left="{@place.x}%"
    style.top="{@place.y}%"
    on.keydown={press_key(event, foot)}
  ></button>
}

fn press_key(event: KeyEvent, foot: Foot) {
  if event.ctrl or event.meta or event.alt { return }
  (turn, stretch) = if event.shift { (1, 1) } else { (4, 2) }
  match event.key {
    "ArrowLeft" => nudge(foot, -turn, 0)
    "ArrowRight" => nudge(foot, turn, 0)
    "ArrowUp" => nudge(foot, 0, stretch)
    "ArrowDown" => nudge(foot, 0, -stretch)
    else => return
  }

  event.prevent_default()
}

fn nudge(foot: Foot, bend: Int, reach: Int) {
  var pose = copy my_pose.in_use
  pose.nudge(foot, bend, reach)
  my_pose.reshape(pose)
}

fn point_under(event: PointerEvent) -> Vector {
  (at(event.x / event.width, event.y / event.height) * 2.0 - at(1.0, 1.0)) * half_side
}

fn grab(event: PointerEvent) {
  if event.button != 0 { return }
  point = point_under(event)
  foot = my_pose.in_use.foot_nearest(point)
  if (my_pose.in_use.tip(foot) - point).length() < grab_distance { @grabbed[event.id] = foot }
}

fn bend(event: PointerEvent) {
  foot = @grabbed.get(event.id) else return
  var pose = copy my_pose.in_use
  pose.pull(foot, point_under(event))
  my_pose.reshape(pose)
}

fn drop(event: PointerEvent) { _ = @grabbed.swap_remove(event.id) }

task drop_on_blur {
  await on_each_blur(() => { @grabbed = Map() })
}

fn keep_drawn(canvas: HTMLCanvasElement) {
  pen = canvas.get_context("2d") else return
  loop {
    _ = await Window.next_frame()
    half = paint.fit(canvas).x * paint.pixel_ratio() / 2.0
    pen.set_transform(half / half_side, 0, 0, half / half_side, half, half)
    pen.clear_rect(-half_side, -half_side, 2.0 * half_side, 2.0 * half_side)
    for foot in 0..dirt.foot_count { draw_range(pen, foot) }
    toy.draw(pen, figure.posed(my_pose.in_use, game.shift.washer, at(0.0, 0.0)))
  }
}

// The wedge that a foot can be moved about in.
fn draw_range(pen: paint.Pen, foot: Foot) {
  spread = F64(pose.widest_bend).to_radians()
  (from, to) = (pose.root_angle(foot) - spread, pose.root_angle(foot) + spread)
  pen.begin_path()
  pen.arc(0, 0, pose.longest_reach + 8, from, to)
  pen.arc(0, 0, pose.shortest_reach - 6, to, from, true)
  pen.fill_style = "{FootColor.all[foot].paint}40"
  pen.fill()
}
