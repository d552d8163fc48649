// Draws the toy: a pink blob in a cleaner's cap, with five rubber limbs and a colored foot on each.
import browser
import math { pi }
import ./figure { Figure, Mood, Sole }
import ./paint { Pen, box, disc, oval, ring }
import ./plane { Vector, at }
import ./pose
import ./tumble

const rubber = "#ff5c9d"
const outline = "#8f1650"
const body_radius = 20.0
const limb_pieces = 10

// The feet in order, clockwise from the top.
pub table FootColor | label: Str | paint: Literal {
  yellow            | "Yellow"   | "#ffd43b"
  green             | "Green"    | "#51d88a"
  blue              | "Blue"     | "#4dabf7"
  violet            | "Violet"   | "#b08cff"
  orange            | "Orange"   | "#ff922b"
}

pub fn draw(pen: Pen, figure: Figure) {
  pen.save()
  pen.translate(figure.position.x, figure.position.y)
  pen.scale(figure.scale, figure.scale)
  for (extra, color) in [(3.6, outline), (0.0, rubber)] {
    for foot, sole in figure.soles {
      draw_limb(pen, figure.angle + pose.root_angle(foot), sole.tip - figure.position, extra, color)
    }

    disc(pen, at(0.0, 0.0), body_radius + extra / 2.0, color)
  }

  for foot, sole in figure.soles {
    draw_foot(pen, sole.tip - figure.position, sole, FootColor.all[foot].paint)
  }

  oval(pen, at(-8.0, -11.0), 7.0, 4.5, "#ffffff59")
  pen.rotate(figure.angle)
  gaze = plane.polar(plane.angle_of(figure.gaze) - figure.angle, figure.gaze.length())
  draw_face(pen, figure.mood, gaze)
  draw_cap(pen)
  pen.restore()
}

// A limb leaves the body squarely and curves to its foot. The longer it's drawn out, the thinner
// its middle gets.
fn draw_limb(pen: Pen, root_angle: F64, tip: Vector, extra_width: F64, color: Str) {
  elbow = plane.polar(root_angle, 14.0 + tip.length() * 0.3)
  waist = (480.0 / max(tip.length(), 1.0) - 1.5).clamp(2.5, 11.0)
  var from = at(0.0, 0.0)
  for piece in 1..=limb_pieces {
    along = F64(piece) / F64(limb_pieces)
    to = (elbow * along).mix(elbow.mix(tip, along), along)
    paint.line(pen, [from, to], waist + 34.0 * (along - 0.68).powi(2) + extra_width, color)
    from = to
  }
}

// A foot that's stuck is squashed flat, and the patch that still holds shrinks as it peels.
fn draw_foot(pen: Pen, center: Vector, sole: Sole, color: Str) {
  radius = if sole.peel is some(peel) { 15.0 - 4.5 * peel } else { 11.0 }
  if sole.peel is some(peel) {
    patch = radius + (F64(tumble.pad_radius) - radius) * (1.0 - peel)
    disc(pen, center, patch, "#ffffff80")
    ring(pen, center, patch, 1.2, "#ffffff")
  }

  disc(pen, center, radius, color)
  disc(pen, center, radius, "rgb(105 76 40 / {min(F64(sole.specks) / 100.0, 0.85)})")
  draw_specks(pen, center, radius - 1.5, sole.specks)
  ring(pen, center, radius, 1.8, outline)
  disc(pen, center - at(0.35, 0.4) * radius, radius * 0.22, "#ffffff99")
}

// There's a dot for each speck, until there's no room to tell.
fn draw_specks(pen: Pen, center: Vector, radius: F64, count: Int) {
  pen.fill_style = "#3f2a12"
  for speck in 0..min(count, 100) {
    place = center + plane.polar(F64(speck) * 2.4, radius * paint.noise(speck, 11).sqrt())
    pen.fill_rect(place.x - 0.7, place.y - 0.7, 1.4, 1.4)
  }
}

fn draw_face(pen: Pen, mood: Mood, gaze: Vector) {
  for side in [-1.0, 1.0] {
    eye = at(side * 7.4, -3.0)
    disc(pen, eye, if mood == :alarmed { 7.6 } else { 6.6 }, "#ffffff")
    disc(pen, eye + gaze * 2.8, if mood == :alarmed { 2.0 } else { 3.3 }, "#2b1030")
    if mood == :straining {
      paint.line(pen, [eye + at(side * 5.0, -5.0), eye + at(-side * 4.0, -8.0)], 2.2, outline)
    }
  }

  match mood {
    :cheerful => {
      pen.begin_path()
      pen.arc(0, 6, 6.5, 0.15 * pi, 0.85 * pi)
      paint.stroke(pen, 2.2, outline)
    }
    :straining => {
      box(pen, -7.5, 6.5, 15.0, 7.5, outline, radius: 3.5)
      box(pen, -6.0, 8.0, 12.0, 4.5, "#ffffff", radius: 2.0)
    }
    :alarmed => oval(pen, at(0.0, 11.0), 4.5, 5.5, outline)
  }
}

fn draw_cap(pen: Pen) {
  pen.rotate(0.6)
  pen.fill_style = "#2457c5"
  pen.begin_path()
  pen.arc(0, -17, 10.5, pi, 0)
  pen.fill()
  box(pen, -11.0, -18.5, 28.0, 4.0, "#173a8a", radius: 2.0)
  disc(pen, at(0.0, -22.5), 2.2, "#ffffff")
}

pub fn draw_bucket(pen: Pen, has_water: Bool) {
  base = figure.bucket
  sides = [at(-27.0, -22.0), at(27.0, -22.0), at(21.0, 26.0), at(-21.0, 26.0)]
  oval(pen, base + at(0.0, 26.0), 27.0, 5.0, "#00000026")
  if has_water {
    for (x, size) in [(-16.0, 9.0), (-3.0, 12.0), (14.0, 10.0)] {
      disc(pen, base + at(x, -25.0), size, "#f4fcff")
    }
  }

  paint.polygon(pen, sides.map(corner => base + corner), "#f2b01e")
  box(pen, base.x - 30.0, base.y - 25.0, 60.0, 7.0, "#ffd056", radius: 3.5)
  pen.begin_path()
  pen.arc(base.x, base.y - 16.0, 25, 0, pi)
  paint.stroke(pen, 2.0, "#8c5f00")
}
