// A window lights up when it's clean enough, and shows who lives behind it.
import browser
import ./paint { Pen, box, disc, oval }
import ./plane { at }
import ./tower { Area }

type Resident = neighbor | cat | plant | goldfish

// `glow` runs from 0 to 1 as the light comes on, and `index` decides who's at home.
pub fn draw_room(pen: Pen, glass: Area, index: Int, glow: F64, time: F64) {
  pen.save()
  paint.clip_to(pen, glass)
  pen.global_alpha = glow
  paint.load_gradient(pen, F64(glass.top), F64(glass.bottom), "#fff6c2", "#ffd27a")
  paint.fill_area(pen, glass)

  // Each resident is drawn standing on the middle of the sill, and rises from behind it.
  pen.translate(
    F64(glass.left + glass.right) / 2.0,
    F64(glass.bottom) + 50.0 * (1.0 - glow).powi(2),
  )
  sway = (time * 3.0 + F64(index)).sin()
  match Resident.all[(index + index / 4 + index / 7) % Resident.all.size] {
    :neighbor => draw_neighbor(pen, index, sway)
    :cat => draw_cat(pen, index, sway)
    :plant => draw_plant(pen, sway)
    :goldfish => draw_goldfish(pen, sway)
  }

  pen.restore()
}

fn draw_neighbor(pen: Pen, index: Int, sway: F64) {
  skin = ["#f2b892", "#a9693f", "#d9985f"][index % 3]
  shirt = ["#2f9e8f", "#e8590c", "#5f6fe0", "#c2417e", "#4c8f2f"][index % 5]
  hand = at(21.0 + 4.0 * sway, -38.0)
  paint.line(pen, [at(6.0, -13.0), at(19.0, -21.0), hand], 6.0, shirt)
  disc(pen, hand, 4.2, skin)
  box(pen, -18.0, -20.0, 30.0, 30.0, shirt, radius: 10.0)
  disc(pen, at(-3.0, -35.0), 12.0, "#4a2c22")
  disc(pen, at(-3.0, -31.0), 10.5, skin)
  for x in [-7.0, 1.0] { disc(pen, at(x, -32.0), 1.3, "#2b1030") }
  paint.line(pen, [at(-6.5, -27.0), at(-3.0, -25.3), at(0.5, -27.0)], 1.3, "#2b1030")
}

fn draw_cat(pen: Pen, index: Int, sway: F64) {
  fur = if index % 2 == 0 { "#4a4458" } else { "#d9772b" }
  paint.line(pen, [at(6.0, -3.0), at(19.0, -7.0), at(21.0 + 4.0 * sway, -23.0)], 4.5, fur)
  oval(pen, at(-2.0, -8.0), 13.0, 17.0, fur)
  oval(pen, at(-2.0, -29.0), 11.5, 9.5, fur)
  for side in [-1.0, 1.0] {
    ear = [at(side * 11.0, -31.0), at(side * 10.0, -45.0), at(side * 1.5, -36.0)]
    paint.polygon(pen, ear.map(corner => corner - at(2.0, 0.0)), fur)
    oval(pen, at(side * 4.5 - 2.0, -30.0), 1.8, 2.5, "#f4ffb0")
  }
}

fn draw_plant(pen: Pen, sway: F64) {
  bloom = at(2.0 * sway, -44.0)
  paint.line(pen, [at(0.0, -14.0), bloom], 2.5, "#2f8f56")
  for side in [-1.0, 1.0] {
    oval(pen, at(side * 8.0, -25.0 + side * 2.0), 8.0, 3.8, "#3fae6a")
  }

  for petal in 0..6 {
    disc(pen, bloom + plane.polar(F64(petal) * 1.05, 7.0), 4.6, "#f0506e")
  }

  disc(pen, bloom, 4.0, "#fff3bf")
  paint.polygon(pen, [at(-11.0, -16.0), at(11.0, -16.0), at(8.0, 0.0), at(-8.0, 0.0)], "#c9603c")
}

fn draw_goldfish(pen: Pen, sway: F64) {
  disc(pen, at(0.0, -17.0), 20.0, "#8ad7f2")
  box(pen, -12.0, -38.0, 24.0, 5.0, "#d5f3fc", radius: 2.5)
  fish = at(4.0 * sway - 2.0, -16.0)
  oval(pen, fish, 8.0, 5.5, "#ff7a1a")
  paint.polygon(pen, [fish + at(5.0, 0.0), fish + at(14.0, -6.0), fish + at(14.0, 6.0)], "#ff7a1a")
  disc(pen, fish - at(4.0, 1.0), 1.2, "#2b1030")
}
