// Passing marks that show what has just happened: wet streaks, ripples, splashes and words.
import browser
import math { pi, tau }
import ./paint { Pen }
import ./plane { Vector, at }
import ./tower
import ./tumble { Happening }
import ./washer { Washer }

pub type Mark = streak(radius: F64) | ripple | snap | splash | sparkle | word(Literal)

table lifetime(mark: Mark) -> F64 {
  :streak(_)          => 2.5
  :ripple or :snap    => 0.35
  :splash or :sparkle => 0.8
  :word(_)            => 1.2
}

data Effect { mark: Mark, place: Vector, age: F64 = 0.0 }

pub type Effects { showing: List<Effect> = [] }

pub fn Effects.new() -> Effects { Effects {} }

pub fn Effects.add(edit self, mark: Mark, place: Vector) { @showing.push(Effect { mark, place }) }

pub fn Effects.advance(edit self, seconds: F64) {
  for edit effect in @showing { effect.age += seconds }
  @showing.retain(effect => effect.age < lifetime(effect.mark))
}

pub fn Effects.show(edit self, happening: Happening, washer: Washer) {
  match happening {
    :hit_tower(place) => @add(:word("Splat!"), place - at(0.0, 60.0))
    :brushed(pad) => if washer.tower.has_glass_at(pad.center) {
      @add_streak(plane.point_of(pad.center), F64(pad.radius))
    }
    :stuck(place) => @add(:ripple, place)
    :let_go(place) => @add(:snap, place)
    :rinsed(place) => @add(:splash, place)
    :lost_hold(place) => if place.y < F64(tower.lobby_top - 2 * tower.bay_height) {
      @add(:word("Uh-oh!"), place)
    }
    :hit_street(place) => @add(:snap, place)
  }
}

// A foot brushes the glass on every tick, and a mark for each would pile up.
fn Effects.add_streak(edit self, place: Vector, radius: F64) {
  is_marked = @showing.any(it => it.mark is :streak(_) and (it.place - place).length() < 7.0)
  if not is_marked { @add(:streak(radius), place) }
}

// The streaks are on the glass, so they go behind the toy. The rest go in front.
pub fn Effects.draw_streaks(self, pen: Pen) {
  for effect in @showing {
    :streak(radius) = effect.mark else continue
    pen.global_alpha = 0.22 * (1.0 - effect.age / lifetime(effect.mark))
    paint.disc(pen, effect.place, radius, "#ffffff")
  }

  pen.global_alpha = 1
}

pub fn Effects.draw_over(self, pen: Pen) {
  for effect in @showing {
    progress = effect.age / lifetime(effect.mark)
    pen.global_alpha = min(1.0, 2.5 * (1.0 - progress))
    match effect.mark {
      :streak(_) => continue
      :ripple =>
        paint.ring(pen, effect.place, 17.0 + 18.0 * progress, 3.0 - 2.5 * progress, "#ffffff")
      :snap => draw_snap(pen, effect.place, progress)
      :splash => draw_splash(pen, effect.place, progress)
      :sparkle => draw_sparkles(pen, effect.place, progress)
      :word(text) => paint.label(pen, text, effect.place - at(0.0, 24.0 * progress), "#2b2140")
    }
  }

  pen.global_alpha = 1
}

fn draw_snap(pen: Pen, place: Vector, progress: F64) {
  for ray in 0..7 {
    direction = plane.polar(F64(ray) * tau / 7.0, 1.0)
    ends = [8.0 + 20.0 * progress, 16.0 + 14.0 * progress].map(out => place + direction * out)
    paint.line(pen, ends, 2.5, "#ffffff")
  }
}

fn draw_splash(pen: Pen, place: Vector, progress: F64) {
  for drop in 0..14 {
    thrown =
      plane.polar(-pi * (0.1 + 0.8 * paint.noise(drop, 12)), 60.0 + 80.0 * paint.noise(drop, 13))
    center = place + thrown * progress + at(0.0, 110.0 * progress * progress)
    paint.disc(pen, center, 3.5, if drop % 2 == 0 { "#e8f9ff" } else { "#4dabf7" })
  }
}

fn draw_sparkles(pen: Pen, place: Vector, progress: F64) {
  for (offset, size) in [(at(-20.0, -24.0), 17.0), (at(22.0, -6.0), 11.0), (at(-6.0, 22.0), 8.0)] {
    reach = size * (progress * pi).sin()
    corners = List.filled_by(8, corner => {
      length = if corner % 2 == 0 { reach } else { reach / 4.0 }
      place + offset + plane.polar(F64(corner) * tau / 8.0 + progress, length)
    })

    paint.polygon(pen, corners, "#ffffff")
  }
}
