// The shift that's being played, and everything that moves it on.
import ./body
import ./design { Custom, Design }
import ./effects { Effects }
import ./figure { Errand, Figure }
import ./fling { Fling }
import ./forecast { Forecast }
import ./jobs { Job }
import ./my_pose
import ./my_scores { scorekeeper }
import ./plane { Vector }
import ./shift { Shift }
import ./sound
import ./tower { Area }

const first_fling = Fling { target: plane.at(220.0, 165.0) }

pub live scores = scorekeeper(on.outside_change: @scores.hear_other_tab(@shift))

pub var shift = opening_shift()

// The score that's showing is already on record, so leaving at any moment, in any way, can't lose
// it. The exception is one that took more flings or rinses than an edit has left the job with.
tested claim @shift.is_overspent() or @scores.best_at(@shift.job) >= @shift.percent_clean()

// This counts the shifts, so that whatever belongs to one can start over with the next.
pub var shift_number = 0

// This is for the next fling. Changing it doesn't affect one that's under way.
pub var aim = first_fling

pub live forecast = if @shift.can_fling() {
  some(Forecast(@shift.washer, my_pose.in_use, @aim))
} else {
  none
}

// The windows that have lit up, and how many seconds ago each one did.
pub var lit_for = Map<Int, F64>()

pub var marks = Effects()

pub var is_fast = false

var errand = Errand.waiting
var errand_age = 0.0

// Time that has passed, but was too little for a whole tick.
var spare_seconds = 0.0

fn opening_shift() -> Shift { Shift(@scores.opening_job) }

pub fn start(job: Job) {
  @shift = Shift(job)
  @shift_number += 1
  @scores.begin(job)
  @aim = first_fling
  @lit_for = Map()
  @marks = Effects()
  begin_errand(:waiting)
}

// Returns whether the shift goes on at a tower that has just been edited.
pub fn carry_on(replaced: Design, edited: Custom) -> Bool {
  left = copy @shift.job
  if not @shift.carry_on(replaced, edited) { return false }
  @scores.follow_edit(left, @shift)
  true
}

pub fn set_aim(next: Fling) { @aim = next }

pub fn toggle_speed() { @is_fast = not @is_fast }

pub fn fling() {
  if @shift.fling(my_pose.in_use, @aim) { sound.play(:whoosh) }
}

pub fn rinse() {
  if not @shift.rinse() { return }
  begin_errand(:dunking)
  sound.play(:splash)
  @marks.add(:splash, figure.bucket - plane.at(0.0, 24.0))
}

fn begin_errand(next: Errand) {
  @errand = next
  @errand_age = 0.0
}

// The game runs in fixed ticks, so a fling goes the same way at any frame rate.
pub fn advance(seconds: F64) {
  @errand_age += seconds
  @marks.advance(seconds)
  @spare_seconds += if @is_fast { seconds * 3.0 } else { seconds }
  while @spare_seconds >= body.tick_seconds {
    @spare_seconds -= body.tick_seconds
    if @shift.phase is not :in_hand { tick() }
  }

  light_windows(seconds)
}

fn light_windows(seconds: F64) {
  for pane in @shift.lit_panes() {
    if not @lit_for.has(pane) { celebrate(@shift.washer.tower.panes[pane].glass) }
    @lit_for.get_or_insert(pane, 0.0) += seconds
  }
}

fn celebrate(glass: Area) {
  sound.play(:chime)
  @marks.add(:sparkle, plane.at(F64(glass.left + glass.right), F64(glass.top + glass.bottom)) / 2.0)
}

fn tick() {
  for happening in @shift.advance() {
    @marks.show(happening, @shift.washer)
    if sound.noise_of(happening) is some(noise) { sound.play(noise) }
    if happening is :hit_street(place) { land(place) }
  }

  @scores.save_if_best(@shift)
}

fn land(place: Vector) {
  begin_errand(:hopping_home(place))

  // If the browser refused an earlier save, this tries it again.
  @scores.save(@shift)
}

pub fn toy_figure() -> Figure {
  match @shift.phase {
    :in_hand => figure.in_street(my_pose.in_use, @shift.washer, @errand, @errand_age, @aim.target)
    :flying(flight) => figure.in_flight(flight, @shift.washer)
    :tumbling(tumble) => figure.on_tower(tumble, @shift.washer)
  }
}
