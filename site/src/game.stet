// The state of play, and everything that changes it.
import storage
import ./body
import ./design { Custom, Design }
import ./effects { Effects }
import ./figure { Errand, Figure }
import ./fling { Fling }
import ./forecast { Forecast }
import ./grip { Percent }
import ./jobs { Job }
import ./my_pose
import ./plane { Vector }
import ./records { Records, read }
import ./shift { Shift }
import ./sound
import ./tower { Area }

const first_fling = Fling { target: plane.at(220.0, 165.0) }

pub live records =
  storage.slot("records", Records(), from_text: read, on.outside_change: hear_other_tab())

pub var shift = opening_shift(@records.value)

// The score that's showing is already on record, so leaving at any moment, in any way, can't lose
// it. The exception is one that took more flings or rinses than an edit has left the job with.
tested claim @shift.is_overspent() or @records.value.best_at(@shift.job) >= @shift.percent_clean()

// The player's best score at this job, apart from this shift's own.
pub var earlier_best = @records.value.best_at(@shift.job)

// What `earlier_best` was when an edit left a design, by that design and its best at the time. If a
// later edit comes back and finds the same best there, it may be this shift's own.
var earlier_bests = Map<(Design, Percent), Percent>()

// This counts the shifts, so that whatever belongs to one can start over with the next.
pub var shift_number = 0

// This is for the next fling. Changing it doesn't affect one that's under way.
pub var aim = first_fling

pub live forecast = if @shift.can_fling() {
  some(Forecast(@shift.washer, my_pose.in_use, @aim))
} else {
  none
}

// The windows that have lit up, and how many seconds ago each one did.
pub var lit_for = Map<Int, F64>()

pub var marks = Effects()

pub var is_fast = false

var errand = Errand.waiting
var errand_age = 0.0

// Time that has passed, but was too little for a whole tick.
var spare_seconds = 0.0

fn opening_shift(saved: Records) -> Shift { Shift(saved.next_job()) }

pub fn start(job: Job) {
  @shift = Shift(job)
  @shift_number += 1
  @earlier_best = @records.value.best_at(job)
  @earlier_bests = Map()
  @aim = first_fling
  @lit_for = Map()
  @marks = Effects()
  begin_errand(:waiting)
}

// Returns whether the shift goes on at a tower that has just been edited.
pub fn carry_on(replaced: Design, edited: Custom) -> Bool {
  best_before = @records.value.best_at(@shift.job)
  if not @shift.carry_on(replaced, edited) { return false }
  @earlier_bests[(replaced, best_before)] = @earlier_best
  best = @records.value.best_at(@shift.job)
  @earlier_best = @earlier_bests.get((edited.design, best)) else best
  save_if_best()
  true
}

pub fn set_aim(next: Fling) { @aim = next }

pub fn toggle_speed() { @is_fast = not @is_fast }

pub fn fling() {
  if @shift.fling(my_pose.in_use, @aim) { sound.play(:whoosh) }
}

pub fn rinse() {
  if not @shift.rinse() { return }
  begin_errand(:dunking)
  sound.play(:splash)
  @marks.add(:splash, figure.bucket - plane.at(0.0, 24.0))
}

fn begin_errand(next: Errand) {
  @errand = next
  @errand_age = 0.0
}

// The game runs in fixed ticks, so a fling goes the same way at any frame rate.
pub fn advance(seconds: F64) {
  @errand_age += seconds
  @marks.advance(seconds)
  @spare_seconds += if @is_fast { seconds * 3.0 } else { seconds }
  while @spare_seconds >= body.tick_seconds {
    @spare_seconds -= body.tick_seconds
    if @shift.phase is not :in_hand { tick() }
  }

  light_windows(seconds)
}

fn light_windows(seconds: F64) {
  for pane in @shift.lit_panes() {
    if not @lit_for.has(pane) { celebrate(@shift.washer.tower.panes[pane].glass) }
    @lit_for.get_or_insert(pane, 0.0) += seconds
  }
}

fn celebrate(glass: Area) {
  sound.play(:chime)
  @marks.add(:sparkle, plane.at(F64(glass.left + glass.right), F64(glass.top + glass.bottom)) / 2.0)
}

fn tick() {
  for happening in @shift.advance() {
    @marks.show(happening, @shift.washer)
    if sound.noise_of(happening) is some(noise) { sound.play(noise) }
    if happening is :hit_street(place) { land(place) }
  }

  save_if_best()
}

fn land(place: Vector) {
  begin_errand(:hopping_home(place))

  // If the browser refused an earlier save, this tries it again.
  save_score()
}

fn save_if_best() {
  if @shift.fair_score() > @records.value.best_at(@shift.job) { save_score() }
}

fn save_score() {
  (job, percent) = (@shift.job, @shift.fair_score())
  @records.change(it => it.note(job, percent))
}

// Another tab may have beaten this shift's score, or saved over it at the same moment.
fn hear_other_tab() {
  record = @records.value.best_at(@shift.job)
  if record > @shift.percent_clean() { @earlier_best = record }
  save_if_best()
}

pub fn toy_figure() -> Figure {
  match @shift.phase {
    :in_hand => figure.in_street(my_pose.in_use, @shift.washer, @errand, @errand_age, @aim.target)
    :flying(flight) => figure.in_flight(flight, @shift.washer)
    :tumbling(tumble) => figure.on_tower(tumble, @shift.washer)
  }
}
