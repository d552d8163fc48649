import random
import ./design { Draft, Flings, Rinses }
import ./drafts { home }
import ./fling { Force, Spin }
import ./landmarks { Landmark }
import ./plane
import ./pose { Preset }
import ./throws { at_opening_fling, land, opening_fling, play }
import ./link

fn at_column(x: F64) -> Fling { Fling { target: plane.at(x, 150.0) } }

test "a fling is counted once, and another can't begin until it has landed" {
  var shift = Shift(:landmark(:dewdrop))
  expect shift.fling(Pose {}, at_column(200.0))
  expect not shift.fling(Pose {}, at_column(200.0))
  for _ in 0..200 { _ = shift.advance() }
  expect not shift.fling(Pose {}, at_column(200.0)) and not shift.rinse()
  expect (shift.flings_left, shift.rinses_left) == (4, 3)
}

test "dirt stays on the feet from one fling to the next, until a rinse" {
  var shift = Shift(:landmark(:dewdrop))
  expect not shift.rinse()
  play(edit shift, at_column(200.0))
  first = shift.report?.specks else 0
  play(edit shift, at_column(280.0))
  second = shift.report?.specks else 0
  expect first > 0 and second > 0 and shift.washer.dirt.on_feet.sum() == first + second
  expect shift.rinse() and not shift.rinse()
  expect shift.washer.dirt.rinsed == first + second and shift.rinses_left == 2
}

test "the shift is over when the last fling lands, and not before" {
  var shift = Shift(:landmark(:dewdrop))
  for _ in 0..4 { play(edit shift, at_column(200.0)) }
  expect shift.fling(Pose {}, at_column(280.0)) and not shift.is_over()
  land(edit shift)
  expect shift.is_over() and not shift.can_fling() and not shift.can_rinse()
}

test "each foot that holds on reports its own load, and the others have none" {
  var shift = at_opening_fling()
  for _ in 0..flight_ticks + 90 { _ = shift.advance() }
  :tumbling(trip) = shift.phase else panic("the toy should be on the tower")
  expect 2 <= shift.washer.hold_count() < 5
  for foot, hold in shift.washer.holds {
    expect shift.load_on(foot) == if hold is none { none } else { some(trip.loads[foot]) }
  }
}

test "a filthy foot that carries nothing doesn't leave the toy hanging for ever" {
  var shift = Shift(:landmark(:pigeon))
  for throw in throws.to_a_standstill()[..3] { throw.play_out(edit shift) }
  expect shift.washer.dirt.on_feet == [100, 0, 100, 100, 100]
  throws.to_a_standstill()[3].play_out(edit shift)
}

test "at Soot Spire, a foot fills in the opening fling and cleans no more" {
  var shift = Shift(:landmark(:soot))
  play(edit shift, opening_fling)
  expect shift.washer.dirt.cleaned() == 308 and shift.washer.dirt.on_feet == [42, 13, 22, 100, 90]
  play(edit shift, opening_fling)
  expect shift.washer.dirt.cleaned() == 417 and shift.washer.dirt.on_feet == [57, 36, 69, 100, 24]
}

test "at Dewdrop House, five opening flings fill no foot" {
  var shift = Shift(:landmark(:dewdrop))
  for _ in 0..5 { play(edit shift, opening_fling) }
  expect shift.washer.dirt.on_feet.all(specks => specks < 100)
  expect shift.washer.dirt.cleaned() == 192 and shift.percent_clean() == 27
}

test "running water rinses feet where there's no bucket" {
  var shift = Shift(:landmark(:leaky))
  play(edit shift, at_column(120.0))
  expect shift.washer.dirt.rinsed > 0 and not shift.can_rinse()
}

test "the counts by pane start as the plan says, and add up to what's left" {
  var shift = Shift(:landmark(:dewdrop))
  expect shift.washer.specks_by_pane()[..5] == [16, 24, 24, 16, 24]
  play(edit shift, at_column(200.0))
  expect shift.washer.specks_by_pane().sum() == shift.washer.dirt.on_glass.size
}

test "a window lights up when its last quarter of dirt is all that's left" {
  var shift = Shift(:landmark(:pigeon))
  expect shift.lit_panes().is_empty()

  // The first pane begins with 48 specks.
  specks = Job.landmark(:pigeon).specks()
  shift.washer = Washer(Job.landmark(:pigeon).tower(), specks[35..].list())
  expect shift.lit_panes().is_empty()
  shift.washer = Washer(Job.landmark(:pigeon).tower(), specks[36..].list())
  expect shift.lit_panes() == [0]
}

// These were found by a random search. Each is a pose, a target, a force and a spin.
fn good_flings(landmark: Landmark) -> List<(Preset, Int, Int, Force, Spin)> {
  match landmark {
    :dewdrop => [
      (:tuck, 190, 140, 100, -10),
      (:tuck, 270, 140, 100, 0),
      (:tuck, 150, 170, 100, -10),
      (:tuck, 380, 140, 70, -80),
      (:star, 300, 170, 50, -40),
    ]
    :pigeon => [
      (:tuck, 190, 124, 100, 90),
      (:tuck, 310, 104, 10, -90),
      (:tuck, 330, 64, 80, 50),
      (:star, 250, 114, 50, -80),
    ]
    :leaky => [
      (:star, 180, 75, 90, -20),
      (:star, 420, 75, 100, 10),
      (:tuck, 260, 75, 20, 10),
      (:tuck, 330, 45, 90, -10),
      (:tuck, 30, 65, 10, 0),
      (:tuck, 130, 115, 90, 40),
    ]
    :ledger => [
      (:tuck, 300, 113, 80, -100),
      (:crab, 180, 113, 60, -20),
      (:tuck, 430, 133, 30, -20),
      (:tuck, 30, 113, 40, 10),
      (:stilts, 260, 133, 0, 90),
      (:crab, 180, 113, 40, -80),
    ]
    :zigzag => [
      (:tuck, 280, 115, 70, -10),
      (:stilts, 300, 105, 60, 70),
      (:tuck, 200, 145, 30, -10),
      (:stilts, 370, 75, 50, 70),
      (:star, 210, 105, 0, -80),
      (:crab, 410, 105, 70, -100),
    ]
    :soot => [
      (:crab, 120, 70, 100, 60),
      (:tuck, 290, 80, 50, 30),
      (:tuck, 80, 210, 90, -20),
      (:tuck, 380, 340, 10, 60),
      (:tuck, 230, 200, 80, -30),
      (:star, 210, 170, 60, 90),
      (:tuck, 330, 210, 10, -60),
    ]
  }
}

test "every job can be done well enough for three stars" (landmark: Landmark) {
  var shift = Shift(:landmark(landmark))
  for (preset, x, y, force, spin) in good_flings(landmark) {
    if shift.washer.dirt.on_feet.sum() > 150 or shift.rinses_left >= shift.flings_left {
      _ = shift.rinse()
    }

    play(edit shift, Fling { target: plane.at(F64(x), F64(y)), force, spin }, pose: preset.pose())
  }

  expect shift.is_over() and shift.stars() == 3
}

test "flinging at the same place every time earns no star" (landmark: Landmark) {
  var shift = Shift(:landmark(landmark))
  while shift.can_fling() { play(edit shift, at_column(240.0)) }
  expect shift.stars() == 0
}

fn home_with(flings: Flings, rinses: Rinses) -> Custom {
  Custom("Flat", Draft { ..home().design, flings, rinses })
}

fn adjust(edit shift: Shift, flings: Flings, rinses: Rinses) {
  played = shift.job.design() else panic("only a player's tower can be edited")
  expect shift.carry_on(played, home_with(flings, rinses))
}

test "what's been used stays used, even through an edit that allows less" {
  var shift = Shift(:own(home()))
  for _ in 0..2 {
    play(edit shift, opening_fling)
    expect shift.rinse()
  }

  expect shift.fling(Pose {}, opening_fling)
  adjust(edit shift, 1, 0)
  expect (shift.flings_left, shift.rinses_left) == (0, 0) and shift.is_half_done()
  adjust(edit shift, 5, 3)
  expect (shift.flings_left, shift.rinses_left) == (2, 1)
}

test "a fling goes on by the same route after an edit, tick for tick" {
  var plain = Shift(:own(home()))
  expect plain.fling(Pose {}, opening_fling)
  for _ in 0..each(0, flight_ticks - 1, flight_ticks, 500) { _ = plain.advance() }
  var edited = copy plain
  adjust(edit edited, 1, 0)
  while plain.phase is not :in_hand {
    expect not edited.is_over() and edited.advance() == plain.advance()
  }

  expect edited.is_over() and edited.washer == plain.washer and edited.report == plain.report
}

test "only a half-done shift at one's own tower carries on" {
  sent = Job.shared(link.Challenge { tower: home(), best: 0 })
  (job, flings) = each((Job.own(home()), 0), (Job.own(home()), 5), (sent, 1))
  var shift = Shift(job)
  for _ in 0..flings { play(edit shift, opening_fling) }
  expect not shift.carry_on(home().design, home_with(7, 3)) and shift.job == job
}

test "a shift doesn't carry on to other bays, another frame, or an edit of another tower" {
  var shift = Shift(:own(home()))
  play(edit shift, opening_fling)
  var repainted: Draft = home().design
  repainted.bays[6] = :glass0
  reframed = Custom("Home", Draft { ..home().design, frame: 5 })
  expect not shift.carry_on(home().design, Custom("Home", repainted))
  expect not shift.carry_on(home().design, reframed)
  expect not shift.carry_on(reframed.design, home())
  expect not shift.carry_on(home_with(6, 3).design, home_with(7, 3))
  expect shift.carry_on(home().design, home())
}

test "a score doesn't count for a design with fewer flings or rinses than it took" {
  var shift = Shift(:own(home()))
  play(edit shift, opening_fling)
  expect shift.rinse()

  // Neither that rinse nor a fling that's still in the air has added to the score.
  expect shift.fling(Pose {}, at_column(340.0))
  adjust(edit shift, 1, 0)
  expect shift.fair_score() == 20

  for _ in 0..flight_ticks + 90 { _ = shift.advance() }
  expect shift.percent_clean() > 20 and shift.phase is :tumbling(_)
  for (flings, rinses, counts) in [(1, 0, false), (1, 9, false), (9, 0, false), (2, 1, true)] {
    adjust(edit shift, flings, rinses)
    expect shift.fair_score() == if counts { shift.percent_clean() } else { 0 }
  }
}

type Move = fling(throws.Throw) | rinse

// What the moves score in a shift that's never edited. Those that it has none left for are refused.
fn score_of_replay(job: Job, moves: [Move]) -> Int {
  var shift = Shift(job)
  for move in moves {
    match move {
      :fling(throw) => if shift.can_fling() { throw.play_out(edit shift) }
      :rinse => _ = shift.rinse()
    }
  }

  shift.percent_clean()
}

test "through any edits, the counts add up, and a friend could repeat any score that counts" (
  seed: Int,
) {
  set_time_limit(2m)
  var rng = random.new(seed), shift = Shift(:own(home())), moves = List<Move>()
  while not shift.is_over() {
    if rng.below(2) == 0 and shift.rinse() { moves.push(:rinse) }
    throw = throws.at_random(edit rng)
    expect shift.fling(throw.pose, throw.fling())
    moves.push(:fling(throw))
    for _ in 0..rng.below(600) { _ = shift.advance() }
    if shift.is_over() { return }

    (flings, rinses) = (1 + rng.below(6), rng.below(3))
    adjust(edit shift, flings, rinses)
    land(edit shift)
    expect shift.flings_left == max(0, flings - moves.count(move => move is :fling(_)))
    expect shift.rinses_left == max(0, rinses - moves.count(move => move is :rinse))
    if shift.fair_score() > 0 {
      expect shift.fair_score() == score_of_replay(shift.job, moves)
    }
  }
}
