// One attempt at one job: so many flings and so many rinses, to clean as much as can be.
import ./design { Custom, Design }
import ./dirt { Foot, Speck }
import ./fling { Fling }
import ./grip { Load }
import ./jobs { Job }
import ./pose { Pose }
import ./tumble { Happening, Tumble, is_clean_underfoot }
import ./washer { Washer }

pub const flight_ticks = 60

pub data Flight { pose: Pose, fling: Fling, ticks: Int = 0 }
pub type Phase = in_hand | flying(Flight) | tumbling(Tumble)

// How the latest fling went.
pub data Report { specks: Int = 0, floors_fallen: Int = 0 }

pub data Usage { flings: Size = 0, rinses: Size = 0 }

pub type Shift {
  pub readonly job: Job,
  pub readonly washer: Washer,
  pub readonly phase: Phase = :in_hand,
  pub readonly flings_left: Size,
  pub readonly rinses_left: Size,

  // After an edit, this can be more than the job allows.
  pub readonly used: Usage = Usage {},

  // What had been used when the latest speck was picked up.
  used_for_score: Usage = Usage {},
  pub readonly report: Report? = none,
  cleaned_before_fling: Int = 0,
}
  // A toy that's in hand, in flight or falling has no hold.
  claim (@phase is :tumbling(trip) and trip.stage == :climbing) or @washer.is_loose()
  claim is_clean_underfoot(@washer)
  claim if @phase is :tumbling(trip) { trip.stage != :landed }
  claim @flings_left == max(0, @job.draft().flings - @used.flings)
  claim @rinses_left == max(0, @job.draft().rinses - @used.rinses)
  claim @used_for_score.flings <= @used.flings and @used_for_score.rinses <= @used.rinses
  // Whatever the page calls, it can't swap the tower, take back a fling or a rinse that was used,
  // or undo any cleaning.
  claim every pub method {
    @washer.tower == old @washer.tower
      and @used.flings >= old @used.flings
      and @used.rinses >= old @used.rinses
      and @washer.dirt.total == old @washer.dirt.total
      and @washer.dirt.on_glass.size <= old @washer.dirt.on_glass.size
  }
  // Whenever the score rises, it's charged with all that has been used, and at no other time.
  claim every pub method {
    if @washer.dirt.on_glass.size < old @washer.dirt.on_glass.size {
      @used_for_score == @used
    } else {
      @used_for_score == old @used_for_score
    }
  }
  // Only an edit changes the job, or gives more flings or rinses.
  claim every pub method except [carry_on] {
    @job == old @job and @flings_left <= old @flings_left and @rinses_left <= old @rinses_left
  }
  // Only time cleans the glass or moves a toy that has been thrown, and neither a fling nor a rinse
  // is ever free.
  claim every pub method except [advance, carry_on] {
    @washer.dirt.on_glass == old @washer.dirt.on_glass
      and (old @phase is :in_hand or identical(self, old self))
      and (identical(@phase, old @phase) or @flings_left < old @flings_left)
      and (@washer.dirt.on_feet == old @washer.dirt.on_feet or @rinses_left < old @rinses_left)
  }

pub fn Shift.new(job: Job) -> Shift {
  claim result.job == job and result.phase is :in_hand and result.washer.dirt.cleaned() == 0
  claim result.flings_left == job.draft().flings and result.rinses_left == job.draft().rinses
  claim result.used == Usage { flings: 0, rinses: 0 }

  washer = Washer(job.tower(), job.specks())
  Shift { job, washer, flings_left: job.draft().flings, rinses_left: job.draft().rinses }
}

pub fn Shift.is_over(self) -> Bool {
  @phase is :in_hand and (@flings_left == 0 or @washer.dirt.on_glass.is_empty())
}

// Whether starting afresh would throw any work away.
pub fn Shift.is_half_done(self) -> Bool {
  spec can_go_on = @phase is not :in_hand or (@flings_left > 0 and @washer.dirt.on_glass.size > 0)
  claim result == (@flings_left < @job.draft().flings and can_go_on)

  @flings_left < @job.draft().flings and not @is_over()
}

pub fn Shift.can_fling(self) -> Bool { @phase is :in_hand and not @is_over() }

// A rinse is never wasted on clean feet, or on a shift that's over.
pub fn Shift.can_rinse(self) -> Bool {
  @can_fling() and @rinses_left > 0 and @washer.dirt.on_feet.any(specks => specks > 0)
}

// Rounded down, so that 100 means spotless.
pub fn Shift.percent_clean(self) -> Int {
  claim 0 <= result <= 100
  claim (result == 100) == @washer.dirt.on_glass.is_empty()
  claim if @washer.dirt.total > 0 {
    off_the_glass = @washer.dirt.on_feet.sum() + @washer.dirt.rinsed
    result * @washer.dirt.total <= 100 * off_the_glass < (result + 1) * @washer.dirt.total
  }

  total = @washer.dirt.total
  if total == 0 { 100 } else { @washer.dirt.cleaned() * 100 / total }
}

// Whether an edit has left the job with fewer flings or rinses than the score took.
pub fn Shift.is_overspent(self) -> Bool {
  // A shift that has kept within its job's numbers never is.
  claim not result or @used.flings > @job.draft().flings or @used.rinses > @job.draft().rinses

  allowed = @job.draft()
  @used_for_score.flings > allowed.flings or @used_for_score.rinses > allowed.rinses
}

// The score that counts toward the job's best, where 0 is none. A best is never lowered and is sent
// to friends to beat, so it has to be one that the job's own flings and rinses could earn.
pub fn Shift.fair_score(self) -> Int {
  spec is_allowed =
    @used_for_score.flings <= @job.draft().flings and @used_for_score.rinses <= @job.draft().rinses
  claim result == if is_allowed { @percent_clean() } else { 0 }

  if @is_overspent() { 0 } else { @percent_clean() }
}

pub fn Shift.stars(self) -> Int { @job.stars_for(@percent_clean()) }

// Returns whether the toy was thrown.
pub fn Shift.fling(edit self, pose: Pose, fling: Fling) -> Bool {
  claim result
    == (old @phase is :in_hand and old @flings_left > 0 and old @washer.dirt.on_glass.size > 0)
  claim if result { @flings_left == old @flings_left - 1 } else { identical(self, old self) }
  claim @washer == old @washer and @rinses_left == old @rinses_left
  claim if result { @used == Usage { ..old @used, flings: old @used.flings + 1 } }

  // A fling that's paid for is thrown, and just as the player set it.
  claim if result {
    @phase is :flying(flight) and flight.pose == pose and identical(flight.fling, fling)
  }

  if not @can_fling() { return false }
  @flings_left -= 1
  @used.flings += 1
  @cleaned_before_fling = @washer.dirt.cleaned()
  @report = none
  @phase = :flying(Flight { pose, fling })
  true
}

// Returns whether the toy went in the bucket.
pub fn Shift.rinse(edit self) -> Bool {
  spec has_dirty_foot = any foot: Foot { old @washer.dirt.on_feet[foot] > 0 }
  spec can_go_on = old @flings_left > 0 and old @washer.dirt.on_glass.size > 0
  claim result == old @can_rinse()
  claim result == (old @phase is :in_hand and can_go_on and old @rinses_left > 0 and has_dirty_foot)
  claim if not result { identical(self, old self) }
  claim if result {
    old @phase is :in_hand
      and @rinses_left == old @rinses_left - 1
      and every foot: Foot { @washer.dirt.on_feet[foot] == 0 }
  }

  claim @washer.dirt.on_glass == old @washer.dirt.on_glass and @flings_left == old @flings_left
  claim if result { @used == Usage { ..old @used, rinses: old @used.rinses + 1 } }

  if not @can_rinse() { return false }
  @rinses_left -= 1
  @used.rinses += 1
  @washer.dunk()
  true
}

// Returns whether the shift goes on at `edited`, which has been saved in place of `replaced`.
pub fn Shift.carry_on(edit self, replaced: Design, edited: Custom) -> Bool {
  spec is_playing_it = old @job is :own(played) and played.design == replaced
  spec looks_the_same =
    edited.design.bays == replaced.bays and edited.design.frame == replaced.frame
  claim result == (is_playing_it and looks_the_same and old @is_half_done())
  claim if result { @job == :own(edited) } else { identical(self, old self) }

  // No speck moves, no hold loosens, and a fling that's under way is just where it was.
  claim identical(@washer, old @washer) and identical(@phase, old @phase)
  claim @used == old @used and @report == old @report
  claim @cleaned_before_fling == old @cleaned_before_fling

  // The player is never left on glass that isn't the job's, or given back a shift that has ended.
  claim @job.tower() == old @job.tower()
  claim if old @is_over() { @is_over() }

  :own(playing) = @job else return false
  if playing.design != replaced or not @is_half_done() { return false }
  if edited.design.bays != replaced.bays or edited.design.frame != replaced.frame { return false }
  @job = :own(edited)
  @flings_left = max(0, edited.design.flings - @used.flings)
  @rinses_left = max(0, edited.design.rinses - @used.rinses)
  true
}

// Moves on by one tick, and returns what happened in it.
pub fn Shift.advance(edit self) -> List<Happening> {
  claim terminates
  claim @flings_left == old @flings_left and @rinses_left == old @rinses_left and @used == old @used
  claim @washer.dirt.on_glass.size <= old @washer.dirt.on_glass.size
  claim @washer.dirt.total == old @washer.dirt.total

  // A fling never uses the bucket.
  claim Washer.dunk never called

  // A foot only loses dirt if this tick's splat or swing put that very foot in water.
  claim every foot: Foot {
    @washer.dirt.on_feet[foot] >= old @washer.dirt.on_feet[foot]
      or (any tumble.splat returned trip { @washer.tower.has_water_at(trip.spot_of(foot)) })
      or any Tumble.advance(trip, _) returned _ { @washer.tower.has_water_at(trip.spot_of(foot)) }
  }

  // The foot that lets go or peels is the one that's worst off, by the loads that `load_on` gives.
  // The second claim covers the tick of a landing, after which the tumble is gone.
  claim if @phase is :tumbling(trip) { @washer.has_borne(old @washer, trip.loads) }
  claim (old @washer).is_loose()
    or any Tumble.advance(trip, _) returned _ { @washer.has_borne(old @washer, trip.loads) }

  // The toy never just hangs there. In every tick, some hold is lost or peels further.
  claim (old @washer).is_loose() or @washer.has_loosened(old @washer)

  // At most one lets go, even in the tick of a splat or a landing.
  claim Washer.bear.calls.size <= 1
  claim every foot: Foot {
    every other: Foot {
      if @washer.has_lost_hold(old @washer, foot) and @washer.has_lost_hold(old @washer, other) {
        foot == other
      }
    }
  }

  // The page hears of every landing.
  claim if old @phase is not :in_hand and @phase is :in_hand {
    result.last() is some(:hit_street(_))
  }

  // A toy that isn't on the tower cleans nothing, and only a fling puts it in the air.
  claim if old @phase is :in_hand { identical(self, old self) }
  claim if @phase is :flying(_) { old @phase is :flying(_) and @washer == old @washer }

  specks_before = @washer.dirt.on_glass.size
  if edit @phase is :flying(flight) {
    flight.ticks += 1
    if flight.ticks < flight_ticks { return [] }
    @phase = :tumbling(tumble.splat(edit @washer, flight.pose, flight.fling))
  }

  if edit @phase is :tumbling(tumble) {
    tumble.advance(edit @washer)
    if @washer.dirt.on_glass.size < specks_before { @used_for_score = @used }
    news = replace(edit tumble.news, [])
    if tumble.stage == :landed {
      specks = @washer.dirt.cleaned() - @cleaned_before_fling
      @report = Report { specks, floors_fallen: tumble.floors_fallen() }
      @phase = :in_hand
    }

    return news
  }

  []
}

// What a foot is carrying, if it's holding on.
pub fn Shift.load_on(self, foot: Foot) -> Load? {
  claim (result is none) == (@washer.holds[foot] is none)
  claim if result is some(load) { @phase is :tumbling(trip) and load == trip.loads[foot] }

  :tumbling(tumble) = @phase else return none
  @washer.holds[foot].map(_ => tumble.loads[foot])
}

// A window lights up once three quarters of its dirt has gone. One that had none stays as it was.
pub fn Shift.lit_panes(self) -> List<Int> {
  var lit = List<Int>()
  for index, left in @washer.specks_by_pane() {
    at_first = @washer.tower.panes[index].filth * design.specks_per_filth
    if at_first > 0 and left * 4 <= at_first { lit.push(index) }
  }

  lit
}
