// What makes a score a new best. A score is saved as soon as it's reached, so a job's record soon
// holds the shift's own score, and can't say what there was to beat.
import ./grip { Percent }
import ./jobs { Job }

// How things stood when an edit took the shift away from a design.
data Departure { job: Job, record: Percent, prior_best: Percent }

// The player's best at the shift's job, apart from the shift's own score. 0 is none.
pub type PriorBest { percent: Percent, departures: List<Departure> = [] }

// `record` is the job's saved best as the shift begins.
pub fn PriorBest.new(record: Percent) -> PriorBest { PriorBest { percent: record } }

// A first score at a job has nothing to beat, so it's no new best.
pub fn PriorBest.is_beaten_by(self, score: Int) -> Bool { 0 < @percent < score }

// Another tab has saved. Its save carries this shift's score with it, so only a record that's
// higher than that score is sure to be the other tab's own.
pub fn PriorBest.hear_of(edit self, record: Percent, score: Int) {
  if record > score { @percent = record }
}

pub fn PriorBest.leave(edit self, job: Job, record: Percent) {
  @departures.push(Departure { job, record, prior_best: @percent })
}

// If the shift has been at this design, and its record is still as it was left, that record may be
// the shift's own score. So the prior best is what it was then.
pub fn PriorBest.arrive_at(edit self, job: Job, record: Percent) {
  departure = @departures.last_where(it => it.job.is_like(job) and it.record == record)
  @percent = departure?.prior_best else record
}
