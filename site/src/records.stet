// The best that the player has done at each job.
import json { Json }
import ./grip { Percent }
import ./jobs { Job }

// Jobs are saved by name, so that adding one doesn't move the others' scores.
pub type Records { best: Map<Text, Percent> = Map() }
  // No score is ever lowered or dropped, even one for a job that this version doesn't have.
  claim every method {
    every name, score in old @best { @best.get(name) is some(now) and now >= score }
  }

pub Records is Json

pub fn Records.new() -> Records { Records {} }

pub fn Records.best_at(self, job: Job) -> Percent { @best.get(job.name) else 0 }

pub fn Records.note(edit self, job: Job, percent: Percent) {
  claim @best_at(job) == max(percent, old @best_at(job))
  claim every name, score in old @best { name == job.name or @best.get(name) == score }

  if percent > @best_at(job) { @best[job.name] = percent }
}

// The first job that has no star yet.
pub fn Records.next_job(self) -> Job {
  Job.all.first_where(job => job.stars_for(@best_at(job)) == 0) else :dewdrop
}
