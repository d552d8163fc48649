// The best that the player has done at each job.
import json { Json }
import ./grip { Percent }
import ./jobs { Job }
import ./landmarks { Landmark }

// Landmarks are saved by name, so that adding one doesn't move the others' scores. A player's tower
// is saved by its design, so its score outlasts a new name, an edit and Delete.
pub type Records { best: Map<Text, Percent> = Map() }
  // No score is ever lowered or dropped, even one for a job that this version doesn't have.
  claim every method {
    every name, score in old @best { @best.get(name) is some(now) and now >= score }
  }

pub Records is Json

pub fn Records.new() -> Records { Records {} }

// The scores in a save, or none if it can't be read at all.
pub fn read(saved: Str) -> Records? { json.try_decode<Records>(saved) else salvage(saved) }

// Reads a damaged save one score at a time.
fn salvage(saved: Str) -> Records? {
  options = json.Options { allow_duplicates: true, keep_deeper_raw: true }
  document = json.parse_with(saved, options) catch _ { return none }
  :object(entries) = document.at("best").value() else return none
  gather(entries.list())
}

fn gather(entries: [json.Member]) -> Records {
  // No score is lost for the sake of another, and none is made up.
  claim every entry in entries {
    if score_in(entry.value) is some(score) {
      result.best.get(entry.name) is some(kept) and kept >= score
    }
  }

  claim every name, score in result.best {
    any entry in entries { entry.name == name and score_in(entry.value) == score }
  }

  var best = Map<Text, Percent>()
  for entry in entries {
    score = score_in(entry.value) else continue
    if score >= (best.get(entry.name) else 0) { best[entry.name] = score }
  }

  Records { best }
}

// Anything but a whole number from 0 to 100 is no score.
fn score_in(value: json.Node) -> Percent? {
  if value.value() is not :number(_) { return none }
  Percent(value.decimal(0, 100, places: 0) catch _ { return none })
}

fn key_of(job: Job) -> Text {
  if job is :landmark(landmark) { landmark.name } else { job.draft().key() }
}

pub fn Records.best_at(self, job: Job) -> Percent { @best.get(key_of(job)) else 0 }

pub fn Records.note(edit self, job: Job, percent: Percent) {
  claim @best_at(job) == max(percent, old @best_at(job))
  claim every name, score in old @best { name == key_of(job) or @best.get(name) == score }

  // A score counts for the design that it was earned on, whatever its name, and for nothing else.
  claim every other: Job {
    @best_at(other) == if job.is_like(other) { @best_at(job) } else { old @best_at(other) }
  }

  if percent > @best_at(job) { @best[key_of(job)] = percent }
}

// The first job that has no star yet.
pub fn Records.next_job(self) -> Job {
  jobs = Landmark.all.map(landmark => Job.landmark(landmark))
  jobs.first_where(job => job.stars_for(@best_at(job)) == 0) else :landmark(:dewdrop)
}
