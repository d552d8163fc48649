// The list of jobs.
import ./game
import ./hiring
import ./jobs { Job }
import ./landmarks { Landmark }

pub view JobBoard() {
  <nav class="jobs" aria-label="Jobs">
    for landmark in Landmark.all { <JobButton job={:landmark(landmark)}/> }
  </nav>
}

pub view JobButton(job: Job) {
  live best = game.scores.best_at(job)

  <button aria-pressed={job.is_like(game.shift.job)} on.click={hiring.take_job(job)}>
    <span class="job-title">{job.brief().title}</span>
    <small>
      if @best > 0 { "{@best}%" }
    </small>
    <Stars count={job.stars_for(@best)}/>
  </button>
}

pub view Stars(count: Int) {
  <span class="stars" role="img" aria-label="{count} of 3 stars">
    for star in 0..3 { <span class.earned={star < count}>"★"</span> }
  </span>
}
